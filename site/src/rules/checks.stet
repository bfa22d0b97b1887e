// Decides whether one more connection may be made, and says why not.
import ./boards { Board, BoardId }
import ./connections { Connection }
import ./controls { Control }
import ./parts { Parts }
import ./promises

pub type Clash =
  | already_wired
  | other_board
  | other_row
  | pin_taken
  | crossing_taken
  | connector_taken

pub type Objection =
  | no_such_lead
  | no_such_board
  | wrong_pin
  | over_limit(milliamps: Int)
  | clash(Clash, other: Connection)

pub fn objection(parts: Parts, made: [Connection], wanted: Connection) -> Objection? {
  // Nothing is let through that breaks a promise, and nothing is refused that keeps them all.
  claim (result is none)
    == (promises.has_right_pins(parts, wanted)
      and (every other in made { promises.get_along(parts, wanted, other) })
      and (every board in parts.boards {
        board.id != wanted.board
          or promises.lamp_current(parts, wanted, board.id) == 0
          or made.sum(other => promises.lamp_current(parts, other, board.id))
              + promises.lamp_current(parts, wanted, board.id)
            <= board.limit
      }))

  control = parts.control(wanted.lead) else return :no_such_lead
  if not (0 <= wanted.lead.index < control.lead_count()) { return :no_such_lead }
  board = parts.board(wanted.board) else return :no_such_board
  if not suits(board, control, wanted) { return :wrong_pin }
  for other in made {
    if clash(parts, wanted, other) is some(found) { return :clash(found, other) }
  }

  if control.draw() == 0 { return none }
  total = load(parts, made, wanted.board) + control.draw()
  if parts.boards.any(each => each.id == wanted.board and total > each.limit) {
    return :over_limit(total)
  }

  none
}

fn suits(board: Board, control: Control, wanted: Connection) -> Bool {
  match wanted.route {
    :direct(pin) => board.can(pin, control.need(wanted.lead.index))
    :grid(row, column) => control.is_plain(wanted.lead.index)
      and row != column
      and board.can(row, :scan)
      and board.can(column, :input)
  }
}

fn clash(parts: Parts, wanted: Connection, other: Connection) -> Clash? {
  claim (result is none) == promises.get_along(parts, wanted, other)

  if wanted.lead == other.lead { return :already_wired }
  if wanted.board != other.board {
    return if wanted.lead.control == other.lead.control { :other_board } else { none }
  }

  if wanted.lead.control == other.lead.control and wanted.route.row() != other.route.row() {
    if parts.control(wanted.lead)?.kind.has_common() else false { return :other_row }
  }

  if wanted.route is :grid(_, _) and wanted.route == other.route { return :crossing_taken }
  for (pin, role) in wanted.route.pins() {
    for (other_pin, other_role) in other.route.pins() {
      if pin == other_pin and (role != other_role or role == :direct) { return :pin_taken }
      if pin.connector == other_pin.connector and wanted.lead.panel != other.lead.panel {
        return :connector_taken
      }
    }
  }

  none
}

// What a board's lamps draw when they're all lit, in milliamps.
pub fn load(parts: Parts, made: [Connection], board: BoardId) -> Int {
  claim result == made.sum(connection => promises.lamp_current(parts, connection, board))

  made.sum(connection => if connection.board == board {
    parts.control(connection.lead)?.draw() else 0
  } else {
    0
  })
}
