// What Choose pins decides: the connections that were asked for, which fields are locked, and
// whether the form is out of date. `leads` are the control's leads, and `wired` their connections
// now.
import ../rules/boards { Board }
import ../rules/choices { Chosen }
import ../rules/connections { Connection, Route }
import ../rules/controls { Control, Lead }
import ../rules/parts { Parts }

// What the builder has chosen so far. `pins` has each lead's own pin, which is its column if it's a
// plain contact and there's a `row`.
pub data Draft { board: Board, row: Chosen?, pins: List<Chosen?> }

// It starts with what the control has on this board.
pub fn Draft.new(board: Board, leads: [Lead], wired: [Connection]) -> Draft {
  routes =
    leads.map(lead => wired.first_where(it => it.lead == lead and it.board == board.id)?.route)
  Draft {
    board,
    row: routes.filter_map(route => route?.row()).first().map(pin => choices.of_pin(board, pin)),
    pins: routes.map(route => route.map(it => choices.of_pin(board, it.own_pin()))),
  }
}

// The chosen board as it is now. It's none if that's gone or has another name.
pub fn Draft.board_in(self, parts: Parts) -> Board? {
  parts.boards.first_where(it => choices.of_board(it) == choices.of_board(@board))
}

// The board, the row, and the pins of just these leads.
pub fn Draft.chosen_for(self, some_leads: [Lead]) -> List<Chosen> {
  pins = [@row].list() + some_leads.map(lead => @pins[lead.index])
  [choices.of_board(@board)].list() + pins.filter_map(it => it)
}

pub fn Draft.connection(self, control: Control, lead: Lead) -> Connection? {
  pin = try @pins[lead.index]?.pin()
  route: Route = if @row?.pin() is some(row) and control.is_plain(lead.index) {
    :grid(row, pin)
  } else {
    :direct(pin)
  }

  Connection { lead, board: @board.id, route }
}

pub fn is_soldered(lead: Lead, wired: [Connection]) -> Bool {
  wired.any(made => made.lead == lead and made.is_soldered)
}

pub data Field { shown: Chosen?, is_locked: Bool }

// The draft as the form shows it, with the fields that solder locks.
pub data Fields { is_board_locked: Bool, row: Field, pins: List<Field> }

// A soldered lead's pin is always locked. The board and the row are locked only while they show
// what is soldered, under its name of today, so that one that's been renamed can be chosen again.
pub fn Draft.fields(
  self,
  parts: Parts,
  control: Control,
  leads: [Lead],
  wired: [Connection],
) -> Fields {
  as_soldered: Draft? = if @board_in(parts) is some(now)
      and wired.any(made => made.is_soldered and made.board == now.id) {
    Draft(now, leads, wired)
  } else {
    none
  }

  is_row_soldered = leads.any(lead => control.is_plain(lead.index) and is_soldered(lead, wired))
  Fields {
    is_board_locked: as_soldered is not none,
    row: Field {
      shown: @row,
      is_locked: is_row_soldered and as_soldered is some(fixed) and fixed.row == @row,
    },
    pins: leads.map(lead => {
      is_locked = is_soldered(lead, wired)
      source = if is_locked and as_soldered is some(fixed) { fixed } else { self }
      Field { shown: source.pins[lead.index], is_locked }
    }),
  }
}

// What the form opened with. `chosen` are the board and the pins that it first showed.
pub data Opening { control: Control, wired: List<Connection>, chosen: List<Chosen> }

// Whether another tab has changed the control or its pins since. It doesn't count if pins only went
// with their board or connector, since the builder then has to choose again anyway.
pub fn Opening.is_outdated(self, parts: Parts, leads: [Lead], wired: [Connection]) -> Bool {
  if parts.control(leads[0]) != @control { return true }
  if wired == @wired { return false }
  went_with_their_part =
    choices.first_lost(parts, @chosen) is not none and wired.all(made => @wired.has(made))
  not went_with_their_part
}
