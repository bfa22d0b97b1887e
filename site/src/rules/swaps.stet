// Decides whether an edit would leave a connection's ids standing for other parts than they did.
import ./boards { BoardId, Pin }
import ./connections { Connection }
import ./controls { Lead }
import ./names
import ./parts { Parts }
import ./promises

pub type Swap = missing | other_kind | passed_name(Text)

pub fn find(before: Parts, after: Parts, made: Connection) -> Swap? {
  claim (result is none) == promises.means_the_same(before, after, made)

  if of_control(before, after, made.lead) is some(found) { return found }
  if made.route.row() is some(row) and of_connector(before, after, made.board, row) is some(found) {
    return found
  }

  of_connector(before, after, made.board, made.route.own_pin())
}

fn of_control(before: Parts, after: Parts, lead: Lead) -> Swap? {
  claim (result is none) == promises.is_same_control(before, after, lead)

  old_panel = before.panel(lead.panel) else return :missing
  new_panel = after.panel(lead.panel) else return :missing
  was = before.control(lead) else return :missing
  now = after.control(lead) else return :missing
  if was.kind != now.kind { return :other_kind }
  if of_name(old_panel.name, new_panel.name, before.panel_names(), after.panel_names())
      is some(found) {
    return found
  }

  of_name(was.name, now.name, old_panel.control_names(), new_panel.control_names())
}

fn of_connector(before: Parts, after: Parts, board: BoardId, pin: Pin) -> Swap? {
  claim (result is none) == promises.is_same_connector(before, after, board, pin)

  old_board = before.board(board) else return :missing
  new_board = after.board(board) else return :missing
  was = old_board.connector(pin.connector) else return :missing
  now = new_board.connector(pin.connector) else return :missing
  if of_name(old_board.name, new_board.name, before.board_names(), after.board_names())
      is some(found) {
    return found
  }

  of_name(was.name, now.name, old_board.connector_names(), new_board.connector_names())
}

fn of_name(was: Str, now: Str, before: [Text], after: [Text]) -> Swap? {
  claim (result is none) == promises.is_at_most_renamed(was, now, before, after)

  if was == now or names.is_among(now, [was]) { return none }
  if names.is_among(now, before) { return :passed_name(now) }
  if names.is_among(was, after) { :passed_name(was) } else { none }
}
