// Puts connections and refusals into words.
import ../rules/boards { Ability, Board, BoardId, ConnectorId }
import ../rules/checks { Clash, Objection }
import ../rules/choices { Part }
import ../rules/cockpit { Refusal }
import ../rules/connections { Connection, Route }
import ../rules/controls { Lead }
import ../rules/parts { Parts }
import ./wires { Wire }

// How many connections or controls a message names.
const most_named = 4

// Such as "FLAPS pos 2".
pub fn lead_title(parts: Parts, lead: Lead) -> Text {
  parts.control(lead)?.title(lead.index) else "A control that has been removed"
}

// Such as "J1.4", or "J1.1 × J1.5" for a row and a column.
pub fn route_name(board: Board, route: Route) -> Text {
  route.pins().map(((pin, _)) => board.pin_name(pin)).join(" × ")
}

// Such as "Left J1.4".
pub fn place(parts: Parts, connection: Connection) -> Text {
  board = parts.board(connection.board) else panic("a connection's board exists")
  "{board.name} {route_name(board, connection.route)}"
}

// Such as "Left J1".
pub fn plug(parts: Parts, board: BoardId, connector: ConnectorId) -> Text {
  found = parts.board(board) else panic("a connection's board exists")
  name = found.connector(connector)?.name else panic("a connection's connector exists")
  "{found.name} {name}"
}

// Such as "Grid row", or the name of the one lead that the wire goes to.
pub fn purpose(parts: Parts, wire: Wire) -> Text {
  match wire.role {
    :direct => lead_title(parts, wire.leads[0])
    :row => "Grid row"
    :column => "Grid column"
  }
}

// Sums up what a connector's pins can do, as in "Input, Scan, Analog (4 pins)".
pub fn abilities(pins: [List<Ability>]) -> Text {
  listed = Ability.all.filter_map(ability => match pins.count(pin => pin.has(ability)) {
    0 => none
    count if count == pins.size => some("{ability.label}")
    count => some("{ability.label} ({count.with_noun("pin", "pins")})")
  })

  if listed.is_empty() { "Nothing yet" } else { listed.join(", ") }
}

// Says which connections a step of Undo or Redo would unlock. `parts` are as they are before it.
pub fn lost_marks(parts: Parts, lost: [Connection]) -> Text {
  named = lost.map(made => {
    panel = parts.panel(made.lead.panel) else panic("a connection's panel exists")
    "{lead_title(parts, made.lead)} ({panel.name}) at {place(parts, made)}"
  })

  counted = lost.size.with_noun("connection", "connections")
  "{counted} would stop being marked as soldered: {first_few(named)}."
}

// Such as "A, B, C, D and 2 more".
pub fn first_few(all: [Text]) -> Text {
  rest = if all.size > most_named { " and {all.size - most_named} more" } else { "" }
  "{all[..min(most_named, all.size)].join(", ")}{rest}"
}

// `parts` are as they were before the change that was refused.
pub fn explain(parts: Parts, refusal: Refusal) -> Text {
  match refusal {
    :ambiguous(:repeated_name(name)) =>
      "The name “{name}” is taken, and two labels would read alike."
    :ambiguous(:repeated_id) => "Two parts have the same id."
    :design_name_taken(name) => "The price list already has the name “{name}”."
    :disturbs_soldered(_, :over_limit(_)) =>
      "The lamps that are soldered to this board would draw more than its limit."
    :disturbs_soldered(connection, _) | :swaps_soldered(connection, :missing) =>
      locked(parts, connection, "and this would undo that")
    :swaps_soldered(connection, :other_kind) =>
      locked(parts, connection, "so it can't become another kind of control")
    :swaps_soldered(connection, :passed_name(name)) =>
      locked(parts, connection, "so the name “{name}” can't pass from one part to another")
    :cannot_connect(connection, objection) =>
      "{lead_title(parts, connection.lead)} can't go there. {reason(parts, objection)}"
    :moves_soldered(connection) => locked(parts, connection, "so it can't move to another panel")
    :splits_connector(connection, connector, staying) =>
      shared(parts, connection, connector, staying)
    :no_other_panel => "Choose another panel to move them to."
    :not_as_chosen(lost) => "The {noun(lost.part)} “{lost.name}” was removed or renamed in another tab. Choose again, or cancel."
    :outdated_tick(name) =>
      "“{name}” was changed, moved or removed in another tab. Untick it, or cancel and start again."
    :outdated(name) =>
      "“{name}” was changed in another tab. Cancel, and edit it again, to keep that change."
    :out_of_ids =>
      "Nothing was added, since this cockpit has run out of the numbers that tell its parts apart."
    :overtaken => "The cockpit was changed in another tab, so nothing was changed here."
    :no_room => "Nothing was changed, since the browser has no room to keep the text that can't be read. Download that and discard it first."
  }
}

// What it is that has the chosen name.
table noun(part: Part) -> Str {
  :panel(_)  => "panel"
  :board(_)  => "board"
  :pin(_, _) => "connector"
}

fn locked(parts: Parts, connection: Connection, consequence: Str) -> Text {
  title = lead_title(parts, connection.lead)
  "{title} is soldered to {place(parts, connection)}, {consequence}. Mark it as not soldered first."
}

fn shared(parts: Parts, moved: Connection, id: ConnectorId, staying: [Connection]) -> Text {
  name = parts.control(moved.lead)?.name else panic("a connection's control exists")
  others = Set.of(staying.filter_map(made => parts.control(made.lead)?.name)).keys()
  "{name} shares {plug(parts, moved.board, id)} with {first_few(others)}, and two panels can't share a connector. Tick all that's on it, or first use Choose pins to take {name} off it."
}

fn reason(parts: Parts, objection: Objection) -> Text {
  match objection {
    :no_such_lead | :no_such_board => "The parts have changed meanwhile."
    :wrong_pin => "It needs a different kind of pin, or a row and a column that differ."
    :over_limit(milliamps) =>
      "The board's lamps would draw {milliamps} mA, which is over its limit."
    :clash(clash, other) => clash_reason(parts, clash, other)
  }
}

fn clash_reason(parts: Parts, clash: Clash, other: Connection) -> Text {
  title = lead_title(parts, other.lead)
  match clash {
    :already_wired => "It's soldered somewhere else."
    :other_board => "It has to be on the same board as {title}."
    :other_row => "It shares a common terminal with {title}, so both need the same row, or none."
    :pin_taken => "{title} uses that pin."
    :crossing_taken => "{title} has that row and column."
    :connector_taken =>
      "That connector belongs to {parts.panel(other.lead.panel)?.name else "another panel"}."
  }
}
