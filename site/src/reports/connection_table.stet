// The connection table, which has a line for every lead, whether or not it has a pin yet.
import fields
import ../rules/boards { Board }
import ../rules/cockpit { Cockpit }
import ../rules/connections { Connection }
import ../rules/controls { Control, Lead, Panel }
import ../rules/promises
import ./paperwork
import ./progress { Progress }
import ./spreadsheet

// `pin` reads or drives the lead, and `other_side` is where the control's other terminals go.
pub data Line {
  lead: Lead,
  panel: Text,
  control: Text,
  kind: Text,
  status: Text = Progress.unwired.label,
  board: Text = "",
  pin: Text = "",
  other_side: Text = "",
}

pub Line is fields.Fields

pub fn lines(cockpit: Cockpit) -> List<Line> {
  // Each lead has one line, there are no others, and each line is right.
  claim result.all_distinct(line => line.lead)
  claim every lead: Lead {
    promises.is_listed(cockpit.parts, lead) == any line in result { line.lead == lead }
  }

  claim every line in result { paperwork.is_true_line(cockpit, line) }
  claim never panics

  by_lead = Map.of(cockpit.connections, made => (made.lead, made))
  cockpit.parts.leads().map(lead => line_of(cockpit, lead, by_lead.get(lead)))
}

fn line_of(cockpit: Cockpit, lead: Lead, connection: Connection?) -> Line {
  claim result.lead == lead
  claim if connection == cockpit.connection(lead) { paperwork.is_true_line(cockpit, result) }

  panel = cockpit.parts.panel(lead.panel) else panic("a lead's panel exists")
  control = cockpit.parts.control(lead) else panic("a lead's control exists")
  unwired = unwired_line(panel, control, lead)
  made = connection else return unwired
  board = cockpit.parts.board(made.board) else panic("a connection's board exists")
  Line {
    ..unwired,
    status: progress.of_connection(made).label,
    board: board.name,
    pin: board.pin_name(made.route.own_pin()),
    other_side: other_side(board, control, made),
  }
}

fn unwired_line(panel: Panel, control: Control, lead: Lead) -> Line {
  rating = if control.kind.is_lamp() { ", {control.milliamps} mA" } else { "" }
  Line {
    lead,
    panel: panel.name,
    control: control.title(lead.index),
    kind: "{control.kind.label}{rating}",
  }
}

fn other_side(board: Board, control: Control, made: Connection) -> Text {
  if made.route.row() is some(row) { return "Row {board.pin_name(row)}" }
  connector =
    board.connector(made.route.own_pin().connector) else panic("a connection's connector exists")
  if control.kind == :dial { "{connector.name} GND and 5V" } else { "{connector.name} GND" }
}

pub fn as_csv(listed: [Line]) -> Text {
  spreadsheet.as_csv(
    ["Panel", "Control", "Kind", "Board", "Pin", "Other side", "Status"],
    listed,
    it => [it.panel, it.control, it.kind, it.board, it.pin, it.other_side, it.status],
  )
}
