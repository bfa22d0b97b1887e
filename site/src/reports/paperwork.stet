// What the table and the labels have to say, since builders solder from them. Only claims use these
// functions, which are kept apart from the code so that one slip can't change both.
import ../rules/boards { BoardId, Pin }
import ../rules/cockpit { Cockpit }
import ../rules/connections { Connection, Role }
import ../rules/controls { Control }
import ../rules/parts { Parts }
import ./connection_table { Line }
import ./wires { Wire }

// The line names its own panel and control, and has that lead's pins, or none if it has none.
pub spec fn is_true_line(cockpit: Cockpit, line: Line) -> Bool {
  opaque

  panel = cockpit.parts.panel(line.lead.panel) else return false
  control = cockpit.parts.control(line.lead) else return false
  is_wired = any made in cockpit.connections { made.lead == line.lead }
  line.panel == panel.name
    and line.control == control.title(line.lead.index)
    and (is_wired
      or (line.status == "Needs pins"
        and line.board == ""
        and line.pin == ""
        and line.other_side == ""))
    and every made in cockpit.connections {
      if made.lead == line.lead { gives_both_ends(cockpit.parts, control, made, line) }
    }
}

spec fn gives_both_ends(parts: Parts, control: Control, made: Connection, line: Line) -> Bool {
  board = parts.board(made.board) else return false
  line.board == board.name
    and line.status == (if made.is_soldered { "Soldered" } else { "Planned" })
    and match made.route {
      :direct(pin) => board.connector(pin.connector) is some(plug)
        and line.pin == "{plug.name}.{pin.index + 1}"
        and line.other_side
          == (if control.kind == :dial { "{plug.name} GND and 5V" } else { "{plug.name} GND" })
      :grid(row, column) => board.connector(row.connector) is some(row_plug)
        and board.connector(column.connector) is some(column_plug)
        and line.pin == "{column_plug.name}.{column.index + 1}"
        and line.other_side == "Row {row_plug.name}.{row.index + 1}"
    }
}

// What the connection uses this pin for, if it uses it.
pub spec fn role_at(made: Connection, board: BoardId, pin: Pin) -> Role? {
  match made.route {
    _ if made.board != board => none
    :direct(own) if own == pin => :direct
    :grid(row, _) if row == pin => :row
    :grid(_, column) if column == pin => :column
    else => none
  }
}

// A pin has a wire just if it's in use. The wire visits the leads that use the pin and no others,
// and is finished once they're all soldered.
pub spec fn is_true_wire(all: [Connection], board: BoardId, pin: Pin, found: Wire?) -> Bool {
  wire = found else return every made in all { role_at(made, board, pin) is none }
  wire.leads.size > 0
    and (every lead in wire.leads {
      any made in all { made.lead == lead and role_at(made, board, pin) is not none }
    })
    and (every made in all {
      if role_at(made, board, pin) is some(role) {
        wire.leads.has(made.lead) and wire.role == role and wire.panel == made.lead.panel
      }
    })
    and 0 <= wire.soldered <= wire.leads.size
    and (wire.soldered == wire.leads.size)
      == every made in all { made.is_soldered or role_at(made, board, pin) is none }
}
