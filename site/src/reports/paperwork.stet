// What the table and the labels have to say, since builders solder from them. Only claims use these
// functions, which are kept apart from the code so that one slip can't change both.
import unicode
import ../rules/boards { BoardId, Pin }
import ../rules/cockpit { Cockpit }
import ../rules/connections { Connection, Role }
import ../rules/controls { Control }
import ../rules/names
import ../rules/parts { Parts }
import ./connection_table { Line }
import ./labels { Label, Strand }
import ./wires { Wire }

// The line names its own panel and control, and has that lead's pins, or none if it has none.
pub spec fn is_true_line(cockpit: Cockpit, line: Line) -> Bool {
  opaque

  panel = cockpit.parts.panel(line.lead.panel) else return false
  control = cockpit.parts.control(line.lead) else return false
  is_wired = any made in cockpit.connections { made.lead == line.lead }
  line.panel == panel.name
    and line.control == control.title(line.lead.index)
    and (is_wired
      or (line.status == "Needs pins"
        and line.board == ""
        and line.pin == ""
        and line.other_side == ""))
    and every made in cockpit.connections {
      if made.lead == line.lead { gives_both_ends(cockpit.parts, control, made, line) }
    }
}

spec fn gives_both_ends(parts: Parts, control: Control, made: Connection, line: Line) -> Bool {
  board = parts.board(made.board) else return false
  line.board == board.name
    and line.status == (if made.is_soldered { "Soldered" } else { "Planned" })
    and match made.route {
      :direct(pin) => board.connector(pin.connector) is some(plug)
        and line.pin == "{plug.name}.{pin.index + 1}"
        and line.other_side
          == (if control.kind == :dial { "{plug.name} GND and 5V" } else { "{plug.name} GND" })
      :grid(row, column) => board.connector(row.connector) is some(row_plug)
        and board.connector(column.connector) is some(column_plug)
        and line.pin == "{column_plug.name}.{column.index + 1}"
        and line.other_side == "Row {row_plug.name}.{row.index + 1}"
    }
}

// What the connection uses this pin for, if it uses it.
pub spec fn role_at(made: Connection, board: BoardId, pin: Pin) -> Role? {
  match made.route {
    _ if made.board != board => none
    :direct(own) if own == pin => :direct
    :grid(row, _) if row == pin => :row
    :grid(_, column) if column == pin => :column
    else => none
  }
}

// A pin has a wire just if it's in use. The wire visits the leads that use the pin and no others,
// and is finished once they're all soldered.
pub spec fn is_true_wire(all: [Connection], board: BoardId, pin: Pin, found: Wire?) -> Bool {
  wire = found else return every made in all { role_at(made, board, pin) is none }
  wire.leads.size > 0
    and (every lead in wire.leads {
      any made in all { made.lead == lead and role_at(made, board, pin) is not none }
    })
    and (every made in all {
      if role_at(made, board, pin) is some(role) {
        wire.leads.has(made.lead) and wire.role == role and wire.panel == made.lead.panel
      }
    })
    and 0 <= wire.soldered <= wire.leads.size
    and (wire.soldered == wire.leads.size)
      == every made in all { made.is_soldered or role_at(made, board, pin) is none }
}

// Beside the wire from its pin, a direct lead returns to that connector's ground, and a dial takes
// its 5 V.
pub spec fn needs(parts: Parts, made: Connection, pin: Pin, strand: Strand) -> Bool {
  role = role_at(made, made.board, pin) else return false
  match strand {
    :signal => true
    :ground => role == :direct
    :supply => role == :direct and parts.control(made.lead)?.kind == :dial
  }
}

// The label says where that wire starts, and what it's for. It's on its own panel's sheet, and
// isn't passed off as soldered while this connection is still to do.
pub spec fn is_label_for(
  parts: Parts,
  made: Connection,
  pin: Pin,
  strand: Strand,
  label: Label,
) -> Bool {
  opaque

  board = parts.board(made.board) else return false
  plug = board.connector(pin.connector) else return false
  control = parts.control(made.lead) else return false
  role = role_at(made, made.board, pin) else return false
  label.board == board.name
    and label.panel == made.lead.panel
    and (made.is_soldered or not label.is_soldered)
    and match strand {
      :signal => label.terminal == "{plug.name}.{pin.index + 1}" and match role {
        :direct => label.purpose == control.title(made.lead.index)
        :row => label.purpose == "Grid row"
        :column => label.purpose == "Grid column"
      }
      :ground => label.terminal == "{plug.name} GND" and label.purpose == "Ground"
      :supply => label.terminal == "{plug.name} 5V" and label.purpose == "Supply for dials"
    }
}

// If the connection needs that wire, one of these labels is for it.
pub spec fn is_labeled(
  parts: Parts,
  made: Connection,
  pin: Pin,
  strand: Strand,
  all: [Label],
) -> Bool {
  not needs(parts, made, pin, strand)
    or any label in all { is_label_for(parts, made, pin, strand, label) }
}

// The label is for a wire that some connection needs.
pub spec fn is_needed(cockpit: Cockpit, label: Label) -> Bool {
  opaque

  any made in cockpit.connections {
    any pin: Pin {
      any strand: Strand {
        needs(cockpit.parts, made, pin, strand)
          and is_label_for(cockpit.parts, made, pin, strand, label)
      }
    }
  }
}

// A label that doesn't have its board's name in quotes reads like no other.
pub spec fn quotes_look_alikes(all: [Label]) -> Bool {
  every at, label in all {
    every other_at, other in all {
      label.is_quoted
        or at == other_at
        or unicode.name_key(names.as_printed(label.code()))
          != unicode.name_key(names.as_printed(other.code()))
    }
  }
}

pub spec fn only_quotes_differ(before: [Label], after: [Label]) -> Bool {
  after.size == before.size
    and every at, label in after { label == Label { ..before[at], is_quoted: label.is_quoted } }
}

pub proof fn quotes_change_nothing(cockpit: Cockpit, before: [Label], after: [Label]) {
  require only_quotes_differ(before, after)
  claim every made: Connection {
    every pin: Pin {
      every strand: Strand {
        is_labeled(cockpit.parts, made, pin, strand, before)
          == is_labeled(cockpit.parts, made, pin, strand, after)
      }
    }
  }

  claim every at, label in after { is_needed(cockpit, label) == is_needed(cockpit, before[at]) }
}
