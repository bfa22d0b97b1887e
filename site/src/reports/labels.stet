// A label for each wire that leaves a board.
import ../rules/boards { Board, Connector }
import ../rules/controls { Panel, PanelId }
import ../rules/parts { Parts }
import ./wires { Wire, Wires }
import ./wording

// `code` is the board's end, such as "Left J1.4". A row or a column also lists what it `visits`.
pub data Label { code: Text, panel: PanelId, purpose: Text, visits: Text = "", is_soldered: Bool }

// They're in the order of the connectors and their pins, which is how a plug gets made up.
pub fn of_panel(parts: Parts, wired: Wires, panel: Panel) -> List<Label> {
  wired.plugs_of(panel.id, parts.boards)
    .flat_map(((board, connector)) => of_plug(parts, wired, board, connector))
}

fn of_plug(parts: Parts, wired: Wires, board: Board, connector: Connector) -> List<Label> {
  carried = wired.through(board.id, connector)
  signals = carried.map(((pin, wire)) => Label {
    code: "{board.name} {board.pin_name(pin)}",
    panel: wire.panel,
    purpose: wording.purpose(parts, wire),
    visits: if wire.role == :direct { "" } else { visits(parts, wire) },
    is_soldered: wire.is_finished(),
  })

  grounded = carried.map(((_, wire)) => wire).filter(wire => wire.role == :direct)
  powered = grounded.filter(wire => parts.control(wire.leads[0])?.kind == :dial)
  plug = "{board.name} {connector.name}"
  signals
    + [
      common("{plug} GND", "Ground", grounded),
      common("{plug} 5V", "Supply for dials", powered),
    ].filter_map(it => it)
}

// A row meets a selector or a three-way switch just once, at its common terminal.
fn visits(parts: Parts, wire: Wire) -> Text {
  stops = wire.leads.map(lead => {
    control = parts.control(lead) else panic("a wire's controls exist")
    if wire.role == :row and control.kind.has_common() {
      "{control.name} common"
    } else {
      control.title(lead.index)
    }
  })

  Set.of(stops).keys().join(", ")
}

// The one wire that's shared by the far side of all of these, if there are any.
fn common(code: Str, purpose: Str, served: [Wire]) -> Label? {
  Label {
    code,
    panel: try served.first()?.panel,
    purpose,
    is_soldered: served.all(wire => wire.is_finished()),
  }
}
