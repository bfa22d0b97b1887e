// The wiring as the boards see it, with one wire from each pin that's in use.
import ../rules/boards { Board, BoardId, Connector, Pin }
import ../rules/cockpit { Cockpit }
import ../rules/connections { Role }
import ../rules/controls { Lead, PanelId }

// `leads` are all that the wire visits, in the order that they're listed on the panel.
pub data Wire { role: Role, panel: PanelId, leads: List<Lead> = [], soldered: Int = 0 }

pub fn Wire.is_finished(self) -> Bool { @soldered == @leads.size }

pub type Wires { by_pin: Map<(BoardId, Pin), Wire> }

pub fn Wires.new(cockpit: Cockpit) -> Wires {
  var by_pin = Map<(BoardId, Pin), Wire>()
  for made in cockpit.connections.sorted_by(it => (Int(it.lead.control), it.lead.index)) {
    for (pin, role) in made.route.pins() {
      edit wire = by_pin.get_or_insert((made.board, pin), Wire { role, panel: made.lead.panel })
      wire.leads.push(made.lead)
      if made.is_soldered { wire.soldered += 1 }
    }
  }

  Wires { by_pin }
}

pub fn Wires.at(self, board: BoardId, pin: Pin) -> read Wire? { @by_pin.get((board, pin)) }

// The wires of one connector, in the order of its pins.
pub fn Wires.through(self, board: BoardId, connector: Connector) -> List<(Pin, Wire)> {
  connector.all_pins().filter_map(pin => some((pin, try @at(board, pin))))
}

// The one panel that's plugged into a connector.
pub fn Wires.owner(self, board: BoardId, connector: Connector) -> PanelId? {
  @through(board, connector).first().map(((_, wire)) => wire.panel)
}

// The connectors to unplug in order to take a panel out.
pub fn Wires.plugs_of(self, panel: PanelId, among: [Board]) -> List<(Board, Connector)> {
  among.flat_map(
    board => board.connectors.filter(it => @owner(board.id, it) == panel).map(it => (board, it))
  )
}
