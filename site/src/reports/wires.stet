// The wiring as the boards see it, with one wire from each pin that's in use.
import ../rules/boards { Board, BoardId, Connector, Pin }
import ../rules/cockpit { Cockpit }
import ../rules/connections { Connection, Role }
import ../rules/controls { ControlId, Lead, PanelId }
import ../rules/parts { Parts }
import ../rules/promises
import ./paperwork

// `leads` are all that the wire visits, in the order that they're listed on the panel.
pub data Wire { role: Role, panel: PanelId, leads: List<Lead> = [], soldered: Int = 0 }

pub fn Wire.is_finished(self) -> Bool { @soldered == @leads.size }

pub type Wires { by_pin: Map<(BoardId, Pin), Wire> }

pub fn Wires.new(cockpit: Cockpit) -> Wires {
  claim result.are_of(cockpit.connections)

  var wired = Wires { by_pin: Map() }
  places = places_of(cockpit.parts)
  in_order = cockpit.connections.sorted_by(
    it => (places.get(it.lead.control) else panic("a connection's control exists"), it.lead.index)
  )
  for at, made in in_order {
    invariant wired.are_of(in_order[..at])

    spec before = wired
    prove every earlier in in_order[..at] { promises.get_along(cockpit.parts, made, earlier) }
    prove promises.has_right_pins(cockpit.parts, made)
    wired.add(made)
    prove every board: BoardId {
      every pin: Pin {
        paperwork.is_true_wire(in_order[..at + 1], board, pin, wired.at(board, pin))
      }
    } by {
      grows_truly(
        cockpit.parts,
        in_order[..at],
        made,
        board,
        pin,
        before.at(board, pin),
        wired.at(board, pin),
      )
      prove in_order[..at + 1] == in_order[..at] + [made]
    }
  }

  wired
}

// Where each control is listed on its panel.
fn places_of(parts: Parts) -> Map<ControlId, Int> {
  claim every panel in parts.panels {
    every control in panel.controls { result.has(control.id) }
  }

  var places = Map<ControlId, Int>()
  for panel in parts.panels {
    for place, control in panel.controls { places[control.id] = place }
  }

  places
}

pub spec fn Wires.are_of(self, all: [Connection]) -> Bool {
  every board: BoardId {
    every pin: Pin { paperwork.is_true_wire(all, board, pin, @at(board, pin)) }
  }
}

fn Wires.add(edit self, made: Connection) {
  proved require made.route is not :grid(_, _) or made.route.row() != made.route.own_pin()
  claim every board: BoardId {
    every pin: Pin {
      is_extended(
        (old self).at(board, pin),
        @at(board, pin),
        made,
        paperwork.role_at(made, board, pin),
      )
    }
  }

  match made.route {
    :direct(pin) => @extend(made, pin, :direct)
    :grid(row, column) => {
      @extend(made, row, :row)
      @extend(made, column, :column)
    }
  }
}

fn Wires.extend(edit self, made: Connection, pin: Pin, role: Role) {
  edit wire = @by_pin.get_or_insert((made.board, pin), Wire { role, panel: made.lead.panel })
  wire.leads.push(made.lead)
  if made.is_soldered { wire.soldered += 1 }
}

spec fn is_extended(before: Wire?, after: Wire?, made: Connection, used_as: Role?) -> Bool {
  role = used_as else return after == before
  was = before else Wire { role, panel: made.lead.panel }
  after is some(now)
    and (now.role, now.panel) == (was.role, was.panel)
    and now.leads == was.leads + [made.lead]
    and now.soldered == was.soldered + if made.is_soldered { 1 } else { 0 }
}

proof fn grows_truly(
  parts: Parts,
  done: [Connection],
  made: Connection,
  board: BoardId,
  pin: Pin,
  before: Wire?,
  after: Wire?,
) {
  require every earlier in done { promises.get_along(parts, made, earlier) }
  require paperwork.is_true_wire(done, board, pin, before)
  require is_extended(before, after, made, paperwork.role_at(made, board, pin))
  claim paperwork.is_true_wire(done + [made], board, pin, after)
}

pub fn Wires.at(self, board: BoardId, pin: Pin) -> read Wire? { @by_pin.get((board, pin)) }

// The wires of one connector, in the order of its pins.
pub fn Wires.through(self, board: BoardId, connector: Connector) -> List<(Pin, Wire)> {
  claim every (pin, wire) in result { pin.connector == connector.id and @at(board, pin) == wire }
  claim every index in 0..connector.pins.size {
    if @at(board, connector.pin(index)) is some(wire) { result.has((connector.pin(index), wire)) }
  }

  connector.all_pins().filter_map(pin => some((pin, try @at(board, pin))))
}

// The one panel that's plugged into a connector.
pub fn Wires.owner(self, board: BoardId, connector: Connector) -> PanelId? {
  @through(board, connector).first().map(((_, wire)) => wire.panel)
}

// The connectors to unplug in order to take a panel out.
pub fn Wires.plugs_of(self, panel: PanelId, among: [Board]) -> List<(Board, Connector)> {
  among.flat_map(
    board => board.connectors.filter(it => @owner(board.id, it) == panel).map(it => (board, it))
  )
}
