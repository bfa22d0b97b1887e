// The totals by which a plan is judged.
import ../rules/connections { Connection }
import ../rules/controls { Panel }

pub data Figures {
  controls: Int,
  unwired: Int,  // Controls that lack a pin for at least one lead.
  connections: Int,
  soldered: Int,
  diodes: Int,  // Each switch in a grid needs one.
  wires: Int,   // One runs from each pin in use, however many switches share it.
  connectors: Int,
  boards: Int,
}

// Counts just what belongs to these panels.
pub fn Figures.new(panels: [Panel], all: [Connection]) -> Figures {
  made = all.filter(connection => panels.any(panel => panel.id == connection.lead.panel))
  wired = Set.of(made.map(connection => connection.lead))
  pins =
    made.flat_map(connection => connection.route.pins().map(((pin, _)) => (connection.board, pin)))
  Figures {
    controls: panels.sum(panel => panel.controls.size),
    unwired: panels.sum(
      panel => panel.controls.count(
        control => not panel.leads(control).all(lead => wired.has(lead))
      )
    ),
    connections: made.size,
    soldered: made.count(connection => connection.is_soldered),
    diodes: made.count(connection => connection.route is :grid(_, _)),
    wires: Set.of(pins).size,
    connectors: Set.of(pins.map(((board, pin)) => (board, pin.connector))).size,
    boards: Set.of(made.map(connection => connection.board)).size,
  }
}

// Lower is better, and each number matters more than all those after it.
pub fn Figures.cost(self) -> (Int, Int, Int, Int) { (@unwired, @boards, @connectors, @wires) }
