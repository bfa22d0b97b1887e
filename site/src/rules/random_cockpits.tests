// Random cockpits, wired by hand in ways that the planner wouldn't choose: with controls that are
// half wired or half soldered, and grids that span connectors.
import random { Rng }
import ./boards { Ability, Board, ConnectorId }
import ./cockpit { Cockpit }
import ./connections { Connection, Route }
import ./controls { Control, Kind, Lead }
import ./samples { board, cockpit_of, control, pins }

pub fn hand_wired(seed: u32) -> Cockpit {
  var rng = random.new(seed)
  panels = List.filled_by(3, _ => List.filled_by(rng.below(9), at => any_control(edit rng, at)))
  var it = cockpit_of(panels, [versatile_board("A"), versatile_board("B")])
  leads = it.parts.leads()
  for _ in 0..leads.size * (1 + rng.below(4)) {
    lead = leads[rng.below(leads.size)]
    chosen = it.parts.boards[if rng.below(4) == 0 { 0 } else { 1 }]
    route = any_route(edit rng, chosen, it.parts.panels.find_where(p => p.id == lead.panel) else 0)
    wanted = Connection { lead, board: chosen.id, route, is_soldered: rng.below(2) == 0 }
    it.rewire(it.planned() + [wanted]) catch _ { continue }
  }

  it
}

fn any_control(edit rng: Rng, position: Int) -> Control {
  Control {
    ..control("C{position + 1}", Kind.all[rng.below(Kind.all.size)]),
    positions: 2 + rng.below(3),
    milliamps: 20 + 20 * rng.below(3),
  }
}

// A connector's name, id and position all differ, so that a mix-up between them shows.
fn versatile_board(name: Str) -> Board {
  var it = board(name, List.filled(4, pins(6, Ability.all.list())))
  for at, edit connector in it.connectors { connector.id = ConnectorId(9 - 2 * at) }
  it
}

// A panel mostly keeps to one connector, and rows to its first two pins, so that wires get shared.
fn any_route(edit rng: Rng, on: Board, usual: Int) -> Route {
  (near, far) = (on.connectors[usual], on.connectors[if rng.below(5) == 0 { 3 } else { usual }])
  own = far.pin(2 + rng.below(4))
  if rng.below(4) == 0 { :direct(own) } else { :grid(near.pin(rng.below(2)), own) }
}

fn has_pair(it: Cockpit, are_related: fn(Connection, Connection) -> Bool) -> Bool {
  it.connections.any(
    a => it.connections.any(b => a != b and a.board == b.board and are_related(a, b))
  )
}

fn is_half_wired(it: Cockpit, lead: Lead) -> Bool {
  it.connection(lead) is none and it.connections.any(made => made.lead.control == lead.control)
}

test "the random cockpits often have shared rows and columns, and half-wired controls" {
  made = List.filled_by(40, seed => hand_wired(u32(seed)))
  expect made.count(
    it => has_pair(it, (a, b) => a.route.row() is some(row) and b.route.row() == row)
  ) >= 20
  expect made.count(it => has_pair(it, (a, b) => a.route.own_pin() == b.route.own_pin())) >= 10
  expect made.count(it => it.parts.leads().any(lead => is_half_wired(it, lead))) >= 20
}
