// One board while it's being planned, and what it can offer a panel.
import ../rules/boards { Ability, Board, BoardId, ConnectorId, Pin }
import ../rules/checks
import ../rules/connections { Connection }
import ../rules/controls { ControlId, PanelId }
import ../rules/parts { Parts }
import ./grid { Grid, Group, Growth }
import ./jobs { Job }
import ./sockets { FreePin, Socket }

pub type Site {
  pub readonly board: Board,
  pub readonly made: List<Connection>,
  pub readonly spare_milliamps: Int,
  unclaimed: List<Socket>,
  // Sites that have the same one make the same offer to any panel that isn't on them yet.
  pub readonly likeness: Text,
}

// Room for some of a panel's controls on one board. `connectors` and `wires` are the new ones.
pub data Offer {
  controls: Set<ControlId>,
  growth: Growth,
  connectors: List<ConnectorId>,
  wires: Int,
  milliamps: Int,
  worth: Int,
  demand: Int,
}

pub fn Site.new(parts: Parts, board: Board, fixed: [Connection]) -> Site {
  made = fixed.filter(connection => connection.board == board.id)
  claimed = Set.of(pins_used(made).map(pin => pin.connector))
  spare_milliamps = board.limit - checks.load(parts, made, board.id)
  unclaimed = board.connectors.filter(it => not claimed.has(it.id)).map(it => Socket(it))
  Site {
    board,
    made,
    spare_milliamps,
    unclaimed,
    likeness: likeness_of(spare_milliamps, unclaimed),
  }
}

// A socket's demand is left out, since every site is told of the same shortages.
fn likeness_of(spare_milliamps: Int, unclaimed: [Socket]) -> Text {
  "{spare_milliamps} {unclaimed.map(socket => socket.likeness).join(" ")}"
}

fn pins_used(made: [Connection]) -> List<Pin> {
  made.flat_map(connection => connection.route.pins().map(((pin, _)) => pin))
}

pub fn Site.has_panel(self, panel: PanelId) -> Bool { @made.any(it => it.lead.panel == panel) }

// Gives pins to the jobs that the offer is for, which are among `wanted`, and returns their
// connections.
pub fn Site.accept(edit self, offer: Offer, panel: PanelId, wanted: [Job]) -> List<Connection> {
  own = @made.filter(connection => connection.lead.panel == panel)
  pins = @free_pins_beside(own)
    + @unclaimed.filter(socket => offer.connectors.has(socket.id)).flat_map(socket => socket.pins)
  taken = wanted.filter(job => offer.controls.has(job.control.id)).sorted_by(job => job.place)
  added = lay_out(@board.id, taken, Grid(own), offer.growth, pins)
  @made.extend(added)
  @spare_milliamps -= offer.milliamps
  @unclaimed.retain(socket => not offer.connectors.has(socket.id))
  @likeness = likeness_of(@spare_milliamps, @unclaimed)
  added
}

// Makes panels shy of the connectors that have these abilities, where they have another choice.
pub fn Site.note_shortage(edit self, lacking: [Ability]) {
  for edit socket in @unclaimed {
    if socket.pins.any(free => lacking.any(ability => free.abilities.has(ability))) {
      socket.demand += 1
    }
  }
}

// Takes each of the jobs that still fits, in the order given, on few connectors and then on few
// wires. It's none if no job fits.
pub fn Site.offer(self, panel: PanelId, wanted: [Job]) -> Offer? {
  own = @made.filter(connection => connection.lead.panel == panel)
  (grid, own_pins) = (Grid(own), @free_pins_beside(own))
  taken = @jobs_that_fit(wanted, grid, own_pins).sorted_by(job => job.place)
  if taken.is_empty() { return none }

  (growth, chosen) = @cheapest_layout(taken, grid, own_pins)
  Offer {
    controls: Set.of(taken.map(job => job.control.id)),
    growth,
    connectors: chosen.map(at => @unclaimed[at].id),
    wires: growth.wires() + taken.sum(job => job.direct_needs().size),
    milliamps: taken.sum(job => job.control.draw()),
    worth: chosen.sum(at => @unclaimed[at].worth),
    demand: chosen.sum(at => @unclaimed[at].demand),
  }
}

// The pins that are left on the connectors that these connections use.
fn Site.free_pins_beside(self, own: [Connection]) -> List<FreePin> {
  used = Set.of(pins_used(own))
  @board.connectors
    .filter(connector => used.any(pin => pin.connector == connector.id))
    .flat_map(sockets.pins_of)
    .filter(free => not used.has(free.pin))
}

fn Site.jobs_that_fit(self, wanted: [Job], grid: Grid, own_pins: [FreePin]) -> List<Job> {
  var balance = sockets.balance_of(own_pins)
  for socket in @unclaimed { balance.add(socket.balance) }

  var taken = List<Job>(), groups = List<Group>(), milliamps = 0

  // Until another job is taken, one that asks for the same as these would be refused too.
  var refused = List<(List<Ability>, Group?)>()
  for job in wanted {
    if job.begun is some(begun) and begun.board != @board.id { continue }
    if milliamps + job.control.draw() > @spare_milliamps { continue }
    asked = (job.direct_needs().map(((_, need)) => need), job.group())
    if refused.has(asked) { continue }
    (needs, groups_before) = (asked.0, groups.size)
    if asked.1 is some(group) { groups.push(group) }
    for need in needs { balance.add_need(need) }
    if grid.can_grow(groups, balance) {
      taken.push(job)
      milliamps += job.control.draw()
      refused.clear()
    } else {
      groups.truncate(groups_before)
      for need in needs { balance.remove_need(need) }
      refused.push(asked)
    }
  }

  taken
}

// Returns how the grid grows, and the positions of the unclaimed connectors that it all takes.
fn Site.cheapest_layout(
  self,
  taken: [Job],
  grid: Grid,
  own_pins: [FreePin],
) -> (Growth, List<Int>) {
  var direct = sockets.balance_of(own_pins)
  for (_, need) in taken.flat_map(job => job.direct_needs()) { direct.add_need(need) }

  layouts = grid.growths(taken.filter_map(job => job.group())).filter_map(growth => {
    var balance = copy direct
    balance.add_need(:scan, count: growth.scans)
    balance.add_need(:input, count: growth.inputs)
    some((growth, try sockets.choose(@unclaimed, balance)))
  })

  layouts.min_by(((growth, chosen)) => (chosen.size, growth.wires()))
    else panic("these jobs were found to fit")
}

fn lay_out(
  board: BoardId,
  taken: [Job],
  grid: Grid,
  growth: Growth,
  free: [FreePin],
) -> List<Connection> {
  direct = taken.flat_map(job => job.direct_needs())
  needs = List.filled(growth.scans, Ability.scan)
    + List.filled(growth.inputs, Ability.input)
    + direct.map(((_, need)) => need)
  pins = sockets.hand_out(free, needs)
  routes = grid.routes(
    taken.filter_map(job => job.group()),
    pins[..growth.scans],
    pins[growth.scans..growth.wires()],
  )

  var made = List<Connection>()
  for at, lead in taken.flat_map(job => job.contacts()) {
    made.push(Connection { lead, board, route: routes[at] })
  }

  for at, (lead, _) in direct {
    made.push(Connection { lead, board, route: :direct(pins[growth.wires() + at]) })
  }

  made
}
