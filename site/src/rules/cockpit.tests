import ./boards { Connector }
import ./controls { Kind }
import ./samples { board, cockpit_of, control, lamp, lead_of, pin, pins, revised, toggles, wire }

fn bench() -> Cockpit {
  first = toggles(3) + [
    control("TRIM", :three_way), control("FUEL", :dial), lamp("L1", 60), lamp("L2", 40),
    lamp("L3", 1),
  ]
  any_pins = pins(6, [:input, :scan, :lamp])
  cockpit_of(
    [first, [control("HORN", :button)]],
    [board("A", [any_pins, pins(2, [:input])]), board("B", [any_pins])],
  )
}

fn objection_to(wanted: [Connection]) -> Objection? {
  var sample = bench()
  sample.rewire(wanted) catch Refusal.cannot_connect(_, found) { return found }
  none
}

test "switches may share a row or a column, but not both" {
  it = bench()
  first = wire(it, "S1", :grid(pin(1, 1), pin(1, 2)))
  expect objection_to([first, wire(it, "S2", :grid(pin(1, 1), pin(1, 3)))]) is none
  expect objection_to([first, wire(it, "S2", :grid(pin(1, 3), pin(1, 2)))]) is none
  expect objection_to([first, wire(it, "S2", first.route)]) == :clash(:crossing_taken, first)
  expect objection_to([first, wire(it, "S2", :grid(pin(1, 2), pin(1, 3)))])
    == :clash(:pin_taken, first)
  expect objection_to([first, wire(it, "S2", :direct(pin(1, 2)))]) == :clash(:pin_taken, first)
}

test "a pin has to exist, and to be of the right kind" {
  it = bench()
  expect objection_to([wire(it, "FUEL", :direct(pin(1, 1)))]) == :wrong_pin
  expect objection_to([wire(it, "L1", :grid(pin(1, 1), pin(1, 2)))]) == :wrong_pin
  expect objection_to([wire(it, "S1", :grid(pin(2, 1), pin(2, 2)))]) == :wrong_pin
  expect objection_to([wire(it, "S1", :direct(pin(1, 7)))]) == :wrong_pin
  expect objection_to([wire(it, "S1", :direct(pin(1, 1)), index: 1)]) == :no_such_lead
}

test "lamps may reach a board's limit, but not pass it" {
  it = bench()
  full = [wire(it, "L1", :direct(pin(1, 1))), wire(it, "L2", :direct(pin(1, 2)))].list()
  expect objection_to(full) is none
  expect objection_to(full + [wire(it, "L3", :direct(pin(1, 3)))]) == :over_limit(101)
  expect objection_to(full + [wire(it, "L3", :direct(pin(1, 3)), on_board: 1)]) is none
}

test "two panels never share a connector, and a control never spans two boards" {
  it = bench()
  up = wire(it, "TRIM", :direct(pin(1, 1)))
  expect objection_to([up, wire(it, "HORN", :direct(pin(1, 2)))]) == :clash(:connector_taken, up)
  expect objection_to([up, wire(it, "HORN", :direct(pin(2, 1)))]) is none
  expect objection_to([up, wire(it, "TRIM", :direct(pin(1, 2)), index: 1, on_board: 1)])
    == :clash(:other_board, up)
}

test "the contacts of a three-way switch are all on one row, or all direct" {
  it = bench()
  up = wire(it, "TRIM", :grid(pin(1, 1), pin(1, 3)))
  expect objection_to([up, wire(it, "TRIM", :grid(pin(1, 1), pin(1, 4)), index: 1)]) is none
  expect objection_to([up, wire(it, "TRIM", :grid(pin(1, 2), pin(1, 4)), index: 1)])
    == :clash(:other_row, up)
  expect objection_to([up, wire(it, "TRIM", :direct(pin(1, 4)), index: 1)])
    == :clash(:other_row, up)
}

test "a lower limit drops a planned lamp, and never the soldered one that was listed after it" {
  var it = bench()
  it.rewire([wire(it, "L1", :direct(pin(1, 1))), wire(it, "L2", :direct(pin(1, 2)))])
  it.solder([lead_of(it, "L2")])
  it = revised(it, parts => parts.boards[0].limit = 60)
  expect it.connections.map(connection => connection.lead) == [lead_of(it, "L2")]
  expect revised(it, parts => parts.boards[0].limit = 39) fails Refusal.disturbs_soldered(
    _,
    :over_limit(40),
  )
}

test "an edit drops only the planned connections that no longer fit" {
  var it = bench()
  kept = [wire(it, "S1", :grid(pin(1, 1), pin(1, 2))), wire(it, "L2", :direct(pin(1, 3)))].list()
  it.rewire([wire(it, "L1", :direct(pin(1, 4))), wire(it, "S2", :direct(pin(1, 6)))].list() + kept)
  it = revised(it, parts => {
    parts.boards[0].limit = 59
    parts.boards[0].connectors[0].pins.truncate(5)
  })

  expect it.connections == kept
}

test "a control that's moved by hand leaves its old pin, and displaces only what's in its way" {
  var it = bench()
  (first, second, third) = (
    wire(it, "S1", :direct(pin(1, 1))),
    wire(it, "S2", :direct(pin(1, 2))),
    wire(it, "S3", :direct(pin(1, 3))),
  )
  it.rewire([first, second, third])
  (to_free, to_taken) = (wire(it, "S1", :direct(pin(1, 4))), wire(it, "S1", second.route))
  it.rewire_control(first.lead.control, [to_free], each(false, true))
  expect Set.of(it.connections) == Set.of([to_free, second, third])
  expect it.rewire_control(first.lead.control, [to_taken], false) fails Refusal.cannot_connect(_, _)
  it.rewire_control(first.lead.control, [to_taken], true)
  expect Set.of(it.connections) == Set.of([to_taken, third])
  it.rewire_control(first.lead.control, [], false)
  expect it.connections == [third]
}

test "what's soldered can't be moved or removed until it's unsoldered" {
  var it = bench()
  it.rewire([wire(it, "S1", :direct(pin(1, 1)))])
  lead = lead_of(it, "S1")
  it.solder([lead])
  expect revised(it, parts => parts.remove_control(lead.control)) fails Refusal.disturbs_soldered(
    _, :no_such_lead,
  )
  expect it.rewire([wire(it, "S1", :direct(pin(1, 2)))]) fails Refusal.cannot_connect(
    _,
    :clash(:already_wired, _),
  )

  it.unsolder([lead])
  expect revised(it, parts => parts.remove_control(lead.control)).connections.is_empty()
}

// Its one connection would fit any of its connectors, and would suit a lamp.
fn twins(is_soldered: Bool) -> Cockpit {
  alike = [pins(2, [:input, :scan, :lamp]), pins(2, [:input, :scan, :lamp])].list()
  var it = cockpit_of([toggles(2), toggles(2)], [board("A", alike), board("B", alike)])
  it.rewire([Connection { ..wire(it, "S1", :direct(pin(1, 1))), is_soldered }]) catch _ {
    panic("the sample breaks a rule")
  }

  it
}

test "a soldered control keeps its kind, even if its pin would suit another" {
  kind = each(Kind.lamp, :button, :three_way)
  expect with_kind(twins(true), kind) fails Refusal.swaps_soldered(_, :other_kind)
  expect with_kind(twins(false), kind).connections.size == 1
}

fn with_kind(it: Cockpit, kind: Kind) -> Cockpit {
  revised(it, parts => parts.panels[0].controls[0].kind = kind)
}

// Ways to make the connection of `twins` join another part, each with the name that it passes on.
table Slip                   | passed_name: Str {
  connectors_trade_ids       | "J2"
  connector_takes_its_id     | "J2"
  connectors_trade_names     | "J2"
  connector_takes_its_name   | "J1"
  it_takes_a_connectors_name | "j2"
  controls_trade_ids         | "S2"
  boards_trade_names         | "B"
  panels_trade_names         | "P2"
}

fn Slip.make(self, edit parts: Parts) {
  edit plugs = parts.boards[0].connectors
  edit switches = parts.panels[0].controls
  match self {
    :connectors_trade_ids => (plugs[0].id, plugs[1].id) = (plugs[1].id, plugs[0].id)
    :connector_takes_its_id => plugs = [Connector { ..plugs[1], id: plugs[0].id }]
    :connectors_trade_names => (plugs[0].name, plugs[1].name) = ("J2", "J1")
    :connector_takes_its_name => (plugs[0].name, plugs[1].name) = ("J9", "j1")
    :it_takes_a_connectors_name => (plugs[0].name, plugs[1].name) = ("j2", "J9")
    :controls_trade_ids => (switches[0].id, switches[1].id) = (switches[1].id, switches[0].id)
    :boards_trade_names => (parts.boards[0].name, parts.boards[1].name) = ("B", "A")
    :panels_trade_names => (parts.panels[0].name, parts.panels[1].name) = ("P2", "P1")
  }
}

test "no part takes the id or the name of one that's soldered, or gives it its own" {
  slip = each(Slip.all)
  name: Text = slip.passed_name
  expect revised(twins(true), parts => slip.make(edit parts)) fails Refusal.swaps_soldered(
    _,
    :passed_name(name),
  )
  expect revised(twins(false), parts => slip.make(edit parts)) succeeds
}

test "soldered parts can be renamed and reordered, and others can trade names" {
  it = revised(twins(true), parts => {
    (parts.panels[0].name, parts.panels[0].controls[0].name) = ("Overhead", "BATT")
    (parts.boards[0].name, parts.boards[0].connectors[0].name) = ("a", "Top")
    (parts.boards[1].connectors[0].name, parts.boards[1].connectors[1].name) = ("J2", "J1")
    parts.boards[0].connectors.reverse()
    parts.boards.reverse()
  })

  expect it.connections == twins(true).connections
}

test "a fresh name is a rename, even if three of them make two connectors trade names" {
  var it = twins(true)
  for (at, name) in [(0, "X"), (1, "J1"), (0, "J2")] {
    it = revised(it, parts => parts.boards[0].connectors[at].name = name)
  }

  expect it.connections == twins(true).connections
  expect it.parts.boards[0].pin_name(it.connections[0].route.own_pin()) == "J2.1"
}

test "a file reads back, unless it breaks a rule" {
  var it = bench()
  it.rewire([
    wire(it, "L1", :direct(pin(1, 1))),
    wire(it, "S1", :grid(pin(1, 2), pin(1, 3))),
    wire(it, "S2", :grid(pin(1, 2), pin(1, 4))),
  ])
  text = json.encode(it)
  expect json.try_decode<Cockpit>(text) == it
  expect json.try_decode<Cockpit>(text.replace(`"limit":100`, `"limit":59`)) is none
  expect json.try_decode<Cockpit>(text.replace(`"index":3`, `"index":2`)) is none
  expect json.try_decode<Cockpit>(text.replace(`"S2"`, `"s1"`)) is none
}
