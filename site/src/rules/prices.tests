import json
import ./cockpit { Cockpit }
import ./random_cockpits { hand_wired }
import ./samples { board, cockpit_of, pins, revised }

fn terms(it: Cockpit) -> List<(Text, Int, Int?)> {
  it.price_list().designs.map(design => (design.name, design.price, design.cap))
}

fn with_pots() -> Cockpit {
  var it = cockpit_of([], [board("Bench", [pins(2, [:analog])], limit: 35)])
  it.change_prices(:add(it.parts.boards[0].id, "Pots", 5)) catch _ { panic("that name is free") }
  it
}

test "a cockpit that was saved without a list has the starting one" {
  it = json.decode<Cockpit>(`{"parts":{"name":"Hangar","next_id":1},"connections":[]}`)
  expect terms(it) == [("Kestrel 72", 40, none), ("Wren 24", 15, none), ("Firefly 64", 30, none)]
  expect it.price_list().designs.map(design => (design.limit, design.connectors.size))
    == [(160, 5), (120, 3), (900, 5)]
}

test "a design is a copy of the board as it was, and outlasts it" {
  bench = copy with_pots().parts.boards[0]
  var it = revised(with_pots(), parts => parts.remove_board(bench.id))
  it.rewire([])
  expect it.price_list().designs[3]
    == Design { name: "Pots", price: 5, limit: 35, connectors: bench.connectors }
  expect it.change_prices(:add(bench.id, "Again", 5)) fails Refusal.overtaken
}

test "two designs can't have names that read alike, but a design and a board can" {
  var it = with_pots()
  bench = it.parts.boards[0].id
  expect it.change_prices(:add(bench, "pots", 5)) fails Refusal.design_name_taken("pots")
  it.change_prices(:add(bench, "Bench", 5))
  expect it.price_list().designs.size == 5
}

test "a change to the list is saved, and leaves the boards and the wiring alone" {
  before = hand_wired(each(1, 2))
  var it = copy before
  wren = it.price_list().designs[1]
  it.change_prices(:set_terms(wren, 16, 0))
  expect it.change_prices(:set_terms(wren, 17, none)) fails Refusal.outdated("Wren 24")
  it.change_prices(:remove("Kestrel 72"))
  expect terms(json.decode<Cockpit>(json.encode(it)))
    == [("Wren 24", 16, 0), ("Firefly 64", 30, none)]

  it.change_prices(:remove("Wren 24"))
  it.change_prices(:remove("Firefly 64"))
  expect terms(json.decode<Cockpit>(json.encode(it))).is_empty()
  expect (it.parts, it.connections) == (before.parts, before.connections)
}

test "a file is refused if its list breaks a rule" {
  text = json.encode(with_pots())
  (fair, broken) = each(
    (`"price":5,`, `"price":0,`),
    (`"price":5,`, `"price":100000,`),
    (`"price":5,`, `"price":5,"cap":100,`),
    (`"name":"Pots"`, `"name":"WREN 24"`),
    (`"name":"Pots"`, `"name":" "`),
    (`"id":2,"name":"J2"`, `"id":1,"name":"J2"`),
    (`"id":2,"name":"J2"`, `"id":2,"name":"j1"`),
  )
  expect json.try_decode<Cockpit>(text) == with_pots()
  expect json.try_decode<Cockpit>(text.replace(fair, broken)) is none
}
