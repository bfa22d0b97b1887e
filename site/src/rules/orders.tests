import ../catalog/models { Model }
import ./boards { BoardId }
import ./cockpit { Cockpit, Refusal }
import ./samples { cockpit_of, lamp, lead_of, pin, toggles, wire }

// S1 is soldered to the one board, and S2 is planned beside it.
fn bench() -> Cockpit {
  var it = cockpit_of([toggles(3) + [lamp("L1", 200)]], [Model.wren.board("wren 24 #1")])
  it.rewire([wire(it, "S1", :direct(pin(1, 1))), wire(it, "S2", :direct(pin(1, 2)))]) catch _ {
    panic("those pins are free")
  }

  it.solder([lead_of(it, "S1")])
  it
}

// Puts each of these controls on the first pin of a new board of its own.
fn order_of(it: Cockpit, counts: [Size], wired: [Str]) -> Order {
  designs = it.price_list().designs
  Order(
    it.parts,
    List.filled_by(counts.size, at => Item { design: designs[at], count: counts[at] }),
    List.filled_by(wired.size, at => Connection {
      lead: lead_of(it, wired[at]),
      board: BoardId(it.parts.next_id + at),
      route: :direct(pin(1, 1)),
    }),
  )
}

test "an order adds its boards after mine, numbered, and makes its plan" {
  var it = bench()
  order = order_of(it, [0, 2, 1], ["S2", "S3", "L1"])
  expect order.bought().map(item => (item.design.name, item.sum()))
    == [("Wren 24", 30), ("Firefly 64", 30)]
  expect order.total() == 60

  it.buy(order)
  expect it.parts.board_names() == ["wren 24 #1", "Wren 24 #2", "Wren 24 #3", "Firefly 64 #1"]
  expect it.parts.boards[2].is_like(Model.wren.board("A"))
  expect it.parts.boards[3].is_like(Model.firefly.board("A"))
  expect it.connections == bench().soldered() + order.planned
}

test "no order exceeds a cap, or buys a board that it doesn't wire" {
  var it = bench()
  expect order_of(it, [0, 2, 0], ["S2"]) fails Flaw.idle_board
  it.change_prices(:set_terms(it.price_list().designs[1], 15, 1))
  expect order_of(it, [0, 2, 0], ["S2", "S3"]) fails Flaw.over_cap
  expect order_of(it, [0, 1, 0], ["S2"]).total() == 15
}

test "an order adds no board if its plan can't be made, or its prices are out of date" {
  var it = bench()
  expect it.buy(order_of(it, [0, 1, 0], [each("S1", "L1")])) fails Refusal.cannot_connect(_, _)
  expect it == bench()

  order = order_of(it, [0, 1, 0], ["S3"])
  it.change_prices(:set_terms(it.price_list().designs[1], 15, 0))
  expect it.buy(order) fails Refusal.overtaken
}
