import random { Rng }
import ../catalog/example
import ../rules/boards { Ability, BoardId }
import ../rules/controls { Control, Kind }
import ../rules/prices { Cap, Design, Price }
import ../rules/random_cockpits { hand_wired }
import ../rules/samples {
  board, cockpit_of, control, lamp, lamps, lead_of, pin, pins, revised, toggles, wire,
}
import ./proposals { Proposals }

fn bill(quote: Quote) -> Text {
  lines = quote.order.bought().map(item => "{item.count} {item.design.name}")
  "{lines.join(", ")} = {quote.order.total()}"
}

fn set_terms(edit it: Cockpit, name: Str, price: Price, cap: Cap?) {
  seen =
    it.price_list().designs.first_where(design => design.name == name) else panic("it's listed")
  it.change_prices(:set_terms(seen, price, cap))
}

test "five switches take two small boards, unless those are capped or no cheaper than one large" {
  var it = cockpit_of(List.filled(5, toggles(1)), [])
  expect bill(Quotes(it).in_place) == "2 Wren 24 = 30"
  set_terms(edit it, "Wren 24", 15, 1)
  expect bill(Quotes(it).in_place) == "1 Kestrel 72 = 40"
  set_terms(edit it, "Wren 24", 15, none)
  set_terms(edit it, "Kestrel 72", 30, none)
  expect bill(Quotes(it).in_place) == "1 Kestrel 72 = 30"
}

test "lamps go on the cheapest boards that have the current, and then on the fewest" {
  (count, wanted) =
    each((22, "1 Firefly 64 = 30"), (25, "1 Wren 24, 1 Firefly 64 = 45"), (26, "2 Firefly 64 = 60"))
  expect bill(Quotes(cockpit_of([lamps(count, 40)], [])).in_place) == wanted
}

test "a board is bought to make room on mine for a control that no design suits" {
  var it = cockpit_of(
    [toggles(2), [control("GLOW", :dimmed_lamp)]],
    [board("A", [pins(2, [:input, :dimmer])])],
  )
  set_terms(edit it, "Firefly 64", 30, 0)
  found = Quotes(it).in_place
  expect bill(found) == "1 Wren 24 = 15" and found.proposal.left_out.is_empty()
}

test "several are bought, if that's what it takes to make the room" {
  it = cockpit_of(
    [lamps(50, 40), [lamp("FLOOD", 950)]],
    [board("A", [pins(50, [:lamp]), pins(1, [:lamp])], limit: 2000)],
  )
  found = Quotes(it).in_place
  expect bill(found) == "1 Wren 24, 1 Firefly 64 = 45" and found.proposal.left_out.is_empty()
}

test "with nothing to buy, the order is Plan wiring's plan" {
  set_time_limit(2m)
  (found, plans) = (Quotes(example.trainer()), Proposals(example.trainer()))
  expect found.in_place.order.boards.is_empty() and found.repacked is none
  expect found.in_place.proposal == plans.in_place
  expect found.boards_held_by_solder == plans.boards_held_by_solder
}

// Hand-wired panels and some new ones, with too few boards and a price list full of ties and caps.
fn short_of_boards(seed: u32) -> Cockpit {
  var rng = random.new(seed)
  var it = revised(hand_wired(seed), parts => {
    for number in 0..rng.below(5) {
      id = parts.add_panel("New {number}")
      for at in 0..1 + rng.below(6) {
        parts.add_control(id, Control {
          ..control("N{at}", Kind.all[rng.below(Kind.all.size)]),
          positions: [2, 5, 24][rng.below(3)],
          milliamps: [20, 60, 150, 950][rng.below(4)],
        })
      }
    }

    parts.add_board(board("Odd", List.filled_by(2, _ => any_pins(edit rng))))
  })

  // The board that's listed isn't kept, and mine lose connectors that are free.
  odd = it.parts.boards.last()?.id else panic("it was just added")
  it.change_prices(:add(odd, "Odd", 1))
  it = revised(it, parts => {
    parts.remove_board(odd)
    for edit mine in parts.boards {
      taken =
        it.connections.filter(made => made.board == mine.id).flat_map(made => made.route.pins())
      mine.connectors.retain(
        own => taken.any(((at, _)) => at.connector == own.id) or rng.below(4) == 0
      )
    }
  })

  designs = it.price_list().designs
  for design in designs {
    cap = if rng.below(2) == 0 { Cap.of(rng.below(3)) } else { none }
    it.change_prices(:set_terms(design, 10 + 10 * rng.below(4), cap))
  }

  it
}

fn any_pins(edit rng: Rng) -> List<List<Ability>> {
  List.filled_by(1 + rng.below(6), _ => Ability.all.filter(_ => rng.below(2) == 0))
}

// How many controls Plan wiring would leave out, once these boards had been added by hand.
fn left_out_with(before: Cockpit, designs: [Design], may_move: Bool) -> Int {
  it = revised(before, parts => {
    for at, design in designs { parts.add_board(design.board(BoardId(0), "Bought {at}")) }
  })

  plans = Proposals(it)
  (if may_move { plans.repacked else plans.in_place } else { plans.in_place }).figures.unwired
}

fn one_each(items: [Item]) -> List<Design> {
  items.flat_map(item => List.filled(item.count, item.design))
}

fn has_room_under_cap(item: Item) -> Bool {
  item.design.cap is none or item.count < (item.design.cap else 0)
}

fn suits(design: Design, wanted: Control) -> Bool {
  left_out_with(cockpit_of([[wanted]], []), [design], false) == 0
}

fn expect_nothing_to_save(before: Cockpit, quote: Quote, may_move: Bool) {
  items = quote.order.items
  if left_out_with(before, [], may_move) == 0 { expect quote.order.boards.is_empty() }
  for at, item in items {
    if item.count == 0 { continue }
    var fewer = copy items
    fewer[at].count -= 1
    expect left_out_with(before, one_each(fewer), may_move) > quote.proposal.figures.unwired
    for other, cheaper in items {
      if cheaper.design.price >= item.design.price or not has_room_under_cap(cheaper) { continue }
      var swapped = copy fewer
      swapped[other].count += 1
      expect left_out_with(before, one_each(swapped), may_move) > quote.proposal.figures.unwired
    }
  }
}

fn expect_as_promised(before: Cockpit, quote: Quote) {
  var after = copy before
  after.buy(quote.order)
  expect after.soldered() == before.soldered()
  expect quote.proposal.figures == Figures(after.parts.panels, after.connections)

  // Just the controls that were named lack pins, and there's no room for them.
  unwired = obstacles.find(after.parts, after.parts.panels, after.connections)
  expect quote.proposal.left_out.map(it => it.control) == unwired.map(it => it.control)
  expect unwired.all(it => it.obstacle != :not_planned)
  for it in quote.proposal.left_out {
    suitable = quote.order.items.filter(item => suits(item.design, it.control))
    if after.connections.any(made => made.lead.control == it.control.id) {
      expect it.obstacle == :board_is_full
    } else {
      expect not suitable.any(has_room_under_cap)
      expect it.obstacle == if suitable.is_empty() { :no_design } else { :at_caps }
    }
  }
}

fn merit(quote: Quote) -> (Int, Int, Int) {
  (quote.proposal.figures.unwired, quote.order.total(), quote.order.boards.size)
}

test "each order does what it says, and no single board could be saved or should be added" (
  seed: u32,
) {
  set_time_limit(5m)
  before = short_of_boards(seed)
  found = Quotes(before)
  expect before.planned().all(made => found.in_place.order.planned.has(made))
  expect_as_promised(before, found.in_place)
  expect_nothing_to_save(before, found.in_place, false)
  if found.repacked is some(repacked) {
    expect merit(repacked) < merit(found.in_place)
    expect repacked.proposal.moved + repacked.proposal.dropped > 0
    expect_as_promised(before, repacked)
  }

  // If no second order is offered, then moving connections wouldn't save a board of the first.
  expect_nothing_to_save(before, found.repacked else found.in_place, true)
}

test "however few ids are left, the order is the same, and it can be used just if they're enough" (
  seed: u32,
) {
  set_time_limit(5m)
  (usual, left) = (short_of_boards(seed), Int(seed % 4))
  var it = revised(usual, parts => parts.next_id = Int.max_value() - left)
  (found, expected) = (Quotes(it).in_place, Quotes(usual).in_place)
  expect bill(found) == bill(expected) and found.proposal.figures == expected.proposal.figures
  expect found.proposal.left_out == expected.proposal.left_out

  before = copy it
  it.buy(found.order) catch _ {
    expect found.order.boards.size > left and it == before
    return
  }

  expect found.order.boards.size <= left
}

test "the random cockpits often need boards, gain by moving, and leave controls out for each reason" {
  set_time_limit(2m)
  found = List.filled_by(20, seed => Quotes(short_of_boards(u32(seed))))
  expect found.count(it => it.in_place.order.boards.size >= 2) >= 5
  expect found.count(it => it.repacked is not none) >= 5
  for reason in [obstacles.Obstacle.board_is_full, :no_design, :at_caps] {
    expect found.count(it => it.in_place.proposal.left_out.any(out => out.obstacle == reason)) >= 2
  }
}
