import ../rules/boards { Ability, Board }
import ../rules/checks
import ../rules/connections { Route }
import ../rules/controls { Control, ControlId, Kind, Lead }
import ../rules/random_cockpits { hand_wired }
import ../rules/samples {
  board, cockpit_of, control, lamp, lead_of, pin, pins, revised, toggles, wire,
}
import ./obstacles

fn plain(count: Size) -> List<List<Ability>> { pins(count, [:input, :scan]) }

test "a board that isn't needed is left empty" {
  it = cockpit_of(
    [toggles(4), [control("HORN", :button)]],
    [board("Small", [plain(4)]), board("Large", [plain(4), plain(4)])],
  )
  expect Proposals(it).in_place.figures.cost() == (0, 1, 2, 5)
}

test "a soldered switch stays, though moving it would save a board" {
  var it = cockpit_of(
    [toggles(1), [control("FUEL", :dial)]],
    [board("A", [plain(2)]), board("B", [plain(2), pins(1, [:analog])])],
  )
  it.rewire([wire(it, "S1", :direct(pin(1, 2)))])
  loose = Proposals(it)
  expect (loose.in_place.figures.boards, loose.in_place.added, loose.in_place.moved) == (2, 1, 0)
  expect loose.repacked?.figures.boards == 1 and loose.repacked?.moved == 1
  expect loose.boards_held_by_solder == 0

  it.solder([lead_of(it, "S1")])
  fixed = Proposals(it)
  expect fixed.repacked is none and fixed.boards_held_by_solder == 1
  it.rewire(fixed.in_place.planned)
  expect it.connection(lead_of(it, "S1"))
    == Connection { ..wire(it, "S1", :direct(pin(1, 2))), is_soldered: true }
}

test "a large panel gives up the only connector that a small one can use" {
  it = cockpit_of(
    [toggles(4), [control("FUEL", :dial)]],
    [board("A", [pins(4, [:input, :analog]), plain(2), plain(2)])],
  )
  expect Proposals(it).in_place.figures.unwired == 0
}

test "lamps are spread over two boards when one can't light them all" {
  lamps = [
    lamp("L1", 50), lamp("L2", 40), lamp("L3", 30), lamp("L4", 30), lamp("L5", 30), lamp("L6", 20),
  ].list()
  it = cockpit_of([lamps], [board("A", [pins(8, [:lamp])]), board("B", [pins(8, [:lamp])])])
  expect Proposals(it).in_place.figures.cost() == (0, 2, 2, 6)
}

type Few = Int where 0 <= it <= 3

data RandomControl {
  kind: Kind,
  panel: Few,
  avoids_grid: Bool,
  tens_of_milliamps: Few,
  is_soldered: Bool,
}

data RandomConnector { board: Few, size: Few, is_versatile: Bool, pins: [[Ability; 2]; 6] }

fn random_boards(connectors: [RandomConnector]) -> List<Board> {
  List.filled_by(
    4,
    at => board(
      "B{at}",
      connectors
        .filter(it => it.board == at)
        .map(it => it.pins[..it.size * 2].map(abilities => if it.is_versatile {
          Ability.all.list()
        } else {
          abilities.list()
        })),
      limit: 50,
    ),
  )
}

fn random_control(number: Int, it: RandomControl) -> Control {
  Control {
    ..control("C{number}", it.kind),
    milliamps: 10 + 10 * it.tens_of_milliamps,
    avoids_grid: it.avoids_grid,
  }
}

// Tries every pin and every pair of pins.
fn has_a_place(it: Cockpit, lead: Lead) -> Bool {
  it.parts.boards.any(each => {
    routes = each.pins().flat_map(first => each.pins()
      .map(second => if first == second { Route.direct(first) } else { Route.grid(first, second) }))
    routes.any(
      route => checks.objection(it.parts, it.connections, Connection {
        lead,
        board: each.id,
        route,
      }) is none
    )
  })
}

fn expect_nothing_fits(it: Cockpit) {
  for panel in it.parts.panels {
    for each in panel.controls {
      missing = panel.leads(each).filter(lead => it.connection(lead) is none)
      expect missing.size == 0 or missing.size == each.lead_count()
      if each.lead_count() == 1 and missing is [lead] { expect not has_a_place(it, lead) }
    }
  }
}

test "a cockpit that grows is planned within the rules, in whole controls, with no room overlooked" (
  connectors: [RandomConnector; 7],
  batches: [[RandomControl; 6]; 2],
  repacks: Bool,
) {
  set_time_limit(2m)
  var it = cockpit_of([[], [], [], []], random_boards(connectors))
  for batch in batches {
    var to_solder = List<ControlId>()
    it = revised(it, parts => {
      for each in batch {
        if each.is_soldered { to_solder.push(ControlId(parts.next_id)) }
        parts.add_control(parts.panels[each.panel].id, random_control(parts.next_id, each))
      }
    })

    found = Proposals(it)
    expect found.in_place.moved == 0 and found.in_place.dropped == 0
    it.rewire((if repacks { found.repacked else found.in_place } else { found.in_place }).planned)
    expect_nothing_fits(it)
    it.solder(it.connections.map(made => made.lead).filter(lead => to_solder.has(lead.control)))
  }
}

test "any wiring by hand can be planned round, and each plan does what it says" (seed: u32) {
  set_time_limit(2m)
  before = hand_wired(seed)
  found = Proposals(before)
  for plan in [some(found.in_place), found.repacked].filter_map(it => it) {
    var after = copy before
    after.rewire(plan.planned)
    expect after.soldered() == before.soldered()
    changes = before.parts.leads().map(lead => (before.connection(lead), after.connection(lead)))
    expect plan.added == changes.count(it => it is (none, some(_)))
    expect plan.dropped == changes.count(it => it is (some(_), none))
    expect plan.moved == changes.count(it => it is (some(was), some(now)) and was != now)
    expect plan.figures == Figures(after.parts.panels, after.connections)

    // No single lead that's left out has a place, and no control is said to have one.
    for lead in after.parts.leads().filter(lead => after.connection(lead) is none) {
      expect after.parts.control(lead)?.lead_count() != 1 or not has_a_place(after, lead)
    }

    left_out = obstacles.find(after.parts, after.parts.panels, after.connections)
    expect left_out.size == plan.figures.unwired
    expect left_out.all(it => it.obstacle != :not_planned)
  }
}

test "a selector that gains positions keeps to its soldered row, or stays direct" (
  is_direct: Bool,
) {
  mode = Control { ..control("MODE", :selector), positions: 2 }
  var it = cockpit_of([toggles(8) + [mode]], [board("A", [plain(16)])])
  it.rewire(
    List.filled_by(
      2,
      index => wire(
        it,
        "MODE",
        if is_direct { :direct(pin(1, index + 2)) } else { :grid(pin(1, 1), pin(1, index + 2)) },
        index: index,
      ),
    )
  )
  it.solder(it.connections.map(made => made.lead))
  it = revised(it, parts => parts.panels[0].controls[8].positions = 5)
  it.rewire(Proposals(it).in_place.planned)
  expect it.connections.size == 13
}

test "a repack counts the connection that it takes away to make room for two" {
  var it = cockpit_of([[control("HORN", :button)], toggles(2)], [board("A", [plain(2)])])
  it.rewire([wire(it, "HORN", :direct(pin(1, 1)))])
  repacked = Proposals(it).repacked else panic("two controls are better than one")
  expect (repacked.added, repacked.moved, repacked.dropped) == (2, 0, 1)
}

test "a board that the search did without is used after all for what's left over" {
  var it = cockpit_of(
    [
      [control("GLOW", :dimmed_lamp), control("TRIM", :three_way)],
      [lamp("L1", 10), control("MODE", :selector), control("CRS", :encoder)],
      [lamp("L2", 10)],
    ],
    [
      board("Small", [pins(1, [:lamp]) + pins(1, [:input])], limit: 50),
      board("Large", [pins(4, Ability.all.list()), pins(2, [:input])], limit: 50),
    ],
  )
  it.rewire(Proposals(it).in_place.planned)
  expect it.connection(lead_of(it, "L2"))?.board == it.parts.boards[0].id
  expect_nothing_fits(it)
}
