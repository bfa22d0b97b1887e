import ../rules/samples { board, cockpit_of, pin, toggles, wire }

fn singles(count: Size) -> List<Group> { List.filled(count, Group { size: 1 }) }

fn best(grid: Grid, groups: [Group]) -> Growth { grid.growths(groups)[0] }

// Two rows and two columns, with only J1.2 × J1.4 free.
fn begun() -> Grid {
  it = cockpit_of([toggles(3)], [board("A", [])])
  Grid([
    wire(it, "S1", :grid(pin(1, 1), pin(1, 3))),
    wire(it, "S2", :grid(pin(1, 1), pin(1, 4))),
    wire(it, "S3", :grid(pin(1, 2), pin(1, 3))),
  ])
}

test "a grid is used only if it saves a wire" {
  expect best(Grid([]), []) == Growth { scans: 0, inputs: 0 }
  expect best(Grid([]), singles(5)) == Growth { scans: 0, inputs: 5 }
  expect best(Grid([]), singles(6)) == Growth { scans: 2, inputs: 3 }
  expect best(Grid([]), singles(64)) == Growth { scans: 8, inputs: 8 }
}

test "an empty crossing is used before any new wire" {
  expect best(begun(), singles(1)).wires() == 0
  expect begun().routes(singles(1), [], []) == [:grid(pin(1, 2), pin(1, 4))]
  expect best(begun(), singles(3)).wires() == 1
}

test "a selector's contacts stay on one row, though that takes more wires" {
  expect best(Grid([]), singles(8) + [Group { size: 8 }]) == Growth { scans: 2, inputs: 8 }
  expect best(begun(), [Group { size: 1, row: pin(1, 1) }]) == Growth { scans: 0, inputs: 1 }
}

type GroupSize = Int where 1 <= it <= 6

test "every growth has room for its groups, each on one row" (
  sizes: List<GroupSize>,
  is_begun: Bool,
) {
  grid = if is_begun { begun() } else { Grid([]) }
  groups = sizes.map(size => Group { size })
  for growth in grid.growths(groups) {
    scans = List.filled_by(growth.scans, index => pin(2, index + 1))
    inputs = List.filled_by(growth.inputs, index => pin(3, index + 1))
    routes = grid.routes(groups, scans, inputs)
    expect Set.of(routes).size == sizes.sum() and not routes.any(route => grid.taken.has(route))
    for at, size in sizes {
      start = sizes[..at].sum()
      expect routes[start..start + size].all(route => route.row() == routes[start].row())
    }
  }
}

type PinCount = Int where 0 <= it <= 6

test "a grid can grow just if there are pins for one of its growths" (
  sizes: List<GroupSize>,
  is_begun: Bool,
  counts: [PinCount; 3],
) {
  grid = if is_begun { begun() } else { Grid([]) }
  groups = sizes.map(size => Group { size })
  [scanning, reading, either] = counts
  var pins = Balance()
  for _ in 0..scanning { pins.add_pin([:scan]) }
  for _ in 0..reading { pins.add_pin([:input]) }
  for _ in 0..either { pins.add_pin([:scan, :input]) }
  expect grid.can_grow(groups, pins) == grid.growths(groups)
    .any(it => max(0, it.scans - scanning) + max(0, it.inputs - reading) <= either)
}
