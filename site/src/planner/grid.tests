import ../rules/samples { cockpit_of, board, pin, toggles, wire }

fn best(grid: Grid, contacts: Int) -> Growth { grid.growths(contacts)[0] }

test "a grid is used only if it saves a wire" {
  expect best(Grid([]), 0) == Growth { scans: 0, inputs: 0 }
  expect best(Grid([]), 5) == Growth { scans: 0, inputs: 5 }
  expect best(Grid([]), 6) == Growth { scans: 2, inputs: 3 }
  expect best(Grid([]), 64) == Growth { scans: 8, inputs: 8 }
}

test "an empty crossing is used before any new wire" {
  it = cockpit_of([toggles(3)], [board("A", [])])
  grid = Grid([
    wire(it, "S1", :grid(pin(1, 1), pin(1, 3))),
    wire(it, "S2", :grid(pin(1, 1), pin(1, 4))),
    wire(it, "S3", :grid(pin(1, 2), pin(1, 3))),
  ])
  expect best(grid, 1).wires() == 0
  expect grid.openings([], []) == [:grid(pin(1, 2), pin(1, 4))]
  expect best(grid, 3).wires() == 1
}

test "every growth has room for its contacts" (contacts: u8) {
  for growth in Grid([]).growths(contacts) {
    scans = List.filled_by(growth.scans, index => pin(1, index + 1))
    inputs = List.filled_by(growth.inputs, index => pin(2, index + 1))
    expect Set.of(Grid([]).openings(scans, inputs)).size >= contacts
  }
}
