import ../planner/proposals { Proposals }
import ../reports/figures { Figures }

test "the example has one panel to plan, which fits" {
  example = trainer()
  expect Figures(example.parts.panels, example.connections).unwired == 12
  expect Proposals(example).in_place.figures.unwired == 0
}

// It fits on three only if two panels send their lamps to the lamp board, to leave a connector
// free.
test "the example would fit on three boards, but for the panel that's soldered to a fourth" {
  found = Proposals(trainer())
  expect found.in_place.figures.boards == 4 and found.boards_held_by_solder == 1
}
