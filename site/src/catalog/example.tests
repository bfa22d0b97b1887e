import ../planner/proposals { Proposals }
import ../reports/figures { Figures }

test "the example has one panel to plan, which fits" {
  example = trainer()
  expect Figures(example.parts.panels, example.connections).unwired == 12
  expect Proposals(example).in_place.figures.unwired == 0
}
