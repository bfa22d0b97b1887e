import ../planner/proposals { Proposals }
import ../reports/figures { Figures }
import ../rules/boards { Board }

test "the example has one panel to plan, which fits" {
  example = trainer()
  expect Figures(example.parts.panels, example.connections).unwired == 12
  expect Proposals(example).in_place.figures.unwired == 0
}

// It fits on three only if two panels send their lamps to the lamp board, to leave a connector
// free.
test "the example would fit on three boards, but for the panel that's soldered to a fourth" {
  found = Proposals(trainer())
  expect found.in_place.figures.boards == 4 and found.boards_held_by_solder == 1
}

// Has the example's panels and its three large boards, several times over.
fn multiplied(panel_copies: Int, board_copies: Int) -> Cockpit {
  model = trainer().parts
  var large = Parts {}
  for number in 0..panel_copies {
    for panel in model.panels {
      id = large.add_panel("{panel.name} {number}")
      for control in panel.controls { large.add_control(id, control) }
    }
  }

  for number in 0..board_copies {
    for board in model.boards[1..] {
      large.add_board(Board { ..board, name: "{board.name} {number}" })
    }
  }

  Cockpit(large) catch _ { panic("the copies have names of their own") }
}

test "a cockpit of nearly 700 controls is wired in full, and leaves its spare boards empty" {
  set_time_limit(2m)
  var large = multiplied(4, 5)
  large.rewire(search.complete(large.parts, []))
  totals = Figures(large.parts.panels, large.connections)
  expect (totals.controls, totals.unwired) == (684, 0) and totals.boards <= 11
}
