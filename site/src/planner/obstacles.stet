// Says why a control has no pins, so that the builders know what to add.
import ../rules/boards { Board }
import ../rules/connections { Connection }
import ../rules/controls { Control, Panel }
import ../rules/parts { Parts }
import ../rules/prices { Design }
import ./jobs { Job }
import ./site { Site }

pub table Obstacle | advice: Str {
  not_planned      | "There's room for it. Plan the wiring to give it pins."
  no_such_pins     | "No board has the pins that it needs. Add a board, or change what some pins can do."
  no_current       | "No board with a free pin for it has enough current left. Add a board, or raise a limit."
  no_connector     | "The pins that it needs are in use, or on another panel's connector. Add a board or a connector."
  board_is_full    | "Part of it is wired to a board that has no room for the rest. Add a connector there."
  no_design        | "No design on the price list suits it."
  at_caps          | "The designs that suit it are at their caps."
}

pub data Unwired { panel: Text, control: Control, obstacle: Obstacle }

// Each control is tried by itself, as if it were the only one waiting.
pub fn find(parts: Parts, panels: [Panel], made: [Connection]) -> List<Unwired> {
  as_wired = parts.boards.map(board => Site(parts, board, made))
  unlimited = parts.boards.map(board => Board { ..board, limit: boards.highest_limit })
  with_current = unlimited.map(board => Site(parts, board, made))
  empty = unlimited.map(board => Site(parts, board, []))
  panels.flat_map(panel => jobs.left_on(panel, made).map(job => {
    obstacle: Obstacle = if fits(job, as_wired) {
      :not_planned
    } else if job.begun is not none {
      :board_is_full
    } else if fits(job, with_current) {
      :no_current
    } else if fits(job, empty) {
      :no_connector
    } else {
      :no_such_pins
    }

    Unwired { panel: panel.name, control: job.control, obstacle }
  }))
}

// The same for an order's wiring, which leaves nothing out that has room or could be bought for.
pub fn after_buying(parts: Parts, designs: [Design], made: [Connection]) -> List<Unwired> {
  empty = designs.map(design => Site(parts, design.board(parts.id_for_bought(0), design.name), []))
  parts.panels.flat_map(panel => jobs.left_on(panel, made).map(job => {
    obstacle: Obstacle = if job.begun is not none {
      :board_is_full
    } else if fits(job, empty) {
      :at_caps
    } else {
      :no_design
    }

    Unwired { panel: panel.name, control: job.control, obstacle }
  }))
}

fn fits(job: Job, sites: [Site]) -> Bool {
  alone = [job]
  sites.any(each => each.offer(job.leads[0].panel, alone) is not none)
}
