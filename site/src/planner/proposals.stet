// The plans that the builders get to choose between.
import ../reports/figures { Figures }
import ../rules/cockpit { Cockpit }
import ../rules/connections { Connection }
import ../rules/parts { Parts }
import ./obstacles { Unwired }
import ./search

// `planned` is to replace all that isn't soldered. The counts compare it with what's there now.
pub data Proposal {
  planned: List<Connection>,
  figures: Figures,
  added: Int,
  moved: Int,
  dropped: Int,
  left_out: List<Unwired> = [],
}

pub data Proposals {
  // Wires what's new, and moves nothing, so labels that were printed stay right.
  in_place: Proposal,
  // Moves connections that aren't soldered. It's none unless that gives a better plan.
  repacked: Proposal?,
  // How many more boards could be saved if soldered connections could move, which they never do.
  boards_held_by_solder: Int,
}

pub fn Proposals.new(cockpit: Cockpit) -> Proposals {
  // Labels that were printed stay right, and a repack is offered only if it gains something.
  claim result.in_place.planned.starts_with(cockpit.planned())
  claim if result.repacked is some(other) { other.figures.cost() < result.in_place.figures.cost() }

  (parts, soldered) = (cockpit.parts, cockpit.soldered())
  in_place = Proposal(cockpit, cockpit.planned() + search.complete(parts, cockpit.connections))
  repacked = Proposal(cockpit, search.complete(parts, soldered))
  is_better = repacked.figures.cost() < in_place.figures.cost()
  best = if is_better { repacked.figures } else { in_place.figures }
  Proposals {
    in_place: in_place.with_reasons(cockpit),
    repacked: if is_better { repacked.with_reasons(cockpit) } else { none },
    boards_held_by_solder: if soldered.is_empty() {
      0
    } else {
      boards_saved_without_solder(parts, best)
    },
  }
}

// How many fewer boards than `best` a plan would use if everything could move.
pub fn boards_saved_without_solder(parts: Parts, best: Figures) -> Int {
  ideal = Figures(parts.panels, search.complete(parts, []))
  if ideal.unwired <= best.unwired { max(0, best.boards - ideal.boards) } else { 0 }
}

pub fn Proposal.new(cockpit: Cockpit, planned: [Connection]) -> Proposal {
  before = Map.of(cockpit.planned(), connection => (connection.lead, connection))
  kept = planned.filter(connection => before.has(connection.lead))
  Proposal {
    planned,
    figures: Figures(cockpit.parts.panels, cockpit.soldered() + planned),
    added: planned.size - kept.size,
    moved: kept.count(connection => before.get(connection.lead) != connection),
    dropped: before.size - kept.size,
  }
}

pub fn Proposal.changes_something(self) -> Bool { @added + @moved + @dropped > 0 }

// This can take seconds, so it's only done for a plan that's offered.
fn Proposal.with_reasons(self, cockpit: Cockpit) -> Proposal {
  if @figures.unwired == 0 { return self }
  made = cockpit.soldered() + @planned
  Proposal { ..self, left_out: obstacles.find(cockpit.parts, cockpit.parts.panels, made) }
}
