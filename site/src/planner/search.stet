// Looks for a good way to wire whatever isn't wired yet. It only proposes: a Cockpit checks each
// connection before it's made. The search is quick rather than exhaustive, and gives the same
// answer each time.
import random
import ../reports/figures { Figures }
import ../rules/boards { Board }
import ../rules/connections { Connection }
import ../rules/controls { PanelId }
import ../rules/parts { Parts }
import ./jobs { Job }
import ./site { Offer, Site }

// How many orders to try the panels in while some control is left out. Giving up on the first
// search leaves a control with no pins, but on a later one it only costs a board.
const tries_to_fit = 24
const tries_to_save_a_board = 4
const tries_to_sketch = 4

// How many boards to try as the first, for a panel that has to be spread over several.
const first_choices = 3

data PanelJobs { panel: PanelId, jobs: List<Job> }
data Outcome { added: List<Connection>, figures: Figures }

// Returns connections to add to `fixed`, none of which moves.
pub fn complete(parts: Parts, fixed: [Connection]) -> List<Connection> {
  work = work_left(parts, fixed)
  var sites = parts.boards.map(board => Site(parts, board, fixed))
  var best = best_of(tries_to_fit, parts, fixed, work, sites)

  // Do without each board that has nothing fixed on it, if possible, starting with the smallest.
  // Once one board has turned out to be needed, so are all that are just like it.
  var needed = List<Board>()
  for spare in sites.filter(it => it.made.is_empty()).sorted_by(it => it.board.pins().size) {
    if needed.any(board => board.is_like(spare.board)) { continue }
    fewer = sites.filter(it => it.board.id != spare.board.id)
    outcome = best_of(tries_to_save_a_board, parts, fixed, work, fewer)
    if outcome.figures.unwired <= best.figures.unwired {
      sites = fewer
    } else {
      needed.push(spare.board)
    }

    if outcome.figures.cost() < best.figures.cost() { best = outcome }
  }

  if best.figures.unwired == 0 { return best.added }

  // The best try may have done without a board that has room for what it left out.
  so_far = fixed + best.added
  (rest, _) =
    wire_in_order(work_left(parts, so_far), parts.boards.map(board => Site(parts, board, so_far)))
  best.added + rest
}

// Like `complete`, but it gives up sooner, and doesn't try to do without a board.
pub fn sketch(parts: Parts, fixed: [Connection]) -> List<Connection> {
  sites = parts.boards.map(board => Site(parts, board, fixed))
  best_of(tries_to_sketch, parts, fixed, work_left(parts, fixed), sites).added
}

// The controls that a plan has left out.
pub type Leftovers { work: List<PanelJobs> }

pub fn Leftovers.new(parts: Parts, made: [Connection]) -> Leftovers {
  Leftovers { work: work_left(parts, made) }
}

// How many of them this board would take, if it were empty.
pub fn Leftovers.count_held(self, parts: Parts, board: Board) -> Int {
  (_, missed) = wire_in_order(@work, [Site(parts, board, [])])
  @work.sum(each => each.jobs.size) - missed.size
}

// Wires them to these boards until no more will go, and returns the new connections.
pub fn Leftovers.place_on(
  edit self,
  parts: Parts,
  boards: [Board],
  made: [Connection],
) -> List<Connection> {
  var added = List<Connection>()
  while not @work.is_empty() {
    so_far = made + copy added
    (more, missed) = wire_in_order(@work, boards.map(board => Site(parts, board, so_far)))
    if more.is_empty() { break }
    added.extend(more)
    waiting = Set.of(missed.map(job => job.control.id))
    for edit each in @work { each.jobs.retain(job => waiting.has(job.control.id)) }
    @work.retain(each => not each.jobs.is_empty())
  }

  added
}

fn work_left(parts: Parts, fixed: [Connection]) -> List<PanelJobs> {
  parts.panels
    .map(panel => PanelJobs {
      panel: panel.id,
      jobs: jobs.left_on(panel, fixed).sorted_by(job => (job.urgency(), -job.control.draw())),
    })
    .filter(it => not it.jobs.is_empty())
    .sorted_by(it => -it.jobs.sum(job => job.leads.size))
}

fn best_of(
  tries: Int,
  parts: Parts,
  fixed: [Connection],
  work: [PanelJobs],
  start: [Site],
) -> Outcome {
  var rng = random.new(1), order = work.list(), sites = start.list(), outcomes = List<Outcome>()
  for attempt in 0..tries {
    (added, missed) = wire_in_order(order, sites)
    outcomes.push(Outcome { added, figures: Figures(parts.panels, fixed + added) })
    if missed.is_empty() { break }

    // Next time, the pins that ran out are spared where they can be, and the panels that missed out
    // get the first pick. If that doesn't help, luck may.
    lacking = Set.of(missed.map(job => job.control.need(job.leads[0].index))).keys()
    for edit each in sites { each.note_shortage(lacking) }
    if attempt >= 2 {
      rng.shuffle(edit order)
      for edit each in order { rng.shuffle(edit each.jobs) }
    }

    order.sort_by(each => not missed.any(job => job.leads[0].panel == each.panel))
  }

  outcomes.min_by(outcome => outcome.figures.cost()) else panic("there's always one try")
}

// Returns the new connections, and the jobs that found no room.
fn wire_in_order(work: [PanelJobs], start: [Site]) -> (List<Connection>, List<Job>) {
  var sites = start.list(), added = List<Connection>(), missed = List<Job>()
  for each in work {
    spread = best_spread(each, sites)
    for (at, offer) in spread { added.extend(sites[at].accept(offer, each.panel, each.jobs)) }
    missed.extend(left_by(spread, each.jobs))
  }

  (added, missed)
}

// Offers for one panel from different sites, each with its site's position.
type Spread = List<(Int, Offer)>

// The positions, in order, of sites that would make a panel the same offer. Only the first is
// asked.
type Twins = List<Int>

fn left_by(spread: Spread, wanted: [Job]) -> List<Job> {
  wanted.filter(job => not spread.any(((_, offer)) => offer.controls.has(job.control.id)))
}

fn twins_among(sites: [Site], panel: PanelId) -> List<Twins> {
  var alone = List<Twins>(), by_likeness = Map<Text, Twins>()
  for at, site in sites {
    if site.has_panel(panel) {
      alone.push([at])
    } else {
      by_likeness.get_or_insert(site.likeness, []).push(at)
    }
  }

  alone + by_likeness.values()
}

fn best_spread(work: PanelJobs, sites: [Site]) -> Spread {
  var rivals = twins_among(sites, work.panel)
  offers = offers_from(edit rivals, work.panel, work.jobs, sites)
  var firsts = List<(Int, Int)>()
  for group, twins in rivals {
    for at in twins[..min(first_choices, twins.size)] { firsts.push((group, at)) }
  }

  firsts.sort_by(((group, at)) => rank(offers[group], at))
  firsts.truncate(first_choices)

  // Starting from the twin that's next door would only give the same spread again.
  spreads = firsts
    .filter(((group, at)) => not firsts.has((group, at - 1)))
    .map(((group, at)) => spread_from((at, copy offers[group]), work, sites, rivals))
  spreads.min_by(
    spread => (
      -spread.sum(((_, offer)) => offer.controls.size),
      spread.sum(((_, offer)) => offer.demand),
      spread.sum(((_, offer)) => offer.connectors.size),
      spread.size,
      spread.sum(((_, offer)) => offer.wires),
    )
  ) else []
}

// Follows one offer with the best for what it leaves, until no other site can take anything.
fn spread_from(first: (Int, Offer), work: PanelJobs, sites: [Site], all: [Twins]) -> Spread {
  var spread: Spread = [first]
  var rivals = all.list(), left = copy work.jobs
  loop {
    (latest, taken) = spread[spread.size - 1]
    left.retain(job => not taken.controls.has(job.control.id))
    if left.is_empty() { return spread }
    for edit twins in rivals { twins.retain(at => at != latest) }
    offers = offers_from(edit rivals, work.panel, left, sites)
    best = List
        .filled_by(offers.size, group => group)
        .min_by(group => rank(offers[group], rivals[group][0]))
      else return spread
    spread.push((rivals[best][0], offers[best]))
  }
}

// Returns an offer for each of `rivals`, after dropping those that can't take any of these jobs.
fn offers_from(
  edit rivals: List<Twins>,
  panel: PanelId,
  wanted: [Job],
  sites: [Site],
) -> List<Offer> {
  var offers = List<Offer>()
  rivals.retain(twins => {
    offer = sites[twins.first() else return false].offer(panel, wanted) else return false
    offers.push(offer)
    true
  })

  offers
}

// Lower is better, and a tie goes to the earlier site.
fn rank(offer: Offer, at: Int) -> (Int, Int, Int, Int, Int, Int) {
  (-offer.controls.size, offer.demand, offer.connectors.size, offer.wires, offer.worth, at)
}
