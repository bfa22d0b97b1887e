// Looks for a cheap mix of boards to buy. It starts from Plan wiring's own plan, buys boards for
// what that leaves out, and then trades boards for as long as that gives a better mix.
import ../reports/figures { Figures }
import ../rules/boards { Board, BoardId }
import ../rules/cockpit { Cockpit }
import ../rules/connections { Connection }
import ../rules/parts { Parts }
import ../rules/prices { Design }
import ./search

// The boards to buy, each as its design's position in the price list. They get the next ids in
// turn.
pub type Basket = List<Int>

// `made` is all of the cockpit's wiring, soldered or not.
pub data Mix { basket: Basket, made: List<Connection>, figures: Figures, total: Int, moves: Bool }

// A mix that moves connections has to gain something, and more than a connector or a wire.
fn Mix.rank(self) -> (Int, Int, Int, Bool, (Int, Int, Int, Int)) {
  (@figures.unwired, @total, @basket.size, @moves, @figures.cost())
}

// Boards to take off an order, and a design to put on, `count` times or until it's at its cap.
data Trade { removed: List<Int> = [], added: Int? = none, count: Int = 1 }

// How many boards to try at once, to make room on the others for a control that was left out.
// Those that aren't needed come off again.
const plenty = 16

// A thorough trial plans just as Plan wiring would, and a quick one gives up sooner.
type Effort = quick | thorough

// Whether a trial leaves every connection in place, or may move those that aren't soldered.
type Way = in_place | repacking

data Trial { basket: Basket, effort: Effort, way: Way }

data Shop { cockpit: Cockpit, designs: List<Design> }

// The best mix only ever gets better, so a trial that didn't beat it once needn't be made again.
data Hunt { shop: Shop, best: Mix, tried: Set<Trial> }

// Returns a mix that moves nothing, and one that moves connections if that's better.
pub fn best_mixes(cockpit: Cockpit) -> (Mix, Mix?) {
  shop = Shop { cockpit, designs: cockpit.price_list().designs }
  first = Trial { basket: [], effort: :thorough, way: :in_place }
  var hunt = Hunt { shop, best: shop.mix_from(first), tried: Set.of([first]) }
  hunt.settle([:in_place])
  if cockpit.planned().is_empty() { return (hunt.best, none) }

  // Plan wiring offers its repack only if that beats its other plan, so both have to be tried.
  in_place = copy hunt.best
  _ = hunt.attempt(Trial { ..first, way: :repacking })
  hunt.settle([:repacking, :in_place])
  if hunt.best.moves { (in_place, hunt.best) } else { (hunt.best, none) }
}

// It ends only when Plan wiring can't do as well with a board fewer, or with a cheaper one.
fn Hunt.settle(edit self, ways: [Way]) {
  loop {
    savings = @shop.savings(@best)
    if @make_trades(savings + @shop.upgrades(@best), :quick, ways) { continue }
    if not @make_trades(savings + [Trade {}], :thorough, ways) { return }
  }
}

// Makes each trade for as long as it helps, and returns whether any did.
fn Hunt.make_trades(edit self, trades: [Trade], effort: Effort, ways: [Way]) -> Bool {
  var has_helped = false
  for trade in trades {
    for way in ways {
      while @shop.traded(@best.basket, trade) is some(basket)
          and @attempt(Trial { basket, effort, way }) {
        has_helped = true
      }
    }
  }

  has_helped
}

// Returns whether it gave a better mix.
fn Hunt.attempt(edit self, trial: Trial) -> Bool {
  if not @tried.add(trial) { return false }
  mix = @shop.mix_from(trial)
  is_better = mix.rank() < @best.rank()
  if is_better { @best = mix }
  is_better
}

fn Shop.positions(self) -> List<Int> { List.filled_by(@designs.size, at => Int(at)) }

fn Shop.price(self, basket: [Int]) -> Int { basket.sum(at => @designs[at].price) }

fn Shop.allows_another(self, basket: [Int], design: Int) -> Bool {
  @designs[design].allows(basket.count(at => at == design) + 1)
}

// It's none if the basket lacks a board to take off, or a cap is in the way.
fn Shop.traded(self, basket: Basket, trade: Trade) -> Basket? {
  var left = copy basket
  for design in trade.removed { _ = left.remove(try left.find(design)) }
  design = trade.added else return left
  if not @allows_another(left, design) { return none }
  for _ in 0..trade.count {
    if @allows_another(left, design) { left.push(design) }
  }

  left.sorted()
}

// Each way to take one board off, or to swap it for a cheaper one.
fn Shop.savings(self, mix: Mix) -> List<Trade> {
  bought = Set.of(mix.basket).keys().sorted_by(at => -@designs[at].price)
  bought.map(at => Trade { removed: [at] })
    + bought.flat_map(
      at => @positions()
        .filter(other => @designs[other].price < @designs[at].price)
        .map(other => Trade { removed: [at], added: other })
    )
}

// Ways to put one board in place of several that cost as much, or to add some to make room.
fn Shop.upgrades(self, mix: Mix) -> List<Trade> {
  bought = Set.of(mix.basket).keys()
  var trades = List<Trade>()
  for added in @positions() {
    price = @designs[added].price
    if mix.figures.unwired > 0 { trades.push(Trade { added, count: plenty }) }
    for one in bought.filter(at => at != added) {
      enough = max(2, price.ceil_div(@designs[one].price))
      if enough <= mix.basket.size {
        trades.push(Trade { removed: List.filled(enough, one), added })
      }

      for other in bought.filter(at => at > one and at != added and @price([one, at]) >= price) {
        trades.push(Trade { removed: [one, other], added })
      }
    }
  }

  trades
}

fn Shop.board_id(self, position: Int) -> BoardId { @cockpit.parts.id_for_bought(position) }

// The planner never reads a board's name.
fn Shop.board(self, design: Int, position: Int) -> Board {
  @designs[design].board(@board_id(position), @designs[design].name)
}

fn Shop.mix_from(self, trial: Trial) -> Mix {
  var basket = copy trial.basket
  bought = List.filled_by(basket.size, at => @board(basket[at], at))
  parts = Parts { ..@cockpit.parts, boards: @cockpit.parts.boards + bought }
  fixed = if trial.way == :repacking { @cockpit.soldered() } else { @cockpit.connections }
  var made = fixed + match trial.effort {
    :quick => search.sketch(parts, fixed)
    :thorough => search.complete(parts, fixed)
  }

  // No control is left out while there's room for it, or while a board can be bought for it.
  var left = search.Leftovers(parts, made)
  made.extend(left.place_on(parts, parts.boards, made))
  while @best_buy(basket, left) is some(design) {
    made.extend(left.place_on(parts, [@board(design, basket.size)], []))
    basket.push(design)
  }

  @tidied(basket, made)
}

// The design that would hold the most of what's left for its price, if any would hold something.
fn Shop.best_buy(self, basket: Basket, left: search.Leftovers) -> Int? {
  bargains = @positions().filter(at => @allows_another(basket, at)).filter_map(at => {
    held = left.count_held(@cockpit.parts, @board(at, basket.size))
    if held > 0 { some((at, F64(@designs[at].price) / F64(held))) } else { none }
  })

  bargains.min_by(((_, price_each)) => price_each).map(((at, _)) => at)
}

// Leaves out the boards that got no connection, and puts the rest in the price list's order.
fn Shop.tidied(self, basket: Basket, made: [Connection]) -> Mix {
  used = Set.of(made.map(it => it.board))
  kept = List
    .filled_by(basket.size, at => (basket[at], @board_id(at)))
    .filter(((_, id)) => used.has(id))
    .sorted_by(((design, _)) => design)
  var new_ids = Map<BoardId, BoardId>()
  for at, (_, id) in kept { new_ids[id] = @board_id(at) }

  bought = kept.map(((design, _)) => design)
  by_lead = Map.of(made, it => (it.lead, it))
  Mix {
    basket: bought,
    made: made.map(it => Connection { ..it, board: new_ids.get(it.board) else it.board }),
    figures: Figures(@cockpit.parts.panels, made),
    total: @price(bought),
    moves: @cockpit.connections.any(it => by_lead.get(it.lead) != it),
  }
}
