// Boards to buy, with the wiring that they're for.
import ./boards { Board }
import ./connections { Connection }
import ./names
import ./parts { Parts }
import ./prices { Design }
import ./promises

pub data Item { design: Design, count: Size }

// `items` has each design of the price list, even if none is bought. `boards` are the new ones, and
// `planned` is to replace all that isn't soldered.
pub type Order {
  pub readonly items: List<Item>,
  pub readonly boards: List<Board>,
  pub readonly planned: List<Connection>,
}
  claim promises.are_as_ordered(@boards, @items)
  claim every item in @items {
    if item.design.cap is some(cap) { item.count <= cap }
  }
  claim every board in @boards {
    any made in @planned { made.board == board.id }
  }

pub type Flaw = over_cap | idle_board

// The new boards get the next ids of `parts`, in turn, and `planned` has to use those.
pub fn Order.new(parts: Parts, items: [Item], planned: [Connection]) -> Order {
  claim if succeeds { result.items == items and result.planned == planned }

  if not items.all(item => item.design.allows(item.count)) { fail Flaw.over_cap }
  boards = new_boards(parts, items)
  used = Set.of(planned.map(made => made.board))
  if not boards.all(board => used.has(board.id)) { fail Flaw.idle_board }
  Order { items, boards, planned }
}

fn new_boards(parts: Parts, items: [Item]) -> List<Board> {
  claim promises.are_as_ordered(result, items)

  designs = items.flat_map(item => List.filled(item.count, item.design))
  given = names.numbered(designs.map(design => design.name), parts.board_names())
  List.filled_by(designs.size, at => designs[at].board(parts.id_for_bought(at), given[at]))
}

pub fn Item.sum(self) -> Int { @count * @design.price }

pub fn Order.total(self) -> Int {
  claim result == promises.each_board(@items).sum(design => design.price)

  proof sums_add_up(@items)
  @items.sum(item => item.sum())
}

proof fn sums_add_up(items: [Item]) {
  claim promises.each_board(items).sum(design => design.price)
    == items.sum(item => item.count * item.design.price)

  if items.size > 0 { sums_add_up(items[..items.size - 1]) }
}

// The lines of the bill, in the price list's order.
pub fn Order.bought(self) -> List<Item> { @items.filter(item => item.count > 0) }
