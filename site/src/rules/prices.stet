// The designs of board that can be bought.
import json { Json }
import ../catalog/models { Model }
import ./boards { Board, BoardId, Connector, CurrentLimit }
import ./cockpit { Refusal }
import ./names { Name }
import ./parts { Parts }
import ./promises

pub type Price = Int where 1 <= it <= 99_999, "A price is a whole number from 1 to 99999."
pub type Cap = Int where 0 <= it <= 99, "A cap is a whole number from 0 to 99."

// `cap` is the most that one order may buy.
pub data Design {
  key name: Name,
  price: Price,
  cap: Cap? = none,
  limit: CurrentLimit,
  connectors: List<Connector>,
}
  // A file's design might not have come from a board that a cockpit could hold.
  where can_be_told_apart(connectors)

pub type PriceList { pub readonly designs: List<Design> }
  claim names.first_repeated(@designs.map(design => design.name)) is none

pub Design is Json
pub PriceList is Json

// `seen` is the design as it was when the builder began to change it.
pub type Change =
  | add(BoardId, name: Name, price: Price)
  | set_terms(seen: Design, price: Price, cap: Cap?)
  | remove(name: Name)

fn can_be_told_apart(connectors: [Connector]) -> Bool {
  names.first_repeated(connectors.map(it => it.name)) is none
    and Set.of(connectors.map(it => it.id)).size == connectors.size
}

pub fn Design.new(board: Board, name: Name, price: Price) -> Design {
  Design { name, price, limit: board.limit, connectors: board.connectors }
}

pub fn Design.board(self, id: BoardId, name: Name) -> Board {
  Board { id, name, limit: @limit, connectors: @connectors }
}

pub fn Design.allows(self, count: Int) -> Bool { count <= (@cap else count) }

pub fn PriceList.new(designs: [Design]) -> PriceList {
  claim succeeds == promises.all_read_differently(designs.map(design => design.name))
  claim if succeeds { result.designs == designs }

  if names.first_repeated(designs.map(design => design.name)) is some(name) {
    fail Refusal.design_name_taken(name)
  }

  PriceList { designs }
}

pub fn PriceList.starting() -> PriceList {
  PriceList([ready_made(:kestrel, 40), ready_made(:wren, 15), ready_made(:firefly, 30)]) catch _ {
    panic("each model has a name of its own")
  }
}

fn ready_made(model: Model, price: Price) -> Design {
  Design(model.board(model.label), model.label, price)
}

pub fn PriceList.after(self, change: Change, parts: Parts) -> PriceList {
  match change {
    :add(id, name, price) => {
      board = parts.board(id) else fail Refusal.overtaken
      PriceList(@designs + [Design(board, name, price)])
    }
    :set_terms(seen, price, cap) => {
      if not @designs.has(seen) { fail Refusal.outdated(seen.name) }
      PriceList(@designs.map(it => if it == seen { Design { ..it, price, cap } } else { it }))
    }
    :remove(name) => PriceList(@designs.filter(it => it.name != name))
  }
}
