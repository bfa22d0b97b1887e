// The orders that the builders get to choose between.
import ../reports/figures { Figures }
import ../rules/cockpit { Cockpit }
import ../rules/orders { Item, Order }
import ../rules/parts { Parts }
import ./obstacles
import ./proposals { Proposal }
import ./search
import ./shopping { Mix }

// An order, with what its plan would do.
pub data Quote { order: Order, proposal: Proposal }

pub data Quotes {
  // Leaves every connection in place.
  in_place: Quote,
  // Moves connections that aren't soldered. It's none unless that gives a better order.
  repacked: Quote?,
  // As for a plan, once the better order's boards are there.
  boards_held_by_solder: Int,
}

pub fn Quotes.new(cockpit: Cockpit) -> Quotes {
  (staying, moving) = shopping.best_mixes(cockpit)
  in_place = Quote(cockpit, staying)
  repacked = moving.map(mix => Quote(cockpit, mix))
  Quotes {
    in_place,
    repacked,
    boards_held_by_solder: (repacked else in_place).boards_held_by_solder(cockpit),
  }
}

fn Quote.new(cockpit: Cockpit, mix: Mix) -> Quote {
  designs = cockpit.price_list().designs
  items = List.filled_by(designs.size, at => Item {
    design: designs[at],
    count: mix.basket.count(bought => bought == at),
  })

  planned = mix.made.filter(it => not it.is_soldered)
  Quote {
    order: Order(cockpit.parts, items, planned) catch _ {
      panic("a mix keeps within the caps, and has no idle board")
    },
    proposal: Proposal {
      ..Proposal(cockpit, planned),
      left_out: obstacles.after_buying(cockpit.parts, designs, mix.made),
    },
  }
}

// An order isn't chosen to use few boards, so what a repack would save isn't the solder's doing.
fn Quote.boards_held_by_solder(self, cockpit: Cockpit) -> Int {
  soldered = cockpit.soldered()
  if soldered.is_empty() { return 0 }
  parts = Parts { ..cockpit.parts, boards: cockpit.parts.boards + @order.boards }
  repacked = Figures(parts.panels, soldered + search.complete(parts, soldered))
  proposals.boards_saved_without_solder(
    parts,
    if repacked.cost() < @proposal.figures.cost() { repacked } else { @proposal.figures },
  )
}
