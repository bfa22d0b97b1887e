// The dialog of Plan wiring and of Find boards to buy. It searches, and lets the builders use one
// of the plans or the orders that it finds.
import icons { Icon }
import worker
import widgets/dialog
import widgets/toasts
import ../planner/proposals { Proposal, Proposals }
import ../planner/quotes { Quote, Quotes }
import ../rules/cockpit { Cockpit }
import ../workshop
import ./order_card { OrderCard }
import ./plan_card { PlanCard }

// What the dialog is opened to find.
pub table Goal | noun: Str | title: Str        | while_searching: Str {
  plan         | "plan"    | "Plan the wiring" | "Trying pins, grids and boards…"
  order        | "order"   | "Boards to buy"   | "Trying mixes of boards…"
}

type Offer = plan(Proposal) | order(Quote)

// `repacked` is none unless moving what isn't soldered does better.
data Offers { in_place: Offer, repacked: Offer?, boards_held_by_solder: Int }

fn Offers.new(goal: Goal, cockpit: Cockpit) -> Offers {
  match goal {
    :plan => {
      Proposals { in_place, repacked, boards_held_by_solder } = Proposals(cockpit)
      Offers {
        in_place: :plan(in_place),
        repacked: repacked.map(Offer.plan),
        boards_held_by_solder,
      }
    }
    :order => {
      Quotes { in_place, repacked, boards_held_by_solder } = Quotes(cockpit)
      Offers {
        in_place: :order(in_place),
        repacked: repacked.map(Offer.order),
        boards_held_by_solder,
      }
    }
  }
}

var open_for: Goal? = none

pub fn open(goal: Goal) { @open_for = goal }

fn close() { @open_for = none }

// This fetches the planner with the page, so that it still plans if the network goes later.
task fetch_planner { _ = await worker.run(() => true) }

// The frame draws this once.
pub view OffersDialog() {
  if @open_for is some(goal) {
    <dialog.Dialog key={goal} aria-label={goal.title} class="for-{goal.name}" on.close={close()}>
      <h2>{goal.title}</h2>
      <Search goal={goal}/>
      <footer><button on.click={close()}>"Close"</button></footer>
    </dialog.Dialog>
  }
}

// `offers` is none if the browser couldn't load the planner.
data Finished { cockpit: Cockpit, offers: Offers? }

view Search(goal: Goal) {
  var latest: Finished? = none
  live is_done = @latest?.cockpit == workshop.cockpit

  // The worker is stopped when the dialog closes or the cockpit changes.
  task search {
    restart on workshop.cockpit

    (wanted, cockpit) = (goal, copy workshop.cockpit)
    offers = await worker.run(() => Offers(wanted, cockpit))
    @latest = Finished { cockpit, offers }
  }

  if not @is_done {
    <p role="status" class="row"><span class="spinner"></span>{goal.while_searching}</p>
  } else if @latest is some(done) and done.offers is some(offers) {
    <Results goal={goal} seen={done.cockpit} offers={offers}/>
  } else {
    <p class="alert danger" role="alert">
      "The planner couldn't be loaded. Check your connection, and try again."
    </p>
  }
}

// `seen` is the cockpit that the offers were made for.
view Results(goal: Goal, seen: Cockpit, offers: Offers) {
  held = offers.boards_held_by_solder

  <p class="muted">{soldered_note(workshop.figures.soldered)}</p>
  <div class="options">
    <Card
      title="Leave the rest in place"
      seen={seen}
      offer={offers.in_place}
      is_best={offers.repacked is none}
    />
    if offers.repacked is some(repacked) {
      <Card title="Repack what isn't soldered" seen={seen} offer={repacked} is_best={true}/>
    }
  </div>
  if offers.repacked is none {
    <p class="muted">"No better {goal.noun} was found by moving what isn't soldered."</p>
  }
  if held > 0 {
    <p class="alert held">
      <Icon name={icons.lock}/>
      "Moving soldered connections would save {held.with_noun("board", "boards")}. They stay where they are."
    </p>
  }
}

fn soldered_note(count: Int) -> Text {
  if count == 0 { return "Nothing is soldered yet." }
  "{count.with_noun("soldered connection stays", "soldered connections stay")} fixed."
}

view Card(title: Str, seen: Cockpit, offer: Offer, is_best: Bool) {
  <section class="card stack" aria-label={title}>
    match offer {
      :plan(proposal) => <PlanCard
        title={title}
        proposal={proposal}
        is_best={is_best}
        on.use={use_offer(seen, offer)}
        on.find_boards={open(:order)}
      />
      :order(quote) => <OrderCard
        title={title}
        quote={quote}
        cockpit_name={seen.parts.name}
        is_best={is_best}
        on.use={use_offer(seen, offer)}
      />
    }
  </section>
}

fn use_offer(seen: Cockpit, offer: Offer) {
  (problem, bought) = match offer {
    :plan(proposal) => (workshop.rewire(seen, proposal.planned), 0)
    :order(quote) => (workshop.buy(seen, quote.order), quote.order.boards.size)
  }

  if problem is some(reason) { return toasts.show(reason, kind: :error) }
  done = if bought > 0 {
    "Added {bought.with_noun("board", "boards")}, and planned the wiring."
  } else {
    "The wiring is planned."
  }

  toasts.show(done, kind: :success)
  close()
}
