// Works out new plans, and lets the builders choose one.
import icons { Icon }
import worker
import widgets/dialog
import widgets/toasts
import ../planner/proposals { Proposal, Proposals }
import ../rules/cockpit { Cockpit }
import ../workshop
import ./order_dialog
import ./plan_parts { NoPlanner, Options, Outcome }

// How many of the controls that don't fit are named, for each reason.
const most_named = 4

var is_open = false

pub fn open() { @is_open = true }

// This fetches the planner with the page, so that it still plans if the network goes later.
task fetch_planner { _ = await worker.run(() => true) }

// The frame draws this once.
pub view PlanDialog() {
  if @is_open {
    <dialog.Dialog aria-label="Plan the wiring" class="plan" on.close={@is_open = false}>
      <Choices/>
    </dialog.Dialog>
  }
}

// `plans` is none if the browser couldn't load the planner.
data Search { cockpit: Cockpit, plans: Proposals? }

view Choices() {
  var latest: Search? = none
  live is_done = @latest?.cockpit == workshop.cockpit

  // The worker is stopped when the dialog closes or the cockpit changes.
  task search {
    restart on workshop.cockpit

    cockpit = copy workshop.cockpit
    plans = await worker.run(() => Proposals(cockpit))
    @latest = Search { cockpit, plans }
  }

  <h2>"Plan the wiring"</h2>
  if not @is_done {
    <p role="status" class="row"><span class="spinner"></span>"Trying pins, grids and boards…"</p>
  } else if @latest is some(done) and done.plans is some(plans) {
    <Options
      no_repack={if plans.repacked is none { some("plan") } else { none }}
      boards_held={plans.boards_held_by_solder}
    >
      <Choice
        title="Leave the rest in place"
        seen={done.cockpit}
        proposal={plans.in_place}
        is_best={plans.repacked is none}
      />
      if plans.repacked is some(repacked) {
        <Choice
          title="Repack what isn't soldered"
          seen={done.cockpit}
          proposal={repacked}
          is_best={true}
        />
      }
    </Options>
  } else {
    <NoPlanner/>
  }
  <footer><button on.click={@is_open = false}>"Close"</button></footer>
}

view Choice(title: Str, seen: Cockpit, proposal: Proposal, is_best: Bool) {
  fn apply() {
    if workshop.rewire(seen, proposal.planned) is some(problem) {
      return toasts.show(problem, kind: :error)
    }

    toasts.show("The wiring is planned.", kind: :success)
    @is_open = false
  }

  fn find_boards() {
    @is_open = false
    order_dialog.open()
  }

  <section class="card stack" aria-label={title}>
    <Outcome title={title} proposal={proposal} most_named={most_named}/>
    if proposal.figures.unwired > 0 {
      <button on.click={find_boards()}>
        <Icon name={icons.shopping_cart}/>"Find boards to buy"
      </button>
    }
    if proposal.changes_something() {
      <button
        class="use"
        class.primary={is_best}
        aria-label="Use this plan: {title}"
        on.click={apply()}
      >
        "Use this plan"
      </button>
    }
  </section>
}
