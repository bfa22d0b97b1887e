// Works out new plans, and lets the builders choose one.
import icons { Icon }
import worker
import widgets/dialog
import widgets/toasts
import ../planner/obstacles { Obstacle }
import ../planner/proposals { Proposal, Proposals }
import ../rules/cockpit { Cockpit }
import ../workshop

// How many of the controls that don't fit are named, for each reason.
const most_named = 4

var is_open = false

pub fn open() { @is_open = true }

// This fetches the planner with the page, so that it still plans if the network goes later.
task fetch_planner { _ = await worker.run(() => true) }

// The frame draws this once.
pub view PlanDialog() {
  if @is_open {
    <dialog.Dialog aria-label="Plan the wiring" class="plan" on.close={@is_open = false}>
      <Choices/>
    </dialog.Dialog>
  }
}

// `plans` is none if the browser couldn't load the planner.
data Search { cockpit: Cockpit, plans: Proposals? }

view Choices() {
  var latest: Search? = none
  live is_done = @latest?.cockpit == workshop.cockpit

  // The worker is stopped when the dialog closes or the cockpit changes.
  task search {
    restart on workshop.cockpit

    cockpit = copy workshop.cockpit
    plans = await worker.run(() => Proposals(cockpit))
    @latest = Search { cockpit, plans }
  }

  <h2>"Plan the wiring"</h2>
  if not @is_done {
    <p role="status" class="row"><span class="spinner"></span>"Trying pins, grids and boards…"</p>
  } else if @latest is some(done) and done.plans is some(plans) {
    <p class="muted">{soldered_note(workshop.figures.soldered)}</p>
    <div class="options">
      <Choice
        title="Leave the rest in place"
        seen={done.cockpit}
        proposal={plans.in_place}
        is_best={plans.repacked is none}
      />
      if plans.repacked is some(repacked) {
        <Choice
          title="Repack what isn't soldered"
          seen={done.cockpit}
          proposal={repacked}
          is_best={true}
        />
      }
    </div>
    if plans.repacked is none {
      <p class="muted">"No better plan was found by moving what isn't soldered."</p>
    }
    if plans.boards_held_by_solder > 0 {
      <p class="alert held">
        <Icon name={icons.lock}/>
        "Moving soldered connections would save {plans.boards_held_by_solder.with_noun("board", "boards")}. They stay where they are."
      </p>
    }
  } else {
    <p class="alert danger" role="alert">
      "The planner couldn't be loaded. Check your connection, and try again."
    </p>
  }
  <footer><button on.click={@is_open = false}>"Close"</button></footer>
}

fn soldered_note(count: Int) -> Text {
  if count == 0 { return "Nothing is soldered yet." }
  "{count.with_noun("soldered connection stays", "soldered connections stay")} fixed."
}

view Choice(title: Str, seen: Cockpit, proposal: Proposal, is_best: Bool) {
  fn apply() {
    if workshop.rewire(seen, proposal.planned) is some(problem) {
      return toasts.show(problem, kind: :error)
    }

    toasts.show("The wiring is planned.", kind: :success)
    @is_open = false
  }

  (now, next) = (workshop.figures, proposal.figures)

  <section class="card stack" aria-label={title}>
    <hgroup><h3>{title}</h3><p>{summary(proposal)}</p></hgroup>
    <dl>
      <Change name="Controls without pins" now={now.unwired} next={next.unwired}/>
      <Change name="Boards" now={now.boards} next={next.boards}/>
      <Change name="Connectors" now={now.connectors} next={next.connectors}/>
      <Change name="Signal wires" now={now.wires} next={next.wires}/>
    </dl>
    if next.unwired > 0 { <LeftOut proposal={proposal}/> }
    if proposal.added + proposal.moved + proposal.dropped > 0 {
      <button class.primary={is_best} aria-label="Use this plan: {title}" on.click={apply()}>
        "Use this plan"
      </button>
    }
  </section>
}

fn summary(proposal: Proposal) -> Text {
  Proposal { added, moved, dropped, .. } = proposal
  if added + moved + dropped == 0 {
    return if proposal.figures.unwired > 0 {
      "Nothing more fits."
    } else {
      "There's nothing to add."
    }
  }

  adds = "Adds {added.with_noun("connection", "connections")}"
  if moved + dropped == 0 { return "{adds} and moves none." }
  drops = if dropped > 0 {
    " It also undoes {dropped.with_noun("connection", "connections")}."
  } else {
    ""
  }

  "{adds} and moves {moved}, so print the labels again.{drops}"
}

view Change(name: Str, now: Int, next: Int) {
  <div>
    <dt>{name}</dt>
    <dd>
      if now != next { <span class="muted">"{now} → "</span> } <strong>"{next}"</strong>
    </dd>
  </div>
}

view LeftOut(proposal: Proposal) {
  for obstacle in Obstacle.all {
    names = proposal.left_out
      .filter(it => it.obstacle == obstacle)
      .map(it => "{it.control.name} ({it.panel})")
    if names.is_empty() { continue }
    <div class="alert warning left-out">
      <strong>
        {names[..min(most_named, names.size)].join(", ")} if names.size > most_named {
          " and {names.size - most_named} more"
        }
      </strong>
      <p>{obstacle.advice}</p>
    </div>
  }
}
