// What a plan would do, whether or not it comes with boards to buy.
import ../planner/obstacles { Obstacle }
import ../planner/proposals { Proposal }
import ../reports/wording
import ../workshop

// Of the controls that don't fit, it names the first few for each reason, unless it `names_all`.
pub view Outcome(title: Str, proposal: Proposal, children: view(), names_all: Bool = false) {
  (now, next) = (workshop.figures, proposal.figures)

  <hgroup><h3>{title}</h3><p>{summary(proposal)}</p></hgroup>
  children()
  <dl>
    <Change name="Controls without pins" now={now.unwired} next={next.unwired}/>
    <Change name="Boards" now={now.boards} next={next.boards}/>
    <Change name="Connectors" now={now.connectors} next={next.connectors}/>
    <Change name="Signal wires" now={now.wires} next={next.wires}/>
  </dl>
  <LeftOut proposal={proposal} names_all={names_all}/>
}

fn summary(proposal: Proposal) -> Text {
  Proposal { added, moved, dropped, .. } = proposal
  if not proposal.changes_something() {
    return if proposal.figures.unwired > 0 {
      "Nothing more fits."
    } else {
      "There's nothing to add."
    }
  }

  adds = "Adds {added.with_noun("connection", "connections")}"
  if moved + dropped == 0 { return "{adds} and moves none." }
  drops = if dropped > 0 {
    " It also undoes {dropped.with_noun("connection", "connections")}."
  } else {
    ""
  }

  "{adds} and moves {moved}, so print the labels again.{drops}"
}

view Change(name: Str, now: Int, next: Int) {
  <div>
    <dt>{name}</dt>
    <dd>
      if now != next { <span class="muted">"{now} → "</span> } <strong>"{next}"</strong>
    </dd>
  </div>
}

view LeftOut(proposal: Proposal, names_all: Bool) {
  for obstacle in Obstacle.all {
    names = proposal.left_out
      .filter(it => it.obstacle == obstacle)
      .map(it => "{it.control.name} ({it.panel})")
    if names.is_empty() { continue }
    <div class="alert warning left-out">
      <strong>
        {if names_all { names.join(", ") } else { wording.first_few(names) }}
      </strong>
      <p>{obstacle.advice}</p>
    </div>
  }
}
