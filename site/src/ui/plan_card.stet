// One plan among the offers, with the buttons that act on it.
import icons { Icon }
import ../planner/proposals { Proposal }
import ./outcome { Outcome }

pub view PlanCard(title: Str, proposal: Proposal, is_best: Bool, on.use, on.find_boards) {
  <Outcome title={title} proposal={proposal}/>
  if proposal.figures.unwired > 0 {
    <button on.click={on.find_boards()}>
      <Icon name={icons.shopping_cart}/>"Find boards to buy"
    </button>
  }
  if proposal.changes_something() {
    <button
      class="use"
      class.primary={is_best}
      aria-label="Use this plan: {title}"
      on.click={on.use()}
    >
      "Use this plan"
    </button>
  }
}
