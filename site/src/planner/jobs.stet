// What's left to wire.
import ../rules/boards { Ability, BoardId }
import ../rules/connections { Connection }
import ../rules/controls { Control, Lead, Panel }

// A control's unwired leads, which are all placed together or not at all. If some of its leads are
// wired already, `board` is where the rest have to go.
pub data Job { control: Control, leads: List<Lead>, board: BoardId? }

pub fn left_on(panel: Panel, made: [Connection]) -> List<Job> {
  wired = Map.of(made.filter(it => it.lead.panel == panel.id), it => (it.lead, it.board))
  var found = List<Job>()
  for control in panel.controls {
    leads = panel.leads(control)
    missing = leads.filter(lead => not wired.has(lead))
    if missing.is_empty() { continue }
    found.push(Job {
      control,
      leads: missing,
      board: leads.filter_map(lead => wired.get(lead)).first(),
    })
  }

  found
}

// The leads that may go in a grid.
pub fn Job.contacts(self) -> List<Lead> { @leads.filter(lead => @control.is_plain(lead.index)) }

// The other leads, each with what its pin has to do.
pub fn Job.direct_needs(self) -> List<(Lead, Ability)> {
  @leads
    .filter(lead => not @control.is_plain(lead.index))
    .map(lead => (lead, @control.need(lead.index)))
}

// Jobs with the least choice of pins come first, and plain switches, which fit almost anywhere,
// last.
pub fn Job.urgency(self) -> Int {
  if @board is not none { return 0 }
  match @control.need(0) {
    :analog | :encoder => 1
    :dimmer => 2
    :lamp => 3
    :input | :scan => if @control.avoids_grid { 4 } else { 5 }
  }
}
