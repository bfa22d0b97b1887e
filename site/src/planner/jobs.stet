// What's left to wire.
import ../rules/boards { Ability }
import ../rules/connections { Connection }
import ../rules/controls { Control, Lead, Panel }
import ./grid { Group }

// A control's unwired leads, which are all placed together or not at all. If some of its leads are
// wired already, `begun` is one of those, which the rest have to go along with. `place` is
// where the control is listed on its panel.
pub data Job { control: Control, place: Int, leads: List<Lead>, begun: Connection? }

pub fn left_on(panel: Panel, made: [Connection]) -> List<Job> {
  wired = Map.of(made.filter(it => it.lead.panel == panel.id), it => (it.lead, it))
  var found = List<Job>()
  for place, control in panel.controls {
    leads = panel.leads(control)
    missing = leads.filter(lead => not wired.has(lead))
    if missing.is_empty() { continue }
    found.push(Job {
      control,
      place,
      leads: missing,
      begun: leads.filter_map(lead => wired.get(lead)).first(),
    })
  }

  found
}

fn Job.may_join_grid(self, lead: Lead) -> Bool {
  is_common_grounded = @control.kind.has_common() and @begun?.route is some(:direct(_))
  @control.is_plain(lead.index) and not is_common_grounded
}

pub fn Job.contacts(self) -> List<Lead> { @leads.filter(lead => @may_join_grid(lead)) }

// It's none if the job has no contacts for a grid.
pub fn Job.group(self) -> Group? {
  size = @leads.count(lead => @may_join_grid(lead))
  if size > 0 { Group { size, row: @begun?.route.row() } } else { none }
}

// The other leads, each with what its pin has to do.
pub fn Job.direct_needs(self) -> List<(Lead, Ability)> {
  @leads.filter(lead => not @may_join_grid(lead)).map(lead => (lead, @control.need(lead.index)))
}

// Jobs with the least choice of pins come first, and plain switches, which fit almost anywhere,
// last.
pub fn Job.urgency(self) -> Int {
  if @begun is not none { return 0 }
  match @control.need(0) {
    :analog | :encoder => 1
    :dimmer => 2
    :lamp => 3
    :input | :scan => if @control.avoids_grid { 4 } else { 5 }
  }
}
