// The cockpit that's being worked on, and the ways to change it.
import extra/undo
import widgets/dialog
import widgets/toasts
import ./reports/figures { Figures }
import ./reports/progress { Progress }
import ./reports/wires { Wires }
import ./reports/wording
import ./rules/choices { Chosen }
import ./rules/cockpit { Cockpit, Edit, Refusal }
import ./rules/connections { Connection }
import ./rules/controls { Control, ControlId, Lead, Panel, PanelId }
import ./rules/moves { Move }
import ./rules/orders { Order }
import ./rules/parts { Parts }
import ./rules/prices
import ./rules/promises
import ./saving { save }
import ./saving/slots

var history = undo.History<Cockpit>.new(max_steps: 100)

pub live cockpit = slots.shown
pub live parts = @cockpit.parts
pub live wires = Wires(@cockpit)
pub live figures = Figures(@parts.panels, @cockpit.connections)
pub live by_lead = Map.of(@cockpit.connections, made => (made.lead, made))

pub fn progress_of(panel: Panel, control: Control) -> Progress {
  progress.of_control(
    control.lead_count(),
    panel.leads(control).filter_map(lead => @by_lead.get(lead)),
  )
}

// Each panel has a color, as an angle on the color wheel. Steps of 137° keep them all far apart.
pub fn hue(panel: PanelId) -> Int {
  (70 + 137 * (@parts.panels.find_where(it => it.id == panel) else 0)) % 360
}

// Undo would wipe out what another tab has done, such as marking a wire as soldered.
pub fn forget_history() { @history.clear() }

// Makes what was just saved one step for Undo.
fn remember(before: Cockpit) {
  if before != @cockpit { @history.record(before) }
}

// Makes an edit, and returns why it was refused, if it was. `choose` is given the newest parts, and
// never the cockpit itself, so no handler can get round the Cockpit's methods. An edit that suits
// only the cockpit that was `seen` is refused if another has been saved since, and so is one whose
// `chosen` parts are gone or have other names.
fn change(
  choose: pure fn(Parts) -> Edit fails Refusal,
  seen: read Cockpit? = none,
  chosen: [Chosen] = [],
) -> Text? {
  before = save(saved => {
    claim promises.keeps_soldered(old saved, saved)
    claim seen is none or seen == old saved or saved == old saved
    claim saved == old saved or every it in chosen { promises.is_as_chosen((old saved).parts, it) }

    if seen is some(expected) and saved != expected { fail Refusal.overtaken }
    if choices.first_lost(saved.parts, chosen) is some(lost) { fail Refusal.not_as_chosen(lost) }
    saved.apply(choose(saved.parts))
  }) catch refusal {
    return wording.explain(@parts, refusal)
  }

  remember(before)
  none
}

// The same, but it warns if the change costs a control the pins that it had, unless that's `meant`.
fn change_and_warn(
  choose: pure fn(Parts) -> Edit fails Refusal,
  chosen: [Chosen],
  meant: ControlId? = none,
) -> Text? {
  wired_before = @by_lead.keys().filter(lead => lead.control != meant)
  problem = change(choose, chosen: chosen)
  lost = wired_before.count(lead => not @by_lead.has(lead) and @parts.has_lead(lead))
  if lost > 0 {
    counted =
      lost.with_noun("planned connection no longer fits", "planned connections no longer fit")
    toasts.show("{counted}. Plan the wiring again.", kind: :warning)
  }

  problem
}

pub fn revise(make_change: pure fn(edit Parts) fails Refusal, chosen: [Chosen] = []) -> Text? {
  change_and_warn(newest => {
    var revised = copy newest
    make_change(edit revised)
    :revise(revised)
  }, chosen)
}

pub fn rewire_control(
  control: ControlId,
  wanted: [Connection],
  displaces: Bool,
  chosen: [Chosen],
) -> Text? {
  change_and_warn(_ => :rewire_control(control, wanted, displaces), chosen, meant: control)
}

pub fn move_controls(wanted: Move, to: Chosen) -> Text? {
  change(_ => :move_controls(wanted), chosen: [to])
}

pub fn remove(name: Text, take_out: pure fn(edit Parts)) {
  match revise(take_out) {
    some(problem) => toasts.show(problem, kind: :error, duration: 10s)
    none => toasts.show("Removed {name}. Undo brings it back.")
  }
}

pub fn rewire(seen: Cockpit, planned: [Connection]) -> Text? {
  change(_ => :rewire(planned), seen: seen)
}

pub fn buy(seen: Cockpit, order: Order) -> Text? { change(_ => :buy(order), seen: seen) }

pub fn change_prices(wanted: prices.Change, chosen: [Chosen] = []) -> Text? {
  change(_ => :change_prices(wanted), chosen: chosen)
}

// If it's refused, this says why and returns false, and so does `unsolder`.
pub fn solder(leads: [Lead]) -> ignorable Bool {
  problem = change(_ => :solder(leads)) else return true
  toasts.show(problem, kind: :warning)
  false
}

pub fn unsolder(leads: [Lead]) -> ignorable Bool {
  before = save(saved => {
    claim saved.parts == (old saved).parts
    claim every made in (old saved).connections {
      leads.has(made.lead) or saved.connections.has(made)
    }

    saved.unsolder(leads)
  }) catch refusal {
    report(refusal)
    return false
  }

  remember(before)
  true
}

// `seen` is the cockpit that the builder agreed to give up.
pub fn replace_with(seen: Cockpit, other: Cockpit) {
  before = save(saved => {
    // It loses no mark that was made after the question was asked.
    claim saved == old saved or promises.keeps_soldered(old saved, seen)

    if not saved.marks_lost_in(seen).is_empty() { fail Refusal.overtaken }
    saved = other
  }) catch refusal {
    return report(refusal)
  }

  remember(before)
}

pub table Direction | label: Str {
  undo              | "Undo"
  redo              | "Redo"
}

pub fn can_step(direction: Direction) -> Bool {
  if direction == :undo { @history.can_undo() } else { @history.can_redo() }
}

// Takes one step of Undo or Redo, and asks first if that would lose a solder mark.
pub action step(direction: Direction) {
  skip if running

  if not can_step(direction) { return }
  seen = copy @cockpit

  // Going there and back leaves the history as it was, in case the answer is no.
  version = move_in_history(direction, seen)
  _ = move_in_history(if direction == :undo { :redo } else { :undo }, version)

  lost = seen.marks_lost_in(version)
  if not lost.is_empty() {
    is_agreed = await dialog.confirm(
      "{direction.label}, and lose {lost.size.with_noun("solder mark", "solder marks")}?",
      detail: wording.lost_marks(seen.parts, lost),
      accept: "Take the marks off",
      is_destructive: true,
    )
    if not is_agreed { return }

    // Another tab's change clears the history, even if that tab has put everything back since.
    if not can_step(direction) { return report(:overtaken) }
  }

  restore(seen, version) catch refusal { return report(refusal) }
  _ = move_in_history(direction, seen)
}

// Returns the version that's one step from `current`.
fn move_in_history(direction: Direction, current: Cockpit) -> Cockpit {
  var version = copy current
  if direction == :undo { @history.undo(edit version) } else { @history.redo(edit version) }
  version
}

fn restore(seen: Cockpit, version: Cockpit) {
  _ = save(saved => {
    // Nothing is replaced but the cockpit that the builder was looking at.
    claim saved == old saved or (old saved == seen and saved == version)

    if saved != seen { fail Refusal.overtaken }
    saved = version
  })
}

fn report(refusal: Refusal) {
  toasts.show(wording.explain(@parts, refusal), kind: :warning)
}
