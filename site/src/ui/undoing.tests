// Undo and Redo, which ask before they lose a solder mark.
import random
import test_tabs { BrowserTab, css, open_tab }
import ../rules/cockpit { Cockpit }
import ../rules/samples { lead_of }
import ./pages { open_planned, open_with, save_from_other_tab, saved_in, shows_all, small_cockpit }

with test_tabs

const yes = "Take the marks off"
const overtaken = "The cockpit was changed in another tab, so nothing was changed here."

fn question(tab: BrowserTab) -> List<Text> { tab.texts(css("dialog :is(h2, p)")) }

test "Undo asks before it takes marks off, and a yes takes that one step" {
  tab = open_planned()
  planned = saved_in(tab)
  tab.click("Mark all soldered")
  tab.click("Undo")
  expect question(tab) == [
    "Undo, and lose 2 solder marks?",
    "2 connections would stop being marked as soldered: BAT (P1) at Left J3.1, FIRE (P1) at Left J3.2.",
  ]
  tab.click("Cancel")
  expect shows_all(tab, "Soldered") and tab.is_disabled("Redo")

  tab.click("Undo")
  tab.click(yes)
  expect shows_all(tab, "Planned") and saved_in(tab) == planned
  tab.click("Undo")
  expect question(tab).is_empty() and shows_all(tab, "Needs pins")
}

test "more presses of the keys do nothing while it asks, and Enter or Escape declines" {
  tab = open_planned()
  tab.click("Mark all soldered")
  for key in ["control+z", "control+z", "control+shift+z", "control+z"] { tab.press(key) }
  expect tab.count(css("dialog")) == 1
  tab.press(each("enter", "escape"))
  expect tab.count(css("dialog")) == 0 and shows_all(tab, "Soldered")
  expect tab.is_enabled("Undo") and tab.is_disabled("Redo")
}

test "an Undo that puts marks back asks nothing, and the Redo that takes them off asks" {
  tab = open_planned()
  tab.click("Mark all soldered")
  tab.click("More for this panel")
  tab.click("Mark all not soldered")
  tab.click("Undo")
  expect question(tab).is_empty() and shows_all(tab, "Soldered")
  tab.click("Redo")
  expect question(tab)[0] == "Redo, and lose 2 solder marks?" and shows_all(tab, "Soldered")
}

test "a yes changes nothing if another tab has changed the cockpit meanwhile" {
  first = open_planned()
  first.click("BAT: Planned")
  first.click("BAT is soldered")
  first.click("Undo")
  expect question(first)[0] == "Undo, and lose 1 solder mark?"

  second = open_tab("/panels")
  second.click("FIRE: Planned")
  second.click("FIRE is soldered")
  first.click(yes)
  expect first.is_visible(overtaken)
  expect shows_all(first, "Soldered") and shows_all(second, "Soldered")
}

test "a yes changes nothing even if the other tab has undone its change" {
  first = open_planned()
  first.click("Mark all soldered")
  first.click("Undo")
  second = open_tab("/panels")
  for step in ["FIRE: Soldered", "FIRE is soldered", "Undo"] { second.click(step) }
  first.click(yes)
  expect first.is_visible(overtaken) and shows_all(first, "Soldered")
}

type Step = undo(is_agreed: Bool) | redo(is_agreed: Bool) | mark_one | mark_all | unmark_all

const kinds_of_step: List<Step> = [
  :undo(true), :undo(true), :undo(false), :redo(true), :redo(true), :redo(false), :mark_one,
  :mark_all, :unmark_all,
]

test "whatever came before, a step asks just if it loses marks, and says how many" {
  set_time_limit(2m)
  var rng = random.new(each(1..=6))
  tab = open_with(small_cockpit(), address: "/panels")
  tab.click("S1: Planned")

  // A plain model of the history.
  var versions: List<Cockpit> = [small_cockpit()], at = 0
  for _ in 0..40 {
    step = kinds_of_step[rng.below(kinds_of_step.size)]
    if step is :undo(is_agreed) | :redo(is_agreed) {
      to = if step is :undo(_) { at - 1 } else { at + 1 }
      next = versions.get(to) else versions[at]
      lost = versions[at].soldered().count(made => not next.connections.has(made))
      tab.press(if step is :undo(_) { "control+z" } else { "control+shift+z" })
      expect tab.count(css("dialog")) == min(1, lost)
      if lost > 0 {
        expect question(tab)[1].starts_with("{lost} connection") and saved_in(tab) == versions[at]
        tab.click(if is_agreed { yes } else { "Cancel" })
      }

      if (lost == 0 or is_agreed) and 0 <= to < versions.size { at = to }
      expect saved_in(tab) == versions[at]
    } else if mark(tab, step) {
      versions = versions[..=at] + [saved_in(tab)]
      at += 1
    }

    expect tab.is_enabled("Undo") == (at > 0) and tab.is_enabled("Redo") == (at < versions.size - 1)
  }
}

// Returns false if there was nothing to do.
fn mark(tab: BrowserTab, step: Step) -> Bool {
  match step {
    :mark_all if not tab.is_visible("Mark all soldered") => return false
    :mark_all => tab.click("Mark all soldered")
    :unmark_all if saved_in(tab).soldered().is_empty() => return false
    :unmark_all => {
      tab.click("More for this panel")
      tab.click("Mark all not soldered")
    }
    else => tab.click("S1 is soldered")
  }

  true
}

type Question = of_undo | of_redo | of_replacing

test "no yes loses a mark that another tab made after the question was asked" {
  set_time_limit(2m)
  (asking, accept): (List<Text>, Text) = match each(Question.all) {
    :of_undo => (["Mark all soldered", "Undo"], yes)
    :of_redo =>
      (["Mark all soldered", "More for this panel", "Mark all not soldered", "Undo", "Redo"], yes)
    :of_replacing => (["Cockpit", "More for this cockpit", "Start an empty cockpit"], "Replace")
  }

  tab = open_with(small_cockpit(), address: "/panels")
  for step in asking { tab.click(step) }
  var theirs = saved_in(tab)
  theirs.solder([lead_of(theirs, "FUEL")])
  save_from_other_tab(tab, theirs, is_heard: each(true, false))
  tab.click(accept)
  expect saved_in(tab) == theirs and tab.is_visible(overtaken)
}

test "an Undo that had no need to ask keeps a mark that this tab hasn't heard of" {
  tab = open_planned()
  var theirs = saved_in(tab)
  theirs.solder([lead_of(theirs, "BAT")])
  save_from_other_tab(tab, theirs, is_heard: false)
  tab.click("Undo")
  expect saved_in(tab) == theirs and tab.is_visible(overtaken)
  expect tab.is_visible("BAT: Soldered") and tab.is_disabled("Undo") and tab.is_disabled("Redo")
}
