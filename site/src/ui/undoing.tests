// Undo and Redo, which ask before they lose a solder mark.
import test_tabs { BrowserTab, css, open_tab }
import ./pages { open_planned, saved_in, shows_all }

with test_tabs

const yes = "Take the marks off"
const overtaken = "The cockpit was changed in another tab, so nothing was changed here."

fn question(tab: BrowserTab) -> List<Text> { tab.texts(css("dialog :is(h2, p)")) }

test "Undo asks before it takes marks off, and a yes takes that one step" {
  tab = open_planned()
  planned = saved_in(tab)
  tab.click("Mark all soldered")
  tab.click("Undo")
  expect question(tab) == [
    "Undo, and lose 2 solder marks?",
    "2 connections would stop being marked as soldered: BAT (P1) at Left J3.1, FIRE (P1) at Left J3.2.",
  ]
  tab.click("Cancel")
  expect shows_all(tab, "Soldered") and tab.is_disabled("Redo")

  tab.click("Undo")
  tab.click(yes)
  expect shows_all(tab, "Planned") and saved_in(tab) == planned
  tab.click("Undo")
  expect question(tab).is_empty() and shows_all(tab, "Needs pins")
}

test "more presses of the keys do nothing while it asks, and Enter or Escape declines" {
  tab = open_planned()
  tab.click("Mark all soldered")
  for key in ["control+z", "control+z", "control+shift+z", "control+z"] { tab.press(key) }
  expect tab.count(css("dialog")) == 1
  tab.press(each("enter", "escape"))
  expect tab.count(css("dialog")) == 0 and shows_all(tab, "Soldered")
  expect tab.is_enabled("Undo") and tab.is_disabled("Redo")
}

test "an Undo that puts marks back asks nothing, and the Redo that takes them off asks" {
  tab = open_planned()
  tab.click("Mark all soldered")
  tab.click("More for this panel")
  tab.click("Mark all not soldered")
  tab.click("Undo")
  expect question(tab).is_empty() and shows_all(tab, "Soldered")
  tab.click("Redo")
  expect question(tab)[0] == "Redo, and lose 2 solder marks?" and shows_all(tab, "Soldered")
}

test "a yes changes nothing if another tab has changed the cockpit meanwhile" {
  first = open_planned()
  first.click("BAT: Planned")
  first.click("BAT is soldered")
  first.click("Undo")
  expect question(first)[0] == "Undo, and lose 1 solder mark?"

  second = open_tab("/panels")
  second.click("FIRE: Planned")
  second.click("FIRE is soldered")
  first.click(yes)
  expect first.is_visible(overtaken)
  expect shows_all(first, "Soldered") and shows_all(second, "Soldered")
}
