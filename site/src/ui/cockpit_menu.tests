import test_tabs { css }
import ../rules/boards { Ability }
import ../rules/random_cockpits { hand_wired }
import ../rules/samples { board, cockpit_of, lead_of, pin, pins, revised, wire }
import ./pages { choose_file, open_with, saved_in, small_cockpit, totals }

with test_tabs

test "a cockpit that's saved to a file comes back after starting over" {
  tab = open_with(small_cockpit())
  tab.click("More for this cockpit")
  tab.click("Rename cockpit")
  tab.type("Name", "Hangar 2")
  tab.click("Save")
  before = saved_in(tab)
  tab.click("Save file")
  expect tab.downloads()[0].name == "Hangar 2.json"

  tab.click("More for this cockpit")
  tab.click("Start an empty cockpit")
  tab.click("Replace")
  expect totals(tab)[0] == "0 of 0" and tab.is_visible("List a panel")

  choose_file(tab, tab.downloads()[0].body.utf8_lossy())
  tab.click("Replace")
  expect saved_in(tab) == before
}

test "nothing is replaced by a file that breaks a rule, or after Cancel" {
  tab = open_with(small_cockpit())
  choose_file(tab, json.encode(small_cockpit()).replace(`"limit":100`, `"limit":39`))
  expect tab.is_visible(
    "That isn't a cockpit file, or its wiring breaks a rule. Nothing was changed."
  )
  tab.click("More for this cockpit")
  tab.click("Open the example")
  tab.click("Cancel")
  expect saved_in(tab) == small_cockpit()
}

test "undoing a replacement asks if the same pins stay soldered, but to another control" {
  var toggle = small_cockpit()
  toggle.rewire([wire(toggle, "S1", :direct(pin(1, 1)))])
  var button = revised(toggle, parts => parts.panels[0].controls[0].kind = :button)
  toggle.solder([lead_of(toggle, "S1")])
  button.solder([lead_of(toggle, "S1")])

  tab = open_with(toggle)
  choose_file(tab, json.encode(button))
  tab.click("Replace")
  expect saved_in(tab) == button
  tab.click("Undo")
  expect tab.is_visible("1 connection would stop being marked as soldered: S1 (P1) at A J1.1.")
  tab.click("Take the marks off")
  expect saved_in(tab) == toggle
}

test "a very large cockpit's own file can be opened" {
  set_time_limit(2m)
  connectors = List.filled(10, pins(64, Ability.all.list()))
  tab = open_with(cockpit_of([], List.filled_by(20, at => board("B{at}", connectors))))
  tab.click("Save file")
  choose_file(tab, tab.downloads()[0].body.utf8_lossy())
  expect tab.is_visible("Open “My cockpit”?")
}

test "whatever a cockpit is made of, its file can be opened if the browser could hold it" {
  storage_size = 5 * 1024 * 1024

  // Pins that can do nothing gain the most from a file's indentation.
  blank = cockpit_of([], [board("A", List.filled(20, pins(64, [])))])
  tab = open_with(each(blank, hand_wired(1), hand_wired(2)))
  tab.click("Save file")
  saved_size = json.encode(saved_in(tab)).char_count()
  expect tab.downloads()[0].body.size * storage_size / saved_size <= largest_file
}
