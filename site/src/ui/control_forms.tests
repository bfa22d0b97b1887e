import test_tabs { css, open_tab, role, wait }
import ../rules/samples { lead_of, pin, wire }
import ./pages { open_with, plan, saved_in, show_panel, small_cockpit }

with test_tabs

test "a new panel is filled from a list of names" {
  tab = open_with(small_cockpit(), address: "/panels")
  tab.click("Add panel")
  tab.type("Name", "p2")
  tab.click("Add")
  expect tab.texts(role(:alert)) == ["The name “p2” is taken, and two labels would read alike."]
  tab.type("Name", " Warnings ")
  tab.click("Add")
  expect tab.texts(css("h1")) == ["Warnings"]

  tab.click("Add controls")
  tab.click("Lamp")
  tab.type("Current in mA", "35")
  tab.type("Names", "DOOR\nOIL 1..2")
  tab.click("Add 3 controls")
  expect tab.texts(css(".engraving")) == ["DOOR", "OIL 1", "OIL 2"]
  expect saved_in(tab).parts.panels[2].controls.map(it => it.draw()) == [35, 35, 35]
}

test "a form with a mistake stays open, and adds nothing" {
  tab = open_with(small_cockpit(), address: "/panels")
  tab.click("Add controls")
  tab.click("Add")
  expect tab.texts(role(:alert)) == ["Type at least one name."]
  tab.type("Names", "NEW\nS1")
  tab.click("Add 2 controls")
  expect tab.texts(role(:alert)) == ["The name “S1” is taken, and two labels would read alike."]
  tab.click("Rotary selector")
  tab.type("Positions", "")
  tab.click("Add 2 controls")
  expect tab.texts(role(:alert)) == ["Say how many positions it has."]
  tab.click("Cancel")
  expect saved_in(tab) == small_cockpit() and tab.is_disabled("Undo")
}

test "a planned control that changes kind loses its pins, and the page says so" {
  tab = open_with(small_cockpit(), address: "/panels")
  tab.click("S1: Planned")
  tab.click("Edit")
  tab.click("Dial or lever")
  tab.click("Save")
  expect tab.is_visible("S1: Needs pins")
  expect tab.is_visible("1 planned connection no longer fits. Plan the wiring again.")
}

test "a switch that's kept out of the grid is planned on a pin of its own, and the others stay" {
  set_time_limit(2m)
  tab = open_tab("/panels")
  show_panel(tab, "Breakers")
  for step in ["CB 01: Planned", "Edit", "Keep out of the switch grid", "Save"] { tab.click(step) }
  expect tab.is_visible("1 planned connection no longer fits. Plan the wiring again.")
  plan(tab)
  tab.click(role(:link, "Connections"))
  tab.type("Search", "CB 0")
  wait(1s)
  expect tab.texts(css("tbody tr:has(.badge)"))[..2] == [
    "CB 01 Breakers Push button Left J1.15 J1 GND Planned",
    "CB 02 Breakers Push button Left J1.8 Row J1.1 Planned",
  ]
}

test "a soldered lamp can be renamed and rated again, but not past the limit" {
  tab = open_with(small_cockpit(), address: "/panels")
  tab.click("Mark all soldered")
  tab.click("FIRE: Soldered")
  tab.click("Edit")
  tab.type("Name", "SMOKE")
  tab.type("Current in mA", "101")
  tab.click("Save")
  expect tab.texts(role(:alert))
    == ["The lamps that are soldered to this board would draw more than its limit."]
  tab.type("Current in mA", "100")
  tab.click("Save")
  expect tab.is_visible("SMOKE: Soldered") and tab.texts(css(".leads .pin-name")) == ["A J1.6"]
}

test "a soldered toggle can't be edited into a lamp" {
  var it = small_cockpit()
  it.rewire([wire(it, "S1", :direct(pin(1, 1)))])
  it.solder([lead_of(it, "S1")])
  tab = open_with(it, address: "/panels")
  tab.click("S1: Soldered")
  tab.click("Edit")
  tab.click("Lamp")
  tab.click("Save")
  expect tab.texts(role(:alert)) == [
    "S1 is soldered to A J1.1, so it can't become another kind of control. Mark it as not soldered first.",
  ]
  expect saved_in(tab) == it
}

test "a control or a panel can be removed only while it isn't soldered" {
  tab = open_with(small_cockpit(), address: "/panels")
  tab.click("FIRE: Planned")
  tab.click("FIRE is soldered")
  tab.click("Remove")
  tab.click("More for this panel")
  tab.click("Remove panel")
  expect tab.is_visible(
    "FIRE is soldered to A J1.6, and this would undo that. Mark it as not soldered first."
  )
  expect saved_in(tab).parts == small_cockpit().parts

  tab.click("FIRE is soldered")
  tab.click("Remove")
  expect tab.texts(css(".engraving")) == ["S1", "S2", "S3", "TRIM"]
  tab.click("More for this panel")
  tab.click("Remove panel")
  expect tab.texts(css("h1")) == ["P2"] and tab.is_visible("Removed P1. Undo brings it back.")
}

test "names that differ only in their spaces count as the same" {
  tab = open_with(small_cockpit(), address: "/panels")
  tab.click("Add controls")
  tab.type("Names", "GEAR HORN\nGEAR{each("  ", "\u{a0}", " \t")}HORN")
  tab.click("Add 2 controls")
  expect tab.texts(role(:alert))
    == ["The name “GEAR HORN” is taken, and two labels would read alike."]
}
