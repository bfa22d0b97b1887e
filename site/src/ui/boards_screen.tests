import test_tabs { css, open_tab, role }
import ../catalog/example
import ../rules/samples { lead_of }
import ./pages { open_with, saved_in, small_cockpit }

with test_tabs

test "a board shows its load, its pins and the panel on each connector" {
  tab = open_with(small_cockpit(), address: "/boards")
  expect tab.is_visible("6 of 10 pins in use") and tab.is_visible("40 of 100 mA")
  expect tab.texts(css(".pin.used")) == ["1", "2", "3", "4", "6", "2"]
  expect tab.attribute(css(".gauge span"), "style")?.contains("40%") == true
  expect tab.texts(css(".owner")) == ["P1", "P2"]
  expect tab.texts(css(".abilities")) == ["Input, Scan, Lamp", "Analog"]
}

test "a board is described pin by pin" {
  tab = open_with(small_cockpit(), address: "/boards")
  tab.click("Add board")
  tab.click("Blank")
  tab.type("Pins on connector 1", "3")
  tab.click("What the pins of connector 1 can do")
  tab.click("Scan on all of J1")
  tab.click("Dimmer on J1.2")
  tab.click("Add connector")
  tab.type("Name of connector 2", "j1")
  tab.click("Add")
  expect tab.texts(role(:alert)) == ["The name “j1” is taken, and two labels would read alike."]
  tab.click("Remove connector 2")
  tab.click("Add")
  added = saved_in(tab).parts.boards[1]
  expect (added.name, added.limit) == ("Board 1", 100)
  expect added.connectors.map(it => it.pins) == [[[:input], [:input, :dimmer], [:input]]]
  expect tab.is_visible("Input, Dimmer (1 pin)") and tab.is_visible("Not in use")
}

test "each board that's added like another comes last, with its connectors and no wires" {
  set_time_limit(2m)
  tab = open_tab("/boards")
  for _ in 0..2 {
    for step in ["More for Left", "Add another like it", "Add"] { tab.click(step) }
  }

  expect tab.texts(css(".board h2")) == ["Bench", "Left", "Right", "Lamps", "Board 1", "Board 2"]
  expect tab.texts(css(".board hgroup p"))[4..] == ["Not in use", "Not in use"]
  expect tab.texts(css(".reading"))[4..] == ["0 of 160 mA", "0 of 160 mA"]
  (before, after) = (example.trainer(), saved_in(tab))
  expect after.parts.boards[4..].all(it => it.connectors == before.parts.boards[1].connectors)
  expect after.connections == before.connections
}

test "a lower limit takes a planned lamp off the board" {
  tab = open_with(small_cockpit(), address: "/boards")
  tab.click("Edit A")
  tab.type("Lamp limit in mA", "39")
  tab.click("Save")
  expect tab.is_visible("0 of 39 mA")
  expect tab.is_visible("1 planned connection no longer fits. Plan the wiring again.")
}

test "a pin that's soldered can't be taken away, even by replacing its connector" {
  var it = small_cockpit()
  it.solder([lead_of(it, "FUEL")])
  refusal = "FUEL is soldered to A J2.2, and this would undo that. Mark it as not soldered first."
  tab = open_with(it, address: "/boards")
  tab.click("Edit A")
  tab.type("Pins on connector 2", "1")
  tab.click("Save")
  expect tab.texts(role(:alert)) == [refusal]
  tab.click("Remove connector 2")
  tab.click("Add connector")
  tab.click("What the pins of connector 2 can do")
  tab.click("Analog on all of J2")
  tab.click("Save")
  tab.click("Cancel")
  tab.click("More for A")
  tab.click("Remove board")
  expect tab.is_visible(refusal) and saved_in(tab) == it
}

test "a soldered connector can be renamed, but can't trade names with another" {
  var it = small_cockpit()
  it.solder([lead_of(it, "FUEL")])
  tab = open_with(it, address: "/boards")
  tab.click("Edit A")
  tab.type("Name of connector 1", "J2")
  tab.type("Name of connector 2", "J1")
  tab.click("Save")
  expect tab.texts(role(:alert)) == [
    "FUEL is soldered to A J2.2, so the name “J1” can't pass from one part to another. Mark it as not soldered first.",
  ]
  tab.type("Name of connector 1", "J1")
  tab.type("Name of connector 2", "Levers")
  tab.click("Save")
  expect tab.texts(css(".silk strong")) == ["J1", "Levers"]
  expect saved_in(tab).soldered() == it.soldered()
}

test "a connector with too many pins holds up the form, until the number is mended" {
  tab = open_with(small_cockpit(), address: "/boards")
  tab.click("Edit A")
  tab.type("Pins on connector 1", "70")
  tab.click("Save")
  expect saved_in(tab) == small_cockpit()
  tab.type("Pins on connector 1", "64")
  tab.click("Save")
  expect tab.is_visible("6 of 66 pins in use")
}

test "a form that was left open doesn't put back a limit that another tab has lowered" {
  first = open_with(small_cockpit(), address: "/boards")
  second = open_tab("/boards")
  first.click("Edit A")
  second.click("Edit A")
  second.type("Lamp limit in mA", "50")
  second.click("Save")
  first.type("Name", "Left")
  first.click("Save")
  expect first.is_visible("40 of 50 mA")
  expect first.texts(role(:alert))
    == ["“A” was changed in another tab. Cancel, and edit it again, to keep that change."]

  first.click("Cancel")
  first.click("Edit A")
  first.type("Name", "Left")
  first.click("Save")
  expect saved_in(first).parts.boards.map(it => (it.name, it.limit)) == [("Left", 50)]
}
