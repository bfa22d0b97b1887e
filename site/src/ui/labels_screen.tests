import test_tabs { css }
import ../rules/random_cockpits { hand_wired }
import ../rules/samples { lead_of, pin, wire }
import ./pages { open_with, small_cockpit }

with test_tabs

test "each wire gets a label for both ends, and so do ground and the supply" {
  tab = open_with(small_cockpit(), address: "/labels")
  expect tab.is_visible("My cockpit: 18 labels")
  expect tab.is_visible("1 control still needs pins, so some labels are missing.")
  tab.click("One for each end")
  expect tab.texts(css(".label")) == [
    "A J1.1 Grid row S1, S2 P1",
    "A J1.2 Grid row S3 P1",
    "A J1.3 Grid column S1 P1",
    "A J1.4 Grid column S2, S3 P1",
    "A J1.6 FIRE P1",
    "A J1 GND Ground P1",
    "A J2.2 FUEL P2",
    "A J2 GND Ground P2",
    "A J2 5V Supply for dials P2",
  ]
}

test "a wire is left out as soldered only once everything on it is" {
  var it = small_cockpit()
  it.solder([lead_of(it, "S1"), lead_of(it, "FUEL")])
  tab = open_with(it, address: "/labels")
  tab.click("One for each end")
  tab.click("Leave out what's soldered")
  expect tab.texts(css(".label strong")) == ["A J1.1", "A J1.2", "A J1.4", "A J1.6", "A J1 GND"]
  tab.type("Panel", "P2")
  expect tab.is_visible("No wires to label") and tab.is_disabled("Print")
}

test "a row's label names a three-way switch once, and each column names its own contact" {
  var it = small_cockpit()
  it.rewire(
    List.filled_by(2, index => wire(it, "TRIM", :grid(pin(1, 1), pin(1, index + 2)), index: index))
  )
  tab = open_with(it, address: "/labels")
  tab.click("One for each end")
  expect tab.texts(css(".label")) == [
    "A J1.1 Grid row TRIM common P1",
    "A J1.2 Grid column TRIM up P1",
    "A J1.3 Grid column TRIM down P1",
  ]
}

test "ground keeps its label while anything on it is still to be soldered" {
  var it = small_cockpit()
  it.rewire([wire(it, "S1", :direct(pin(1, 1))), wire(it, "S2", :direct(pin(1, 2)))])
  it.solder([lead_of(it, "S1")])
  tab = open_with(it, address: "/labels")
  tab.click("One for each end")
  tab.click("Leave out what's soldered")
  expect tab.texts(css(".label strong")) == ["A J1.2", "A J1 GND"]
}

test "a cockpit's labels are all drawn, each on its own panel's sheet" {
  it = hand_wired(u32(each(0..8)))
  tab = open_with(it, address: "/labels")
  all = labels.of_cockpit(it)
  expected = it.parts.panels.flat_map(
    panel => all.filter(label => label.panel == panel.id).map(label => {
      [label.code(), label.purpose, label.visits, panel.name].filter(part => part != "").join(" ")
    })
  )

  expect tab.texts(css(".label")) == expected.flat_map(text => List.filled(2, text))
}
