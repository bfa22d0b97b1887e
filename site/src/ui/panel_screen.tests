import test_tabs { css }
import ../planner/obstacles { Obstacle }
import ../rules/samples { lead_of, pin, wire }
import ./pages { open_with, plan, saved_in, small_cockpit }

with test_tabs

test "a panel shows its grid and its connector as they're wired" {
  tab = open_with(small_cockpit(), address: "/panels")
  expect tab.is_visible("5 controls · 5 wires on 1 connector · 0 of 4 connections soldered")
  expect tab.texts(css(".terminal")) == ["J1.3", "J1.4", "J1.1", "J1.2"]
  expect tab.texts(css(".crossing")) == ["S1", "S2", "", "S3"]
  expect tab.texts(css(".pinout li")) == [
    "1 Grid row", "2 Grid row", "3 Grid column", "4 Grid column", "5 Free", "6 FIRE", "7 Free",
    "8 Free",
  ]
  expect tab.is_visible("To take this panel out, unplug A J1.")
}

test "picking a control lights its row and its column" {
  tab = open_with(small_cockpit(), address: "/panels")
  tab.click("S2: Planned")
  expect tab.texts(css(".leads .pin-name")) == ["A J1.1 × J1.4"]
  expect tab.texts(css(".terminal.lit")) == ["J1.4", "J1.1"]
  expect tab.texts(css("li.lit .pad")) == ["1", "4"]
  tab.click("TRIM: Needs pins")
  expect tab.is_visible(Obstacle.not_planned.advice) and tab.count(css(".lit")) == 0
}

test "one connection or a whole panel can be locked, and other panels are left alone" {
  tab = open_with(small_cockpit(), address: "/panels")
  tab.click("S2: Planned")
  tab.click("S2 is soldered")
  expect tab.is_visible("S2: Soldered") and saved_in(tab).soldered().size == 1
  tab.click("Mark all soldered")
  expect saved_in(tab).soldered().size == 4
  tab.click("More for this panel")
  tab.click("Mark all not soldered")
  expect saved_in(tab).soldered().is_empty() and not tab.is_checked("S2 is soldered")
}

test "a panel in the drawing opens that panel" {
  tab = open_with(small_cockpit())
  tab.click("Open P2")
  expect tab.texts(css("h1")) == ["P2"] and tab.count(css(".matrix")) == 0
}

test "a control counts as wired, or as soldered, only once all of its leads are" {
  var it = small_cockpit()
  it.rewire(it.planned() + [wire(it, "TRIM", :direct(pin(1, 7)))])
  tab = open_with(it, address: "/panels")
  expect tab.is_visible("TRIM: Needs pins") and tab.texts(css(".panel-list .badge")) == ["1"]
  plan(tab)
  tab.click("TRIM: Planned")
  tab.click("TRIM up is soldered")
  expect tab.is_visible("TRIM: Planned") and tab.count(css(".panel-list .badge")) == 0
  tab.click("TRIM down is soldered")
  expect tab.is_visible("TRIM: Soldered")
}

test "unlocking a lead or a panel leaves every other mark, and Redo asks before it unlocks again" {
  var it = small_cockpit()
  it.rewire(
    it.planned()
      + List.filled_by(2, index => wire(it, "TRIM", :direct(pin(1, 7 + index)), index: index))
  )
  it.solder(it.parts.leads())
  tab = open_with(it, address: "/panels")
  tab.click("TRIM: Soldered")
  tab.click("TRIM down is soldered")
  expect saved_in(tab).planned().map(made => made.lead) == [lead_of(it, "TRIM", index: 1)]
  tab.click("More for this panel")
  tab.click("Mark all not soldered")
  expect saved_in(tab).soldered().map(made => made.lead) == [lead_of(it, "FUEL")]

  warning = "5 connections would stop being marked as soldered: S1 (P1) at A J1.1 × J1.3, S2 (P1) at A J1.1 × J1.4, S3 (P1) at A J1.2 × J1.4, FIRE (P1) at A J1.6 and 1 more."
  tab.click("Undo")
  expect saved_in(tab).soldered().size == 6 and not tab.is_visible(warning)
  tab.click("Redo")
  expect tab.is_visible(warning)
}
