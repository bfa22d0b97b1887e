// Find boards to buy, from its button to the saved cockpit.
import json { Json }
import test_tabs { BrowserTab, css, open_tab, role, wait }
import ../catalog/example
import ../catalog/models { Model }
import ../planner/quotes { Quotes }
import ../rules/cockpit { Cockpit }
import ../rules/connections { Connection }
import ../rules/parts { Parts }
import ../rules/samples {
  board, cockpit_of, control, lamp, lamps, lead_of, pin, pins, revised, toggles, wire,
}
import ./pages {
  choose_file, find_boards, open_plans, open_with, save_from_other_tab, saved_in, set_terms,
  show_panel, totals,
}

with test_tabs

const buy_in_place = "Add the boards and use this plan: Leave the rest in place"

// The lines of each order, with a bar between their cells.
fn bills(tab: BrowserTab) -> List<Text> {
  tab.texts(css("dialog td")).chunks(4).list().map(cells => cells.join("|"))
}

fn switch_and_lamp() -> Cockpit {
  cockpit_of([[control("BAT", :toggle), lamp("FIRE", 20)]], [])
}

test "an order's boards and its plan are one step for Undo, and then there's nothing to buy" {
  tab = open_with(switch_and_lamp(), address: "/boards")
  find_boards(tab)
  expect bills(tab) == ["Wren 24|1|15|15", "Total|1||15"]
  expect tab.texts(css("dialog hgroup p")) == ["Adds 2 connections and moves none."]
  expect tab.texts(css("dialog dd")) == ["2 → 0", "0 → 1", "0 → 1", "0 → 2"]
  expect tab.is_visible("No better order was found by moving what isn't soldered.")
  tab.click(buy_in_place)
  expect tab.texts(css(".board h2")) == ["Wren 24 #1"] and saved_in(tab).connections.size == 2

  find_boards(tab)
  expect tab.is_visible("There's nothing to buy.") and bills(tab).is_empty()
  expect tab.texts(css("dialog section button")) == ["Download CSV"]
  tab.click("Close")
  tab.click("Undo")
  expect saved_in(tab) == switch_and_lamp() and tab.is_disabled("Undo")
}

test "a plan that leaves a control out leads to the order, which downloads as CSV" {
  tab = open_with(cockpit_of([lamps(25, 40)], []), address: "/labels")
  open_plans(tab)
  find_boards(tab)
  expect tab.texts(css("dialog h2")) == ["Boards to buy"]
  expect bills(tab) == ["Wren 24|1|15|15", "Firefly 64|1|30|30", "Total|2||45"]
  tab.click("Download CSV: Leave the rest in place")
  expect tab.downloads()[0].name == "My cockpit order.csv"
  expect tab.downloads()[0].body.utf8_lossy()
    == "\u{feff}Design,Count,Price,Sum\r\nWren 24,1,15,15\r\nFirefly 64,1,30,30\r\nTotal,2,,45\r\n"
}

test "a plan names four of the lamps that it leaves out, and a design named Total is bought for them" {
  set_time_limit(2m)
  tab = open_tab("/boards")
  tab.click("Add one of my boards")
  for (field, text) in [("Board", "Lamps"), ("Name", "Total"), ("Price", "7")] {
    tab.type(field, text)
  }

  for step in ["Add", role(:link, "Panels")] { tab.click(step) }
  show_panel(tab, "Radios")
  for step in ["Add controls", "Lamp"] { tab.click(step) }
  tab.type("Current in mA", "900")
  tab.type("Names", "FLOOD 1..6")
  tab.click("Add 6 controls")

  open_plans(tab)
  expect tab.texts(css(".left-out strong"))
    == ["FLOOD 1 (Radios), FLOOD 2 (Radios), FLOOD 3 (Radios), FLOOD 4 (Radios) and 2 more"]
  find_boards(tab)
  expect bills(tab) == ["Total|6|7|42", "Total|6||42"]
  tab.click("Download CSV: Leave the rest in place")
  expect tab.downloads()[0].text().lines()[1..] == ["Total,6,7,42", "Total,6,,42"]
  tab.click(buy_in_place)
  expect tab.is_visible("Added 6 boards, and planned the wiring.")
  expect saved_in(tab).parts.board_names()[4..] == List.filled_by(6, at => "Total #{at + 1}")
}

// BAT is on the only connector that the knob could use.
fn knob_without_room() -> Cockpit {
  var it = cockpit_of(
    [[control("BAT", :toggle)], [control("CRS", :encoder)]],
    [Model.wren.board("Wren 24 #1")],
  )
  it.rewire([wire(it, "BAT", :direct(pin(2, 1)))]) catch _ { panic("that pin is free") }
  it
}

test "an order that moves a connection is offered if it saves buying a board" {
  tab = open_with(knob_without_room(), address: "/boards")
  find_boards(tab)
  expect bills(tab) == ["Wren 24|1|15|15", "Total|1||15"]
    and tab.is_visible("There's nothing to buy.")
  expect tab.texts(css("dialog hgroup p")) == [
    "Adds 2 connections and moves none.",
    "Adds 2 connections and moves 1, so print the labels again.",
  ]
  tab.click("Use this plan: Repack what isn't soldered")
  expect saved_in(tab).parts == knob_without_room().parts and saved_in(tab).connections.size == 3
}

test "a soldered connection stays, though that costs a board" {
  var it = knob_without_room()
  it.solder([lead_of(it, "BAT")])
  tab = open_with(it, address: "/boards")
  find_boards(tab)
  expect tab.texts(css("dialog h3")) == ["Leave the rest in place"]
  expect tab.is_visible("1 soldered connection stays fixed.")
  expect tab.is_visible("Moving soldered connections would save 1 board. They stay where they are.")
  tab.click(buy_in_place)
  after = saved_in(tab)
  expect after.parts.board_names() == ["Wren 24 #1", "Wren 24 #2"]
  expect after.connection(lead_of(it, "CRS"))?.board == after.parts.boards[1].id
  expect after.soldered() == it.soldered()
}

test "each control that an order leaves out is named, with the first reason that's true" {
  glow = control("GLOW", :dimmed_lamp)
  var it = cockpit_of(
    [[glow, lamp("FLOOD", 950)], [glow], [glow], [control("MODE", :selector)]],
    [board("A", [pins(4, [:input])])],
  )
  it.rewire(List.filled_by(4, at => wire(it, "MODE", :direct(pin(1, at + 1)), index: at)))
  it.solder(it.parts.leads())
  it = revised(it, parts => parts.panels[3].controls[0].positions = 6)

  tab = open_with(it, address: "/boards")
  set_terms(tab, "Firefly 64", "30", cap: "1")
  find_boards(tab)
  expect bills(tab) == ["Firefly 64|1|30|30", "Total|1||30"]
  expect tab.texts(css(".left-out strong")) == ["MODE (P4)", "FLOOD (P1)", "GLOW (P3)"]
  expect tab.texts(css(".left-out p")) == [
    "Part of it is wired to a board that has no room for the rest. Add a connector there.",
    "No design on the price list suits it.",
    "The designs that suit it are at their caps.",
  ]
}

test "however many controls are left out, all are named" {
  tab = open_with(cockpit_of([lamps(6, 901)], []), address: "/boards")
  find_boards(tab)
  expect tab.texts(css(".left-out strong"))
    == ["L1 (P1), L2 (P1), L3 (P1), L4 (P1), L5 (P1), L6 (P1)"]
  expect tab.is_visible("There's nothing to buy.")
}

test "a design of my own can be bought, even in another browser once its board has gone" {
  set_time_limit(2m)
  dials = [control("L", :dial), control("R", :dial)].list()
  tab = open_with(
    cockpit_of([dials, dials, dials], [board("Bench", [pins(2, [:analog])])]),
    address: "/boards",
  )
  tab.click("Add one of my boards")
  tab.type("Name", "Pots")
  tab.type("Price", "5")
  tab.click("Add")
  find_boards(tab)
  expect bills(tab) == ["Pots|2|5|10", "Total|2||10"]
  for step in ["Close", "More for Bench", "Remove board", "Cockpit", "Save file"] {
    tab.click(step)
  }

  fresh = open_tab("/", browser: "fresh")
  choose_file(fresh, tab.downloads()[0].body.utf8_lossy())
  fresh.click("Replace")
  fresh.click(role(:link, "Boards"))
  find_boards(fresh)
  expect bills(fresh) == ["Pots|3|5|15", "Total|3||15"]
}

// A file as it was before there was a price list.
data EarlierFile is Json { parts: Parts, connections: List<Connection> }

test "an earlier file of the example has the starting designs, and needs no boards" {
  set_time_limit(2m)
  it = example.trainer()
  tab = open_with(Cockpit.empty())
  choose_file(tab, json.encode(EarlierFile { parts: it.parts, connections: it.connections }))
  tab.click("Replace")
  tab.click(role(:link, "Boards"))
  for name in ["Kestrel 72", "Wren 24", "Firefly 64"] {
    expect tab.is_visible("Edit design {name}")
  }

  find_boards(tab)
  expect tab.is_visible("There's nothing to buy.") and tab.texts(css("dialog dd"))[0] == "12 → 0"
  tab.click("Use this plan: Leave the rest in place")
  tab.click(role(:link, "Cockpit"))
  expect totals(tab)[..2] == ["171 of 171", "33 of 204"]
}

type TheirChange = new_price | new_control

test "no order is offered or used for a cockpit that another tab has changed" {
  (is_searching, is_heard) = (each(true, false), each(true, false))
  var theirs = switch_and_lamp()
  match each(TheirChange.all) {
    :new_price => theirs.change_prices(:set_terms(theirs.price_list().designs[1], 16, none))
    :new_control => theirs =
      revised(theirs, parts => parts.add_control(parts.panels[0].id, control("HORN", :button)))
  }

  tab = open_with(switch_and_lamp(), address: "/boards")
  tab.click("Find boards to buy")
  if not is_searching { wait(100ms) }
  save_from_other_tab(tab, theirs, is_heard: is_heard)
  if is_heard {
    expect tab.count(css("dialog .options")) == 0
  } else {
    wait(100ms)
    tab.click(buy_in_place)
    expect saved_in(tab) == theirs
  }

  wait(100ms)
  price = theirs.price_list().designs[1].price
  expect bills(tab) == ["Wren 24|1|{price}|{price}", "Total|1||{price}"]
  tab.click(buy_in_place)
  theirs.buy(Quotes(theirs).in_place.order)
  expect saved_in(tab) == theirs
}

test "closing the dialog during the search changes nothing" {
  tab = open_with(switch_and_lamp(), address: "/boards")
  tab.click("Find boards to buy")
  expect tab.is_visible("Trying mixes of boards…")
  if each(true, false) { tab.press("escape") } else { tab.click("Close") }
  wait(1s)
  expect tab.count(css("dialog")) == 0 and saved_in(tab) == switch_and_lamp()
}
