// Plan wiring, from its button to the saved cockpit.
import test_tabs { css, open_tab, role, wait }
import ../planner/obstacles { Obstacle }
import ../planner/proposals { Proposals }
import ../rules/cockpit { Cockpit }
import ../rules/samples {
  board, cockpit_of, control, lamp, lead_of, pin, pins, revised, toggles, wire,
}
import ./pages {
  find_boards, open_plans, open_with, plan, save_from_other_tab, saved_in, show_panel, totals,
}

with test_tabs

// S1 is on board A, though B has room for everything.
fn spread_out() -> Cockpit {
  plain = pins(2, [:input])
  var it = cockpit_of(
    [toggles(1), [control("FUEL", :dial)]],
    [board("A", [plain]), board("B", [plain, pins(1, [:analog])])],
  )
  it.rewire([wire(it, "S1", :direct(pin(1, 2)))]) catch _ { panic("that pin is free") }
  it
}

test "planning fills in the totals and the cables, and can be undone and redone" {
  mounted = toggles(9) + [lamp("L1", 30), lamp("L2", 15)]
  tab = open_with(
    cockpit_of(
      [mounted],
      [board("A", [pins(6, [:input, :scan]), pins(4, [:lamp])]), board("B", [])],
    )
  )
  expect tab.is_visible("11 controls need pins") and tab.is_disabled("Undo")
  plan(tab)
  expect totals(tab) == ["11 of 11", "0 of 11", "8", "9", "2", "1 of 2"]
  expect tab.is_visible("Grids save 3") and not tab.is_visible("11 controls need pins")
  expect tab.texts(css(".harness .card .note")) == ["45 / 100 mA", "0 / 100 mA"]
  expect tab.count(css(".cable")) == 2 and tab.count(css(".pin.used")) == 8

  tab.click("Undo")
  expect totals(tab) == ["0 of 11", "0 of 0", "0", "0", "0", "0 of 2"]
  tab.press("control+shift+z")
  tab.reload()
  expect totals(tab)[0] == "11 of 11"
}

test "once the example is planned, there's nothing to add or to buy" {
  set_time_limit(2m)
  tab = open_tab("/panels")
  open_plans(tab)
  expect tab.texts(css("dialog hgroup p")) == ["Adds 23 connections and moves none."]
  tab.click("Use this plan: Leave the rest in place")
  expect tab.is_visible("The wiring is planned.")
  show_panel(tab, "Radios")
  tab.click("TX: Planned")
  expect tab.texts(css(".leads .pin-name")) == ["Right J4.1"]
  tab.click(role(:link, "Labels"))
  expect tab.is_visible("Twin turboprop trainer: 292 labels")

  held = "Moving soldered connections would save 1 board. They stay where they are."
  open_plans(tab)
  expect tab.texts(css("dialog p"))[1..]
    == ["There's nothing to add.", "No better plan was found by moving what isn't soldered.", held]
  expect tab.count(css("dialog section button")) == 0
  for step in ["Close", role(:link, "Boards")] { tab.click(step) }
  find_boards(tab)
  expect tab.texts(css("dialog p"))[1..] == [
    "There's nothing to add.",
    "There's nothing to buy.",
    "No better order was found by moving what isn't soldered.",
    held,
  ]
}

test "a repack is offered when it saves a board" {
  tab = open_with(spread_out())
  open_plans(tab)
  expect tab.texts(css("dialog hgroup p")) == [
    "Adds 1 connection and moves none.",
    "Adds 1 connection and moves 1, so print the labels again.",
  ]
  expect tab.texts(css("dialog dd"))
    == ["1 → 0", "1 → 2", "1 → 2", "1 → 2", "1 → 0", "1", "1 → 2", "1 → 2"]
  expect not tab.is_visible("Find boards to buy")
  tab.click("Use this plan: Repack what isn't soldered")
  expect totals(tab)[5] == "1 of 2"
}

test "a wire that another tab solders while the plans are showing isn't moved" {
  var it = spread_out()
  tab = open_with(it)
  open_plans(tab)
  expect tab.is_visible("Repack what isn't soldered")
  it.solder([lead_of(it, "S1")])
  save_from_other_tab(tab, it)
  wait(100ms)
  expect not tab.is_visible("Repack what isn't soldered")
  expect tab.is_visible("Moving soldered connections would save 1 board. They stay where they are.")
  tab.click("Use this plan: Leave the rest in place")
  expect saved_in(tab).soldered() == it.soldered() and totals(tab)[5] == "2 of 2"
}

type TheirChange = new_mark | new_pin | new_control

test "no plan is offered or made for a cockpit that another tab has changed" {
  (is_searching, is_heard) = (each(true, false), each(true, false))
  var theirs = spread_out()
  match each(TheirChange.all) {
    :new_mark => theirs.solder([lead_of(theirs, "S1")])
    :new_pin => theirs.rewire([wire(theirs, "S1", :direct(pin(1, 1)))])
    :new_control => theirs =
      revised(theirs, parts => parts.add_control(parts.panels[0].id, control("HORN", :button)))
  }

  tab = open_with(spread_out(), address: "/labels")
  tab.click("Plan wiring")
  if not is_searching { wait(100ms) }
  save_from_other_tab(tab, theirs, is_heard: is_heard)
  if is_heard {
    expect tab.count(css("dialog .options")) == 0
  } else {
    wait(100ms)
    tab.click("Use this plan: Leave the rest in place")
    expect saved_in(tab) == theirs
  }

  wait(100ms)
  tab.click("Use this plan: Leave the rest in place")
  theirs.rewire(Proposals(theirs).in_place.planned)
  expect saved_in(tab) == theirs
}

test "a control that doesn't fit is named, with the reason" {
  tab = open_with(cockpit_of([[lamp("L1", 80), lamp("L2", 30)]], [board("A", [pins(4, [:lamp])])]))
  plan(tab)
  open_plans(tab)
  expect tab.texts(css(".left-out strong")) == ["L2 (P1)"]
  expect tab.is_visible(Obstacle.no_current.advice) and tab.is_visible("Nothing more fits.")
  expect tab.texts(css("dialog section button")) == ["Find boards to buy"]
}
