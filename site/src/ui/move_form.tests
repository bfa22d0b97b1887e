import test_tabs { BrowserTab, css, in_row, open_tab, role, wait }
import ../catalog/example
import ../rules/samples { cockpit_of, control, lead_of, move_of, revised, toggles }
import ./pages {
  add_panel, open_with, save_from_other_tab, saved_in, show_panel, small_cockpit, tick_all, totals,
}

with test_tabs

fn open_form(tab: BrowserTab) {
  tab.click("More for this panel")
  tab.click("Move controls")
}

// Fills in the form, and leaves it open.
fn prepare(tab: BrowserTab, from: Str, ticked: [Str], to: Str) {
  show_panel(tab, from)
  open_form(tab)
  for name in ticked { tab.click("Select {name}") }
  tab.type("To panel", to)
}

fn mounted_on(tab: BrowserTab, panel: Str) -> List<Text> {
  show_panel(tab, panel)
  tab.texts(css(".engraving"))
}

test "lamps without pins go to the end of the new panel, whichever was ticked first" {
  set_time_limit(2m)
  tab = open_tab("/panels")
  prepare(tab, "Radios", ["REPLY", "TX"], "Warnings")
  tab.click("Move")
  expect tab.is_visible("Moved 2 controls to Warnings.") and not tab.is_visible("Move")
  expect tab.texts(css("h1")) == ["Radios"] and tab.is_visible("10 controls")

  listed = mounted_on(tab, "Warnings")
  expect listed.size == 24 and listed[21..] == ["RESET", "TX", "REPLY"]
  for name in ["TX", "REPLY"] {
    tab.click("{name}: Needs pins")
    expect tab.texts(css(".inspector hgroup")) == ["{name} Lamp, 10 mA"]
  }

  tab.click(role(:link, "Cockpit"))
  expect totals(tab)[0] == "159 of 171"
}

test "buttons keep their pins, are shown on their new panel everywhere, and go back with one Undo" {
  set_time_limit(2m)
  tab = open_tab("/panels")
  prepare(tab, "Warnings", ["LAMP TEST", "RESET"], "Throttles")
  tab.click("Move")
  moved = saved_in(tab)
  show_panel(tab, "Throttles")
  expect tab.is_visible("12 controls · 12 wires on 2 connectors · 0 of 12 connections soldered")
  expect tab.is_visible("To take this panel out, unplug Bench J3 and Right J5.")

  tab.click(role(:link, "Boards"))
  expect tab.texts(css("[aria-label=Bench] .owner")) == ["Gear and flaps", "Free", "Throttles"]

  tab.click(role(:link, "Connections"))
  tab.type("Search", "Throttles")
  wait(1s)
  expect tab.texts(css("tbody tr:has(.badge)"))[9..] == [
    "AP DISC Throttles Push button Right J5.2 J5 GND Planned",
    "LAMP TEST Throttles Push button Bench J3.1 J3 GND Planned",
    "RESET Throttles Push button Bench J3.2 J3 GND Planned",
  ]
  tab.click("Download CSV")
  expect tab.downloads()[0].body.utf8_lossy().lines()[10..] == [
    "Throttles,AP DISC,Push button,Right,J5.2,J5 GND,Planned",
    "Throttles,LAMP TEST,Push button,Bench,J3.1,J3 GND,Planned",
    "Throttles,RESET,Push button,Bench,J3.2,J3 GND,Planned",
  ]

  tab.click(role(:link, "Labels"))
  tab.click("One for each end")
  expect tab.texts(css(".label")).filter(it => it.starts_with("Bench J3")) == [
    "Bench J3.1 LAMP TEST Throttles",
    "Bench J3.2 RESET Throttles",
    "Bench J3 GND Ground Throttles",
  ]

  tab.click("Undo")
  expect saved_in(tab) == example.trainer() and tab.is_disabled("Undo")
  tab.click("Redo")
  expect saved_in(tab) == moved
}

test "dimmable lamps keep their settings and their pins through a reload" {
  set_time_limit(2m)
  tab = open_tab("/panels")
  prepare(tab, "Lights and ice", ["BACKLIGHT 1", "BACKLIGHT 2", "BACKLIGHT 3"], "Electrical")
  tab.click("Move")
  tab.reload()
  expect mounted_on(tab, "Lights and ice").size == 19 and mounted_on(tab, "Electrical").size == 16
  for number in 1..=3 {
    tab.click("BACKLIGHT {number}: Planned")
    expect tab.is_visible("Dimmable lamp, 60 mA")
    expect tab.texts(css(".leads .pin-name")) == ["Lamps J4.{number}"]
  }

  tab.click(role(:link, "Boards"))
  expect tab.texts(css("[aria-label=Lamps] .reading")) == ["620 of 900 mA"]
}

test "a whole panel is ticked at once, keeps its grid, and leaves a blank panel behind" {
  set_time_limit(2m)
  tab = open_tab("/panels")
  prepare(tab, "Breakers", [], "Radios")
  tab.click(tick_all)
  tab.click("Move")
  expect tab.is_visible("Moved 48 controls to Radios.") and tab.texts(css("h1")) == ["Breakers"]
  expect tab.is_visible("This panel is blank. Add its switches, dials and lamps.")
  tab.click("More for this panel")
  expect tab.is_disabled("Move controls")
  tab.press("escape")

  expect mounted_on(tab, "Radios").size == 60
  tab.click("CB 01: Planned")
  expect tab.texts(css(".leads .pin-name")) == ["Left J1.1 × J1.7"]
}

test "a name that's taken stops the whole move, until that control is unticked" {
  set_time_limit(2m)
  tab = open_tab("/panels")
  show_panel(tab, "Throttles")
  tab.click("Add controls")
  tab.type("Names", "tx")
  tab.click("Add 1 control")
  before = saved_in(tab)

  prepare(tab, "Radios", ["TX", "REPLY"], "Throttles")
  tab.click("Move")
  expect tab.texts(css("dialog .alert"))
    == ["The name “TX” is taken, and two labels would read alike."]
  expect saved_in(tab) == before
  tab.click("Select TX")
  tab.click("Move")
  expect tab.is_visible("Moved 1 control to Throttles.")
  expect mounted_on(tab, "Radios").last() == "TX"
  expect mounted_on(tab, "Throttles")[10..] == ["tx", "REPLY"]
}

test "a panel that another tab has removed stays chosen, and the move is refused" {
  set_time_limit(2m)
  first = open_tab("/panels")
  add_panel(first, "Spare")
  prepare(first, "Radios", ["IDENT"], "Spare")
  second = open_tab("/panels")
  show_panel(second, "Spare")
  second.click("More for this panel")
  second.click("Remove panel")
  before = saved_in(second)

  expect first.texts(css("dialog option:checked")) == ["Spare (removed)"]
  first.click("Move")
  expect first.texts(css("dialog .alert"))
    == ["The panel “Spare” was removed or renamed in another tab. Choose again, or cancel."]
  expect saved_in(first) == before and first.texts(css(".engraving")).has("IDENT")

  first.type("To panel", "Autopilot")
  first.click("Move")
  expect mounted_on(second, "Autopilot").last() == "IDENT"
}

test "a panel that's added in the place of the chosen one doesn't get its controls" {
  set_time_limit(2m)
  first = open_tab("/panels")
  add_panel(first, "Spare")
  second = open_tab("/panels")
  prepare(second, "Radios", ["IDENT"], "Spare")
  first.click("Undo")
  add_panel(first, "Overhead")
  before = saved_in(first)

  second.click("Move")
  expect saved_in(second).parts.panels[9].controls.is_empty() and saved_in(second) == before
  expect second.texts(css("dialog option:checked")) == ["Spare (removed or changed)"]
  expect second.texts(css("dialog .alert"))
    == ["The panel “Spare” was removed or renamed in another tab. Choose again, or cancel."]
  second.type("To panel", "Overhead")
  second.click("Move")
  expect mounted_on(first, "Overhead") == ["IDENT"]
}

test "it takes a second panel to open the form, and a tick to move" {
  tab = open_with(cockpit_of([toggles(1)], []), address: "/panels")
  tab.click("More for this panel")
  expect tab.is_disabled("Move controls")
  tab.press("escape")
  add_panel(tab, "P2")
  before = saved_in(tab)

  show_panel(tab, "P1")
  open_form(tab)
  expect tab.is_disabled("Move")
  tab.click("Select S1")
  expect tab.is_enabled("Move")
  tab.press("escape")
  expect not tab.is_visible("Move") and saved_in(tab) == before
  open_form(tab)
  expect tab.is_disabled("Move")
}

test "the form shows each control's connector, and says why one can't leave it" {
  var it = small_cockpit()
  it.solder([lead_of(it, "FIRE")])
  tab = open_with(it, address: "/panels")
  prepare(tab, "P1", ["S2", "TRIM"], "P2")
  expect tab.texts(css("dialog tbody tr:has(input)"))[2..]
    == ["S3 A J1", "FIRE A J1 (soldered)", "TRIM No pins"]
  tab.click("Move")
  expect tab.texts(role(:alert)) == [
    "S2 shares A J1 with S1, S3, FIRE, and two panels can't share a connector. Tick all that's on it, or first use Choose pins to take S2 off it.",
  ]
  tab.click(tick_all)
  tab.click("Move")
  expect tab.texts(role(:alert)) == [
    "FIRE is soldered to A J1.6, so it can't move to another panel. Mark it as not soldered first.",
  ]
  expect saved_in(tab) == it and tab.is_disabled("Undo")
}

test "sorting the form's list moves nothing, and doesn't change the order of a move" {
  tab = open_with(cockpit_of([toggles(3), []], []), address: "/panels")
  prepare(tab, "P1", ["S1", "S3"], "P2")
  for _ in 0..2 { tab.click(role(:button, "Control")) }
  expect tab.texts(css("dialog tbody tr:has(input)"))[0] == "S3 No pins"
  tab.click("Move")
  expect mounted_on(tab, "P2") == ["S1", "S3"]
}

// What another tab does once S1, S2, S3 and FIRE have been ticked.
type TheirChange =
  | fire_edited
  | fire_removed
  | fire_soldered
  | fire_unwired
  | all_moved
  | panel_removed
  | unticked_renamed
  | control_added

test "a move is refused if another tab has touched a ticked control, and keeps any other change" {
  set_time_limit(2m)
  (change, is_heard) = (each(TheirChange.all), each(true, false))
  var theirs = small_cockpit()
  (wired, fire) = (["S1", "S2", "S3", "FIRE"], lead_of(theirs, "FIRE"))
  match change {
    :fire_edited => theirs = revised(theirs, parts => parts.panels[0].controls[3].milliamps = 30)
    :fire_removed => theirs = revised(theirs, parts => parts.remove_control(fire.control))
    :fire_soldered => theirs.solder([fire])
    :fire_unwired => theirs.rewire_control(fire.control, [], false)
    :all_moved => theirs.move_controls(move_of(theirs, wired, "P2"))
    :panel_removed => theirs = revised(theirs, parts => parts.remove_panel(fire.panel))
    :unticked_renamed =>
      theirs = revised(theirs, parts => parts.panels[0].controls[4].name = "PITCH")
    :control_added => theirs =
      revised(theirs, parts => parts.add_control(parts.panels[1].id, control("HORN", :button)))
  }

  tab = open_with(small_cockpit(), address: "/panels")
  prepare(tab, "P1", wired, "P2")
  save_from_other_tab(tab, theirs, is_heard: is_heard)
  tab.click("Move")
  if change is :unticked_renamed | :control_added {
    theirs.move_controls(move_of(theirs, wired, "P2"))
    expect not tab.is_visible("Move")
  } else {
    name = if change is :all_moved | :panel_removed { "S1" } else { "FIRE" }
    expect tab.texts(css("dialog .alert")) == [
      "“{name}” was changed, moved or removed in another tab. Untick it, or cancel and start again.",
    ]
  }

  expect saved_in(tab) == theirs
}

test "ticking all takes in the controls that are too far down to be drawn" {
  set_time_limit(2m)
  tab = open_with(cockpit_of([toggles(300), []], []), address: "/panels")
  open_form(tab)
  tab.click(tick_all)
  tab.click("Move")
  expect saved_in(tab).parts.panels.map(it => it.controls.size) == [0, 300]
}

test "the form fits a phone" {
  tab = open_with(small_cockpit(), address: "/panels")
  tab.resize(360, 740)
  open_form(tab)
  heading = tab.bounding_box(role(:button, "Connector"))
  expect heading.x + heading.width <= 344.0
}
