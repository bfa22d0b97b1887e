import test_tabs { css, open_tab, role }
import ./rules/cockpit { Cockpit }
import ./rules/parts { Parts }
import ./rules/samples { control, revised }
import ./ui/pages {
  open_plans, open_with, plan, save_from_other_tab, saved_in, screens, show_panel, small_cockpit,
  totals,
}

with test_tabs

test "a first visit shows the example, whose new panel is planned without moving anything" {
  set_time_limit(2m)
  tab = open_tab("/")
  expect tab.texts(css("h1")) == ["Twin turboprop trainer"]
  expect tab.texts(css(".plate.waiting text")) == ["Radios", "12 without pins"]
  plan(tab)
  expect totals(tab)[..2] == ["171 of 171", "33 of 204"] and tab.count(css(".plate.waiting")) == 0
}

test "the README's example goes from the first visit to a printed label" {
  set_time_limit(2m)
  tab = open_tab("/")
  expect tab.is_visible("12 controls need pins")
  open_plans(tab)
  expect tab.is_visible("Adds 23 connections and moves none.")
  tab.click("Use this plan: Leave the rest in place")
  expect tab.is_visible("The wiring is planned.")
  tab.click(role(:link, "Panels"))
  show_panel(tab, "Radios")
  tab.click("TX: Planned")
  expect tab.texts(css(".leads .pin-name")) == ["Right J4.1"]

  tab.click(role(:link, "Labels"))
  expect tab.is_visible("Twin turboprop trainer: 292 labels")
  tab.type("Panel", "Radios")
  expect tab.is_visible("Twin turboprop trainer: 40 labels") and tab.is_enabled("Print")
  tab.set_printing(true)
  expect tab.texts(css(".label")).count(it => it == "Right J4.1 TX Radios") == 2
}

test "Undo asks before it takes away a solder mark that's on another screen" {
  tab = open_with(small_cockpit(), address: "/panels")
  tab.click("Mark all soldered")
  tab.click("Boards")
  tab.press("control+z")
  expect tab.is_visible(
    "4 connections would stop being marked as soldered: S1 (P1) at A J1.1 × J1.3, S2 (P1) at A J1.1 × J1.4, S3 (P1) at A J1.2 × J1.4, FIRE (P1) at A J1.6."
  )
  tab.click("Take the marks off")
  expect saved_in(tab).soldered().is_empty()
  tab.click("Redo")
  expect saved_in(tab).soldered().size == 4
}

test "two tabs keep each other's work, and neither can undo the other's" {
  first = open_with(small_cockpit(), address: "/panels")
  second = open_tab("/panels")
  first.click("S1: Planned")
  first.click("Remove")
  expect first.is_enabled("Undo")
  second.click("Mark all soldered")
  expect first.is_disabled("Undo") and first.is_visible("S2: Soldered")
  expect second.texts(css(".engraving")) == ["S2", "S3", "FIRE", "TRIM"]
}

type RenamingForm = of_board | of_lamp | of_panel
type TheirChange = board_limit | board_pins | lamp_current | lamp_kind | switch_name | new_control

fn TheirChange.make(self, edit parts: Parts) {
  match self {
    :board_limit => parts.boards[0].limit = 50
    :board_pins => parts.boards[0].connectors[1].pins.push([:dimmer])
    :lamp_current => parts.panels[0].controls[3].milliamps = 90
    :lamp_kind => parts.panels[0].controls[3].kind = :dimmed_lamp
    :switch_name => parts.panels[0].controls[0].name = "BATT"
    :new_control => parts.add_control(parts.panels[0].id, control("HORN", :button))
  }
}

test "no form undoes a change that another tab made while it was open" {
  set_time_limit(2m)
  (form, change, is_heard) = (each(RenamingForm.all), each(TheirChange.all), each(true, false))
  theirs = revised(small_cockpit(), parts => change.make(edit parts))
  steps: List<Text> = match form {
    :of_board => ["Boards", "Edit A"]
    :of_lamp => ["FIRE: Planned", "Edit"]
    :of_panel => ["More for this panel", "Rename panel"]
  }

  tab = open_with(small_cockpit(), address: "/panels")
  for step in steps { tab.click(step) }
  tab.type("Name", "NEW")
  save_from_other_tab(tab, theirs, is_heard: is_heard)
  tab.click("Save")

  // It's refused just if both changed the same board or control.
  is_refused = (form, change) is (:of_board, :board_limit | :board_pins)
    | (:of_lamp, :lamp_current | :lamp_kind)
  var expected = copy theirs.parts
  match form {
    _ if is_refused => {}
    :of_board => expected.boards[0].name = "NEW"
    :of_lamp => expected.panels[0].controls[3].name = "NEW"
    :of_panel => expected.panels[0].name = "NEW"
  }

  expect saved_in(tab).parts == expected and tab.is_visible("Save") == is_refused
}

type NumberField = lamp_limit | pin_count | current | positions

test "every field for a number takes its limits, and refuses what's outside them" {
  (steps, field, lowest, highest): (List<Text>, Text, Int, Int) = match each(NumberField.all) {
    :lamp_limit => (["Boards", "Edit A"], "Lamp limit in mA", 0, 100_000)
    :pin_count => (["Boards", "Edit A"], "Pins on connector 1", 1, 64)
    :current => (["FIRE: Planned", "Edit"], "Current in mA", 1, 5000)
    :positions => (["FIRE: Planned", "Edit", "Rotary selector"], "Positions", 2, 24)
  }

  tab = open_with(small_cockpit(), address: "/panels")
  for step in steps { tab.click(step) }
  for typed in ["{lowest - 1}", "{highest + 1}", "", "2.5", "9".repeat(30)] {
    tab.type(field, typed)
    tab.click("Save")
    expect tab.is_visible("Save") and saved_in(tab) == small_cockpit()
  }

  tab.type(field, "{each(lowest, highest)}")
  tab.click("Save")
  expect not tab.is_visible("Save") and saved_in(tab) != small_cockpit()
}

test "every screen has something to say about an empty cockpit" {
  set_time_limit(2m)
  tab = open_with(Cockpit.empty())
  hints = [
    "List a panel",
    "No panels yet",
    "No boards yet",
    "No controls are listed yet.",
    "No wires to label",
  ]
  for at, screen in screens {
    tab.click(role(:link, screen))
    expect tab.is_visible(hints[at])
  }
}

test "an address that has no screen says so, and leads back to the first" {
  set_time_limit(2m)
  tab = open_tab("/nowhere")
  expect tab.texts(css("h1")) == ["There's nothing at this address."]
  tab.click("Back to the cockpit")
  expect tab.address() == "/" and tab.texts(css("h1")) == ["Twin turboprop trainer"]
}

test "every screen fits a phone" {
  set_time_limit(2m)
  tab = open_tab("/")
  tab.resize(360, 740)
  for screen in screens {
    tab.click(role(:link, screen))
    expect not tab.overflows_horizontally(css("html"))
  }
}

test "the bar fits a tablet" {
  tab = open_with(small_cockpit(), address: "/labels")
  tab.resize(800, 1100)
  button = tab.bounding_box("Plan wiring")
  expect button.x + button.width <= 800.0
}

test "every screen fits each width between a phone's and a laptop's" {
  set_time_limit(2m)
  tab = open_with(small_cockpit())
  for screen in screens {
    tab.click(role(:link, screen))

    // A layout is tightest just past the width at which it starts.
    for width in 385..=1025 by 64 {
      tab.resize(width, 900)
      expect not tab.overflows_horizontally(css("html"))
    }
  }
}

test "random use never breaks the page" {
  set_time_limit(4m)
  tab = open_with(small_cockpit(), address: each("/", "/panels", "/boards"))
  tab.run_random_steps(80)
  _ = saved_in(tab)
}
