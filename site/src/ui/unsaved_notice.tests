import json
import random
import test_tabs { BrowserTab, css, open_tab, role, wait }
import ../catalog/example
import ../rules/cockpit { Cockpit }
import ../rules/samples { revised }
import ./pages {
  add_panel, cancel_if_refused, for_good, for_now, open_with, save_from_other_tab, saved_in,
  screens, show_panel, small_cockpit, totals, warnings,
}

with test_tabs

fn solder_panel(tab: BrowserTab, name: Str) {
  show_panel(tab, name)
  tab.click("Mark all soldered")
}

// What the warning's button saves.
fn rescued(tab: BrowserTab) -> Cockpit {
  // A browser drops a burst of more than ten downloads.
  wait(2s)
  earlier = tab.downloads().size
  tab.click(css(".unsaved button", text: "Save file"))
  text = tab.downloads().get(earlier)?.text() else panic("nothing was downloaded")
  json.try_decode<Cockpit>(text) else panic("the file can't be opened")
}

test "while saves are refused every screen warns of it, until one works and takes in the rest" {
  set_time_limit(3m)
  tab = open_tab("/panels")
  tab.set_storage_full(true)
  for name in ["Throttles", "Breakers"] { solder_panel(tab, name) }
  for screen in screens {
    tab.click(role(:link, screen))
    tab.press("escape")
    expect warnings(tab) == [for_now] and tab.texts(css(".unsaved button")) == ["Save file"]
    expect tab.count(role(:alert)) == 1
  }

  expect rescued(tab).soldered().size == 91
  tab.set_printing(true)
  expect tab.is_visible("Wire labels") and not tab.is_visible(for_now)
  tab.set_printing(false)
  expect tab.is_visible(for_now)

  tab.set_storage_full(false)
  tab.click(role(:link, "Panels"))
  solder_panel(tab, "Warnings")
  expect warnings(tab).is_empty()
  tab.visit("/")
  expect totals(tab)[1] == "113 of 181"
}

test "once another tab has saved, the warning stays, and that tab's work is kept" {
  set_time_limit(3m)
  (first, second) = (open_tab("/panels"), open_tab("/panels"))
  first.set_storage_full(true)
  add_panel(first, "Overhead")
  expect warnings(first) == [for_now]
  first.set_storage_full(false)
  solder_panel(second, "Warnings")
  expect warnings(first) == [for_good] and warnings(second).is_empty()

  add_panel(first, "Pedestal")
  expect warnings(first) == [for_good]
  expect rescued(first).parts.panel_names()[9..] == ["Overhead", "Pedestal"]
  first.reload()
  expect saved_in(first).soldered().size == 55 and first.count(css(".panel-list .title")) == 9
  expect warnings(first).is_empty()
}

test "the warning stays in sight far down a screen, and clear of the control that's picked" {
  set_time_limit(2m)
  tab = open_tab("/panels")
  tab.resize(each(1280, 900, 360), 740)
  tab.set_storage_full(true)
  solder_panel(tab, "Breakers")
  tab.click("CB 01: Soldered")
  tab.scroll_by(css("html"), 0, 400)
  wait(1s)
  (bar, warning) = (tab.bounding_box(css(".shell > header")), tab.bounding_box(css(".unsaved")))
  expect tab.bounding_box(css("h1")).y < 0.0 and (warning.y - bar.y - bar.height).abs() <= 1.0
  expect not warning.overlaps(tab.bounding_box(css(".inspector")))
}

type Step =
  | change
  | refused_change
  | undo
  | fill
  | make_room
  | other_tab
  | unheard
  | damage
  | reload

fn panels_in(tab: BrowserTab) -> List<Text> { tab.texts(css(".panel-list .title")) }

// What a reload would show. It's none if that's the example.
fn panels_kept(tab: BrowserTab) -> List<Text>? {
  text = try (tab.stored(:unsent, "cockpit") else tab.stored(:local, "cockpit"))
  json.try_decode<Cockpit>(text)?.parts.panel_names()
}

test "whatever happens, what a tab shows is saved, or it says that it isn't and offers it" {
  set_time_limit(4m)
  var rng = random.new(each(0..16)), is_full = false
  in_example = example.trainer().parts.panel_names()
  tab = open_with(small_cockpit(), address: "/panels")
  for turn in 0..14 {
    step = if turn == 0 and rng.below(2) == 0 { :fill } else { Step.all[rng.below(Step.all.size)] }
    is_readable = json.try_decode<Cockpit>(tab.stored(:unsent, "cockpit") else "") is not none
    (before, was_overtaken) = (panels_in(tab), warnings(tab) == [for_good])
    match step {
      :change => add_panel(tab, "Mine {turn}")
      :refused_change => add_panel(tab, before[0])
      :undo => tab.press("control+z")
      :fill | :make_room => {
        is_full = step == :fill
        tab.set_storage_full(is_full)
      }
      :other_tab | :unheard => {
        theirs = revised(small_cockpit(), parts => parts.add_panel("Theirs {turn}"))
        save_from_other_tab(tab, theirs, is_heard: step == :other_tab)
        add_panel(tab, "Mine {turn}")
        expect panels_kept(tab)?.has("Theirs {turn}") == true
      }
      :damage => if is_readable { tab.store(:unsent, "cockpit", "oops {turn}") }
      :reload => tab.reload()
    }

    cancel_if_refused(tab)
    if panels_in(tab) != (panels_kept(tab) else in_example) {
      expect warnings(tab).size == 1 and rescued(tab).parts.panel_names() == panels_in(tab)
    }

    // With room, a change is saved with all that came before it, unless it's too late for that.
    if step is :change | :other_tab | :unheard and not is_full and warnings(tab) != [for_good] {
      expect warnings(tab).is_empty() and panels_kept(tab)?.has("Mine {turn}") == true
    }

    if step == :change { expect before.all(name => panels_in(tab).has(name)) }
    if step == :reload { expect warnings(tab).is_empty() }
    if step is :change | :refused_change | :undo | :fill | :make_room {
      expect (warnings(tab) == [for_good]) == was_overtaken
    }
  }
}

test "saving goes on once the other tab's work is no longer there to be written over" {
  tab = open_with(small_cockpit(), address: "/panels")
  add_panel(tab, "Overhead")
  was = tab.stored(:unsent, "cockpit")
  tab.set_storage_full(true)
  add_panel(tab, "Pedestal")
  tab.set_storage_full(false)
  save_from_other_tab(tab, small_cockpit())
  expect warnings(tab) == [for_good]

  // That tab undoes its change, or the builder makes room by clearing the site's data.
  tab.store(:unsent, "cockpit", each(was, none))
  expect warnings(tab) == [for_now]
  add_panel(tab, "Yoke")
  expect warnings(tab).is_empty()
  expect panels_kept(tab) == ["P1", "P2", "Overhead", "Pedestal", "Yoke"]
}
