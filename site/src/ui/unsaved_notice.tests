import json
import test_tabs { BrowserTab, css, open_tab, role, wait }
import ../rules/cockpit { Cockpit }
import ./pages { add_panel, saved_in, show_panel, totals }

with test_tabs

const for_now = "Your latest changes aren't saved in this browser. Save a file to keep them. The page tries again at your next change."

const for_good = "Your latest changes aren't saved, and can't be, since another tab has saved meanwhile. Save a file and reload."

fn warnings(tab: BrowserTab) -> List<Text> { tab.texts(css(".unsaved p")) }

fn solder_panel(tab: BrowserTab, name: Str) {
  show_panel(tab, name)
  tab.click("Mark all soldered")
}

// What the warning's button saves.
fn rescued(tab: BrowserTab) -> Cockpit {
  // A browser drops a burst of more than ten downloads.
  wait(2s)
  earlier = tab.downloads().size
  tab.click(css(".unsaved button", text: "Save file"))
  text = tab.downloads().get(earlier)?.text() else panic("nothing was downloaded")
  json.try_decode<Cockpit>(text) else panic("the file can't be opened")
}

test "while saves are refused every screen warns of it, until one works and takes in the rest" {
  set_time_limit(3m)
  tab = open_tab("/panels")
  tab.set_storage_full(true)
  for name in ["Throttles", "Breakers"] { solder_panel(tab, name) }
  for screen in ["Cockpit", "Panels", "Boards", "Connections", "Labels"] {
    tab.click(role(:link, screen))
    tab.press("escape")
    expect warnings(tab) == [for_now] and tab.texts(css(".unsaved button")) == ["Save file"]
    expect tab.count(role(:alert)) == 1
  }

  expect rescued(tab).soldered().size == 91
  tab.set_printing(true)
  expect tab.is_visible("Wire labels") and not tab.is_visible(for_now)
  tab.set_printing(false)
  expect tab.is_visible(for_now)

  tab.set_storage_full(false)
  tab.click(role(:link, "Panels"))
  solder_panel(tab, "Warnings")
  expect warnings(tab).is_empty()
  tab.visit("/")
  expect totals(tab)[1] == "113 of 181"
}

test "once another tab has saved, the warning stays, and that tab's work is kept" {
  set_time_limit(3m)
  (first, second) = (open_tab("/panels"), open_tab("/panels"))
  first.set_storage_full(true)
  add_panel(first, "Overhead")
  expect warnings(first) == [for_now]
  first.set_storage_full(false)
  solder_panel(second, "Warnings")
  expect warnings(first) == [for_good] and warnings(second).is_empty()

  add_panel(first, "Pedestal")
  expect warnings(first) == [for_good]
  expect rescued(first).parts.panel_names()[9..] == ["Overhead", "Pedestal"]
  first.reload()
  expect saved_in(first).soldered().size == 55 and first.count(css(".panel-list .title")) == 9
  expect warnings(first).is_empty()
}
