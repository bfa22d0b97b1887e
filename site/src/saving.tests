import json
import test_tabs { BrowserTab, css, open_blank_tab, open_tab }
import ./rules/samples { lead_of }
import ./ui/pages { for_now, open_with, saved_in, small_cockpit, warnings }

with test_tabs

// This is as the page's first version saved it, with BAT soldered and FIRE planned.
const first_version = `{"parts":{"name":"Hangar","panels":[{"id":1,"name":"P1","controls":[{"id":2,"name":"BAT","kind":"toggle","positions":4,"milliamps":20,"avoids_grid":false},{"id":3,"name":"FIRE","kind":"lamp","positions":4,"milliamps":20,"avoids_grid":false}]}],"boards":[{"id":4,"name":"A","limit":100,"connectors":[{"id":1,"name":"J1","pins":[["lamp"],["input"]]}]}],"next_id":5},"connections":[{"lead":{"panel":1,"control":2,"index":0},"board":4,"route":{"direct":{"connector":1,"index":1}},"is_soldered":true},{"lead":{"panel":1,"control":3,"index":0},"board":4,"route":{"direct":{"connector":1,"index":0}},"is_soldered":false}]}`

fn open_first_version() -> BrowserTab {
  tab = open_blank_tab()
  tab.store(:local, "cockpit", first_version)
  tab.visit("/panels")
  tab
}

test "a cockpit that the first version saved opens with its pins and marks, and takes more" {
  tab = open_first_version()
  tab.click("BAT: Soldered")
  expect tab.texts(css(".leads .pin-name")) == ["A J1.2"]
  tab.click("FIRE: Planned")
  expect tab.texts(css(".leads .pin-name")) == ["A J1.1"]
  tab.click("FIRE is soldered")
  expect tab.is_enabled("Undo") and tab.stored(:local, "cockpit") is none
  tab.reload()
  expect tab.is_visible("BAT: Soldered") and tab.is_visible("FIRE: Soldered")
}

test "once it has been changed, its earlier copy never comes back" {
  tab = open_first_version()
  tab.click("Mark all soldered")

  // A crash can undo the earlier copy's removal, and the new one can be damaged.
  tab.store(:local, "cockpit", first_version)
  (is_damaged, is_reloaded) = (each(false, true), each(false, true))
  if is_damaged { tab.store(:unsent, "cockpit", "oops") }
  if is_reloaded { tab.reload() }
  expect not tab.is_visible("FIRE: Planned")
  expect tab.is_visible(
    if is_damaged and is_reloaded { "GEAR: Soldered" } else { "FIRE: Soldered" }
  )
}

test "the first change keeps what a tab of the first version has just saved" {
  tab = open_with(small_cockpit(), address: "/panels")
  var theirs = small_cockpit()
  theirs.solder([lead_of(theirs, "FUEL")])
  tab.store(:local, "cockpit", json.encode(theirs), is_heard: each(true, false))
  tab.click("Mark all soldered")
  expect saved_in(tab).planned().is_empty()
}

test "two tabs that both opened the earlier copy keep each other's marks" {
  first = open_with(small_cockpit(), address: "/panels")
  second = open_tab("/panels")
  for (tab, name) in [(first, "S1"), (second, "S2"), (first, "S3")] {
    tab.click("{name}: Planned")
    tab.click("{name} is soldered")
  }

  expect saved_in(second).soldered().size == 3
}

test "the earlier copy is kept while the browser won't store the new one" {
  tab = open_first_version()
  tab.set_storage_full(true)
  tab.click("Mark all soldered")
  expect tab.is_visible("FIRE: Soldered") and tab.stored(:local, "cockpit") == first_version
  expect warnings(tab) == [for_now]

  // The next save includes the change that failed.
  tab.set_storage_full(false)
  tab.click("BAT: Soldered")
  tab.click("BAT is soldered")
  tab.reload()
  expect tab.is_visible("BAT: Planned") and tab.is_visible("FIRE: Soldered")
}
