import json
import test_tabs { BrowserTab, css, open_blank_tab, role }
import ./pages { small_cockpit }

with test_tabs

const in_its_place =
  "The cockpit that was saved in this browser can't be read, so this is the example."

const set_aside = "A cockpit that was saved in this browser earlier can't be read."

// Downloads each text that's offered.
fn offered(tab: BrowserTab) -> List<Text> {
  List.filled_by(tab.count(css(".unread")), at => {
    tab.click(css(".unread:nth-of-type({at + 1}) button", text: "Download the text"))
    tab.downloads().last()?.text() else panic("nothing was downloaded")
  })
}

fn add_panel(tab: BrowserTab, name: Str) {
  tab.click("Add panel")
  tab.type("Name", name)
  tab.click("Add")
}

test "a text that can't be read is offered through edits and reloads, until it's discarded" {
  set_time_limit(2m)
  whole = json.encode(small_cockpit())
  cut = whole[..whole.size - 20]
  tab = open_blank_tab()
  tab.store(:local, "cockpit", cut)
  tab.visit("/panels")
  expect offered(tab) == [cut] and tab.is_visible(in_its_place)

  add_panel(tab, "Overhead")
  expect tab.is_visible(set_aside) and not tab.is_visible(in_its_place)
  tab.reload()
  tab.click("Discard it")
  tab.press("enter")
  expect offered(tab) == [cut] and not tab.is_visible(in_its_place)

  tab.click("Discard it")
  tab.click("Discard")
  tab.reload()
  expect tab.count(role(:alert)) == 0 and tab.texts(css("h1")) == ["Overhead"]
}

test "a text that the first version set aside is offered beside the cockpit that took its place" {
  tab = open_blank_tab()
  tab.store(:local, "cockpit", json.encode(small_cockpit()))
  tab.store(:local, "cockpit.unread", "oops")
  tab.visit("/panels")
  expect offered(tab) == ["oops"] and tab.is_visible("S1: Planned")
  expect tab.is_visible(set_aside) and not tab.is_visible(in_its_place)
}
