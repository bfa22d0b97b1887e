import json
import random
import test_tabs { BrowserTab, css, open_blank_tab, open_tab, role, wait }
import ../catalog/example
import ./pages { add_panel, cancel_if_refused, save_from_other_tab, small_cockpit }

with test_tabs

const in_its_place =
  "The cockpit that was saved in this browser can't be read, so this is the example."

const set_aside = "A cockpit that was saved in this browser earlier can't be read."

// Downloads each text that's offered.
fn offered(tab: BrowserTab) -> List<Text> {
  List.filled_by(tab.count(css(".unreadable")), at => {
    // A browser drops a burst of more than ten downloads.
    wait(2s)
    earlier = tab.downloads().size
    tab.click(css(".unreadable:nth-of-type({at + 1}) button", text: "Download the text"))
    tab.downloads().get(earlier)?.text() else panic("nothing was downloaded")
  })
}

test "a text that can't be read is offered through edits and reloads, until it's discarded" {
  set_time_limit(2m)
  whole = json.encode(small_cockpit())
  cut = whole[..whole.size - 20]
  tab = open_blank_tab()
  tab.store(:local, "cockpit", cut)
  for address in ["/labels", "/panels"] {
    tab.visit(address)
    expect offered(tab) == [cut] and tab.is_visible(in_its_place)
  }

  add_panel(tab, "Overhead")
  expect tab.is_visible(set_aside) and not tab.is_visible(in_its_place)
  tab.reload()
  tab.click("Discard it")
  tab.press("enter")
  expect offered(tab) == [cut] and not tab.is_visible(in_its_place)

  tab.click("Discard it")
  tab.click("Discard")
  tab.reload()
  expect tab.count(role(:alert)) == 0 and tab.texts(css("h1")) == ["Overhead"]
}

test "a text that the first version set aside is offered beside the cockpit that took its place" {
  tab = open_blank_tab()
  tab.store(:local, "cockpit", json.encode(small_cockpit()))
  tab.store(:local, "cockpit.unread", "oops")
  tab.visit("/panels")
  expect offered(tab) == ["oops"] and tab.is_visible("S1: Planned")
  expect tab.is_visible(set_aside) and not tab.is_visible(in_its_place)
}

type Step = damage | damage_unheard | change | change_while_full | undo | reload | discard

test "whatever is done, each text is offered exactly until it's discarded" {
  set_time_limit(4m)
  seed = each(0..6)
  var rng = random.new(seed), kept = List<Text>()
  tab = open_blank_tab()
  tab.store(:local, "cockpit", json.encode(small_cockpit()))
  for (key, is_damaged) in [("cockpit", seed % 3 == 0), ("cockpit.unread", seed % 2 == 0)] {
    if not is_damaged { continue }
    kept.push("\u{feff} \{\"was\": \"{key}\",\r\n\t é 🛩 ")
    tab.store(:local, key, kept[kept.size - 1])
  }

  tab.visit("/panels")

  // The text that's where the cockpit should be. The test mustn't destroy that itself.
  var latest: Text? = none
  for turn in 0..14 {
    step = Step.all[rng.below(Step.all.size)]
    match step {
      :damage | :damage_unheard => if latest is none or tab.stored(:unsent, "cockpit") != latest {
        kept.push("x".repeat(turn))
        latest = "x".repeat(turn)
        tab.store(:unsent, "cockpit", latest, is_heard: step == :damage)
        if step == :damage_unheard { add_panel(tab, "N{turn}") }
      }
      :change => add_panel(tab, "N{turn}")
      :change_while_full => {
        tab.set_storage_full(true)
        add_panel(tab, "N{turn}")
        cancel_if_refused(tab)
        tab.set_storage_full(false)
        tab.reload()
      }
      :undo => tab.press("control+z")
      :reload => tab.reload()
      :discard => if not kept.is_empty() {
        at = rng.below(kept.size)
        chosen = offered(tab).get(at) else panic("a text isn't offered")
        tab.click(css(".unreadable:nth-of-type({at + 1}) button", text: "Discard it"))
        tab.click("Discard")
        kept.retain(text => text != chosen)
      }
    }

    expect offered(tab).sorted() == kept.sorted()
    if tab.is_visible(in_its_place) {
      expect tab.texts(css(".panel-list .title")) == example.trainer().parts.panel_names()
    }
  }
}

test "a change is refused, and says why, while there's no room to keep the text" {
  tab = open_tab("/panels")
  save_from_other_tab(tab, small_cockpit())
  tab.store(:unsent, "cockpit", "oops")
  tab.set_storage_full(true)
  tab.click("Mark all soldered")
  expect tab.has_text(css(".toasts"), "the browser has no room") and tab.is_visible("S1: Planned")
  expect offered(tab) == ["oops"] and not tab.is_visible(in_its_place)

  // The cockpit that was open when its text was damaged is saved again.
  tab.set_storage_full(false)
  tab.click("Mark all soldered")
  tab.reload()
  expect offered(tab) == ["oops"] and tab.is_visible("S1: Soldered")
}

test "the notice follows what another tab does" {
  first = open_blank_tab()
  first.store(:local, each("cockpit", "cockpit.unread"), "oops")
  first.visit("/panels")
  second = open_tab("/panels")
  add_panel(second, "Overhead")
  expect first.is_visible(set_aside) and not first.is_visible(in_its_place)
  second.click("Discard it")
  second.click("Discard")
  expect first.count(role(:alert)) == 0
}
