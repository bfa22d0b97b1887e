// What the page tests share.
import json
import test_tabs { BrowserTab, css, open_blank_tab, wait }
import ../rules/cockpit { Cockpit }

// Opens the page in a browser that has this cockpit saved.
pub fn open_with(saved: Cockpit, address: Str = "/") -> BrowserTab {
  tab = open_blank_tab()
  tab.store(:local, "cockpit", json.encode(saved))
  tab.visit(address)
  tab
}

pub fn saved_in(tab: BrowserTab) -> Cockpit {
  json.try_decode<Cockpit>(tab.stored(:local, "cockpit") else "")
    else panic("nothing readable is saved")
}

pub fn open_plans(tab: BrowserTab) {
  tab.click("Plan wiring")
  wait(100ms)
}

pub fn plan(tab: BrowserTab) {
  open_plans(tab)
  tab.click("Use this plan: Leave the rest in place")
}

pub fn totals(tab: BrowserTab) -> List<Text> { tab.texts(css(".totals .figure")) }
