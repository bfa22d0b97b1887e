// What the page tests share.
import json
import test_tabs { BrowserTab, css, open_blank_tab, role, wait }
import ../catalog/models { Model }
import ../rules/cockpit { Cockpit }
import ../rules/samples { board, cockpit_of, control, lamp, pin, pins, toggles, wire }

pub const screens = ["Cockpit", "Panels", "Boards", "Connections", "Labels"]

// The box in a table's heading.
pub const tick_all = "Select all rows shown"

// The two warnings that what's shown isn't saved.
pub const for_now = "Your latest changes aren't saved in this browser. Save a file to keep them. The page tries again at your next change."

pub const for_good = "Your latest changes aren't saved, and can't be, since another tab has saved meanwhile. Save a file and reload."

pub fn warnings(tab: BrowserTab) -> List<Text> { tab.texts(css(".unsaved p")) }

// Opens the page in a browser that has this cockpit saved. It's where the page's first version kept
// it, since a test can't write to :unsent before the page is open.
pub fn open_with(saved: Cockpit, address: Str = "/") -> BrowserTab {
  tab = open_blank_tab()
  tab.store(:local, "cockpit", json.encode(saved))
  tab.visit(address)
  tab
}

pub fn saved_in(tab: BrowserTab) -> Cockpit {
  text = tab.stored(:unsent, "cockpit") else tab.stored(:local, "cockpit") else ""
  json.try_decode<Cockpit>(text) else panic("nothing readable is saved")
}

pub fn save_from_other_tab(tab: BrowserTab, theirs: Cockpit, is_heard: Bool = true) {
  tab.store(:unsent, "cockpit", json.encode(theirs), is_heard: is_heard)
}

pub fn choose_file(tab: BrowserTab, text: Str) {
  tab.add_file("cockpit.json", "application/json", text.bytes)
  tab.click("Open file")
  tab.type(css("input[type=file]"), "cockpit.json")
  wait(100ms)
}

// These three are for the Panels screen.
pub fn show_panel(tab: BrowserTab, panel: Str) { tab.click(css(".panel-list .title", text: panel)) }

pub fn add_panel(tab: BrowserTab, name: Str) {
  tab.click("Add panel")
  tab.type("Name", name)
  tab.click("Add")
}

// Add panel stays open if it's refused.
pub fn cancel_if_refused(tab: BrowserTab) {
  if tab.is_visible(role(:button, "Add")) { tab.click("Cancel") }
}

pub fn open_plans(tab: BrowserTab) {
  tab.click("Plan wiring")
  wait(100ms)
}

pub fn plan(tab: BrowserTab) {
  open_plans(tab)
  tab.click("Use this plan: Leave the rest in place")
}

// On the Boards screen, or from a plan that leaves a control out.
pub fn find_boards(tab: BrowserTab) {
  tab.click("Find boards to buy")
  wait(100ms)
}

// On the Boards screen.
pub fn set_terms(tab: BrowserTab, design: Str, price: Str, cap: Str = "") {
  tab.click("Edit design {design}")
  tab.type("Price", price)
  tab.type("Cap", cap)
  tab.click("Save")
}

pub fn totals(tab: BrowserTab) -> List<Text> { tab.texts(css(".totals .figure")) }

// Opens the Panels screen of a cockpit whose switch BAT and lamp FIRE have just been planned.
pub fn open_planned() -> BrowserTab {
  mounted = [control("BAT", :toggle), lamp("FIRE", 20)].list()
  tab = open_with(cockpit_of([mounted], [Model.kestrel.board("Left")]), address: "/panels")
  plan(tab)
  tab
}

// Whether both of its controls show this progress, such as "Soldered".
pub fn shows_all(tab: BrowserTab, progress: Str) -> Bool {
  tab.is_visible("BAT: {progress}") and tab.is_visible("FIRE: {progress}")
}

// Wired by hand, so that tests know where everything is. Board A has a grid of three switches and a
// lamp of P1 on J1, and P2's dial on J2. P1's TRIM has no pins yet.
pub fn small_cockpit() -> Cockpit {
  first = toggles(3) + [lamp("FIRE", 40), control("TRIM", :three_way)]
  connectors = [pins(8, [:input, :scan, :lamp]), pins(2, [:analog])].list()
  var it = cockpit_of([first, [control("FUEL", :dial)]], [board("A", connectors)])
  it.rewire([
    wire(it, "S1", :grid(pin(1, 1), pin(1, 3))),
    wire(it, "S2", :grid(pin(1, 1), pin(1, 4))),
    wire(it, "S3", :grid(pin(1, 2), pin(1, 4))),
    wire(it, "FIRE", :direct(pin(1, 6))),
    wire(it, "FUEL", :direct(pin(2, 2))),
  ]) catch _ {
    panic("the sample breaks a rule")
  }

  it
}
