import test_tabs { BrowserTab, css, open_tab, role, wait }
import ../rules/cockpit { Cockpit }
import ../rules/samples { board, cockpit_of, pins }
import ./pages { open_with, save_from_other_tab, saved_in, set_terms, small_cockpit }
import ../catalog/models { Model }

with test_tabs

const starting: List<Text> = [
  "Kestrel 72, 72, 160 mA, 40, None",
  "Wren 24, 24, 120 mA, 15, None",
  "Firefly 64, 64, 900 mA, 30, None",
]

fn rows(tab: BrowserTab) -> List<Text> {
  tab.texts(css(".price-list td")).chunks(6).list().map(cells => cells[..5].join(", "))
}

test "prices, caps and removals are saved, change no wiring, and can be undone" {
  tab = open_with(small_cockpit(), address: "/boards")
  expect rows(tab) == starting
  set_terms(tab, "Wren 24", "99999", cap: "0")
  tab.click("Remove design Kestrel 72")
  changed: List<Text> = ["Wren 24, 24, 120 mA, 99999, 0", starting[2]]
  expect rows(tab) == changed
  expect saved_in(tab).parts == small_cockpit().parts
  expect saved_in(tab).connections == small_cockpit().connections

  for _ in 0..2 { tab.click("Undo") }
  expect rows(tab) == starting and saved_in(tab) == small_cockpit()
  for _ in 0..2 { tab.click("Redo") }
  tab.reload()
  expect rows(tab) == changed
  set_terms(tab, "Wren 24", "1", cap: "99")
  expect rows(tab)[0] == "Wren 24, 24, 120 mA, 1, 99"
  set_terms(tab, "Wren 24", "1", cap: "")
  expect rows(tab)[0] == "Wren 24, 24, 120 mA, 1, None"
}

test "a price or a cap that's outside its limits is refused" {
  tab = open_with(small_cockpit(), address: "/boards")
  (price, cap) =
    each(("0", ""), ("100000", ""), ("", ""), ("2.5", ""), ("9", "-1"), ("9", "100"), ("9", "few"))
  set_terms(tab, "Wren 24", price, cap: cap)
  expect tab.is_visible("Save") and saved_in(tab) == small_cockpit()
}

test "one of my boards goes to the end of the list, with a name of its own and a price" {
  mine = [board("Spare", []), board("Bench", [pins(2, [:analog])])].list()
  tab = open_with(cockpit_of([], mine), address: "/boards")
  for (name, price) in [(" Pots ", "5"), ("pots", "5"), ("Knobs", "0"), (" ", "5")] {
    tab.click("Add one of my boards")
    tab.type("Board", "Bench")
    tab.type("Name", name)
    tab.type("Price", price)
    tab.click("Add")
    if name == "pots" {
      expect tab.texts(role(:alert)) == ["The price list already has the name “pots”."]
    }

    if name != " Pots " { tab.click("Cancel") }
    expect rows(tab) == starting + ["Pots, 2, 100 mA, 5, None"]
  }
}

fn add_board(tab: BrowserTab, model: Str, name: Str) {
  tab.click("Add board")
  tab.click(role(:button, model))
  tab.type("Name", name)
  tab.click("Add")
}

test "a board that's added in the place of the chosen one isn't copied for it" {
  set_time_limit(2m)
  first = open_tab("/boards")
  add_board(first, "Wren 24", "Spare")
  second = open_tab("/boards")
  second.click("Add one of my boards")
  second.type("Board", "Spare")
  second.type("Name", "Mine")
  second.type("Price", "5")
  first.click("Undo")
  add_board(first, "Firefly 64", "Overhead")

  second.click("Add")
  expect rows(first) == starting
  expect second.texts(css("dialog option:checked")) == ["Spare (removed or changed)"]
  expect second.texts(css("dialog .alert"))
    == ["The board “Spare” was removed or renamed in another tab. Choose again, or cancel."]
  second.type("Board", "Overhead")
  second.click("Add")
  expect rows(first) == starting + ["Mine, 64, 900 mA, 5, None"]
}

test "an emptied list stays empty, and there's nothing to add without a board" {
  tab = open_with(Cockpit.empty(), address: "/boards")
  for name in ["Kestrel 72", "Wren 24", "Firefly 64"] { tab.click("Remove design {name}") }
  tab.reload()
  expect tab.is_visible("No designs are listed.") and tab.is_disabled("Add one of my boards")
}

test "a design's form keeps what another tab has done meanwhile" {
  (position, is_heard) = (each(0, 1), each(true, false))
  var theirs = small_cockpit()
  theirs.change_prices(:set_terms(theirs.price_list().designs[position], 20, 3))
  tab = open_with(small_cockpit(), address: "/boards")
  tab.click("Edit design Wren 24")
  tab.type("Price", "16")
  save_from_other_tab(tab, theirs, is_heard: is_heard)
  tab.click("Save")
  expect tab.is_visible("Save") == (position == 1)
  expect saved_in(tab).price_list().designs.map(it => (it.price, it.cap))[..2]
    == if position == 1 { [(40, none), (20, 3)] } else { [(20, 3), (16, none)] }
}

test "a long list has pages, so that every design can be reached" {
  var it = small_cockpit()
  for number in 4..=26 {
    it.change_prices(:add(it.parts.boards[0].id, "D{number}", number))
  }

  tab = open_with(it, address: "/boards")
  tab.click("Next page")
  expect rows(tab) == ["D26, 10, 100 mA, 26, None"]
  tab.click("Remove design D26")
  expect rows(tab).size == 25
}

test "the link brings the list into view from above 24 boards, each time that it's followed" {
  set_time_limit(2m)
  many = List.filled_by(24, at => Model.kestrel.board("B{at}"))
  tab = open_with(cockpit_of([], many), address: "/boards")
  (width, height) = each((1280, 800), (360, 740))
  tab.resize(width, height)
  for _ in 0..2 {
    expect tab.bounding_box(css(".price-list h2")).y > F64(height)
    tab.click(role(:link, "Price list"))
    wait(1s)
    (bar, heading) =
      (tab.bounding_box(css(".shell > header")), tab.bounding_box(css(".price-list h2")))
    first = tab.bounding_box("Edit design Kestrel 72")
    expect heading.y >= max(0.0, bar.y + bar.height)

    // A phone has its links along the bottom.
    expect first.y + first.height <= F64(height - 80)
    tab.focus("Add board")
  }

  tab.set_printing(true)
  expect not tab.is_visible(role(:link, "Price list"))
}
