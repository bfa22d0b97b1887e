import test_tabs { BrowserTab, css, open_tab, role }
import ../rules/samples { board, cockpit_of, control, lead_of, pin, pins, revised, wire }
import ./pages { open_with, save_from_other_tab, saved_in, show_panel, small_cockpit }

with test_tabs

test "a switch is put in the grid by hand, but not where another is" {
  tab = open_with(small_cockpit(), address: "/panels")
  tab.click("S3: Planned")
  tab.click("Choose pins")
  tab.type("Grid row", "J1.1 · Grid row (P1)")
  tab.click("Save")
  expect tab.texts(role(:alert)) == ["S3 can't go there. S2 has that row and column."]
  tab.type("Column for S3", "J1.5 · free")
  tab.click("Save")
  expect tab.texts(css(".leads .pin-name")) == ["A J1.1 × J1.5"]
  expect tab.texts(css(".crossing")) == ["S1", "S2", "S3"]
}

test "a planned connection gives way if asked to, and a soldered one doesn't" {
  is_locked = each(false, true)
  tab = open_with(small_cockpit(), address: "/panels")
  if is_locked { tab.click("Mark all soldered") }
  tab.click("TRIM: Needs pins")
  tab.click("Choose pins")
  tab.type("Pin for TRIM up", "J1.6 · FIRE (P1)")
  tab.type("Pin for TRIM down", "J1.7 · free")
  tab.click("Clear planned connections that are in the way")
  tab.click("Save")
  if is_locked {
    expect tab.texts(role(:alert)) == ["TRIM up can't go there. FIRE uses that pin."]
    expect saved_in(tab).connections.size == 5
  } else {
    expect tab.texts(css(".leads .pin-name")) == ["A J1.6", "A J1.7"]
    expect tab.is_visible("FIRE: Needs pins") and tab.is_visible("S1: Planned")
  }
}

test "a lead that's soldered is locked in the form, while its partner can move" {
  tab = open_with(small_cockpit(), address: "/panels")
  tab.click("TRIM: Needs pins")
  tab.click("Choose pins")
  tab.type("Pin for TRIM up", "J1.5 · free")
  tab.click("Save")
  tab.click("TRIM up is soldered")
  tab.click("Choose pins")
  expect tab.is_disabled("Pin for TRIM up")
    and tab.is_disabled("Grid row")
    and tab.is_disabled("Board")
  tab.type("Pin for TRIM down", "J1.8 · free")
  tab.click("Save")
  expect tab.texts(css(".leads .pin-name")) == ["A J1.5", "A J1.8"]
}

test "a push encoder is moved to another board, where only its button joins a row" {
  versatile = [pins(4, [:input, :scan, :encoder])].list()
  tab = open_with(
    cockpit_of([[control("HDG", :push_encoder)]], [board("A", versatile), board("B", versatile)]),
    address: "/panels",
  )
  tab.click("HDG: Needs pins")
  tab.click("Choose pins")
  tab.type("Board", "B")
  tab.type("Grid row", "J1.1 · free")
  tab.type("Pin for HDG A", "J1.2 · free")
  tab.type("Pin for HDG B", "J1.3 · free")
  tab.type("Column for HDG push", "J1.4 · free")
  tab.click("Save")
  expect tab.texts(css(".leads .pin-name")) == ["B J1.2", "B J1.3", "B J1.1 × J1.4"]
}

test "a choice that's lost is named before another tab's change to the control" {
  tab = open_with(small_cockpit(), address: "/panels")
  tab.click("FIRE: Planned")
  tab.click("Choose pins")
  theirs = revised(small_cockpit(), parts => {
    parts.boards[0].name = "Z"
    parts.panels[0].controls[3].milliamps = 30
  })

  save_from_other_tab(tab, theirs)
  tab.click("Save")
  expect tab.texts(role(:alert))
    == ["The board “A” was removed or renamed in another tab. Choose again, or cancel."]
  tab.type("Board", "Z")
  tab.click("Save")
  expect tab.texts(role(:alert))
    == ["“FIRE” was changed in another tab. Cancel, and edit it again, to keep that change."]
  expect saved_in(tab) == theirs
}

test "a form that was left open doesn't take away a pin that another tab has chosen" {
  tab = open_with(small_cockpit(), address: "/panels")
  tab.click("TRIM: Needs pins")
  tab.click("Choose pins")
  tab.type("Pin for TRIM up", "J1.5 · free")
  var theirs = small_cockpit()
  theirs.rewire(theirs.planned() + [wire(theirs, "TRIM", :direct(pin(1, 8)), index: 1)])
  save_from_other_tab(tab, theirs)
  tab.click("Save")
  expect saved_in(tab) == theirs
  expect tab.texts(role(:alert))
    == ["“TRIM” was changed in another tab. Cancel, and edit it again, to keep that change."]
}

// Opens the form for one of the example's Radios, and chooses a pin.
fn choose_on_radios(name: Str, on_board: Str, at: Str) -> BrowserTab {
  tab = open_tab("/panels")
  show_panel(tab, "Radios")
  tab.click("{name}: Needs pins")
  tab.click("Choose pins")
  tab.type("Board", on_board)
  tab.type("Pin for {name}", "{at} · free")
  tab
}

test "a lamp is refused another panel's connector, and a board that it would take past its limit" {
  set_time_limit(2m)
  tab = open_tab("/panels")
  show_panel(tab, "Radios")
  tab.click("TX: Needs pins")
  choose_lamps_for_tx(tab, 281, "J1.24")
  expect tab.texts(css("dialog .alert"))
    == ["TX can't go there. That connector belongs to Warnings."]
  tab.type("Pin for TX", "J2.1 · free")
  tab.click("Save")
  expect tab.texts(css("dialog .alert"))
    == ["TX can't go there. The board's lamps would draw 901 mA, which is over its limit."]
  tab.click("Cancel")

  choose_lamps_for_tx(tab, 280, "J2.1")
  expect tab.texts(css(".leads .pin-name")) == ["Lamps J2.1"]
  tab.click(role(:link, "Boards"))
  expect tab.texts(css("[aria-label=Lamps] .reading")) == ["900 of 900 mA"]
}

// Gives TX this current, and then asks for this pin of the board Lamps.
fn choose_lamps_for_tx(tab: BrowserTab, milliamps: Int, at: Str) {
  tab.click("Edit")
  tab.type("Current in mA", "{milliamps}")
  for step in ["Save", "Choose pins"] { tab.click(step) }
  tab.type("Board", "Lamps")
  tab.type("Pin for TX", "{at} · free")
  tab.click("Save")
}

test "a pin is refused once its connector has traded names, until another is chosen" {
  set_time_limit(2m)
  first = choose_on_radios("IDENT", "Right", "J4.1")
  second = open_tab("/boards")
  second.click("Edit Right")
  second.type("Name of connector 4", "J5")
  second.type("Name of connector 5", "J4")
  second.click("Save")
  before = saved_in(second)

  first.click("Save")
  expect saved_in(first).connection(lead_of(before, "IDENT")) is none and saved_in(first) == before
  expect first.texts(css("dialog .alert"))
    == ["The connector “J4” was removed or renamed in another tab. Choose again, or cancel."]
  expect first.texts(css("dialog option:checked"))
    == ["Right", "None, wired direct", "J4.1 (removed or changed)"]
  first.type("Pin for IDENT", "J1.1 · free")
  first.click("Save")
  expect first.texts(css(".leads .pin-name")) == ["Right J1.1"]
}

test "a pin is refused once another connector has taken the place of its own" {
  set_time_limit(2m)
  first = choose_on_radios("TX", "Lamps", "J5.1")
  second = open_tab("/boards")
  for step in ["Edit Lamps", "Remove connector 5", "Save", "Edit Lamps", "Add connector"] {
    second.click(step)
  }

  second.type("Name of connector 5", "AUX")
  for step in ["What the pins of connector 5 can do", "Lamp on all of AUX", "Save"] {
    second.click(step)
  }

  first.click("Save")
  expect first.texts(css(".leads .pin-name")).is_empty()
  expect first.texts(css("dialog .alert"))
    == ["The connector “J5” was removed or renamed in another tab. Choose again, or cancel."]
  first.type("Pin for TX", "AUX.1 · free")
  first.click("Save")
  expect first.texts(css(".leads .pin-name")) == ["Lamps AUX.1"]
}

test "a board or a row that solder locks can be chosen again once it's renamed" {
  var it = small_cockpit()
  it.rewire(it.planned() + [wire(it, "TRIM", :grid(pin(1, 2), pin(1, 5)))])
  it.solder([lead_of(it, "TRIM")])
  tab = open_with(it, address: "/panels")
  tab.click("TRIM: Needs pins")
  tab.click("Choose pins")
  tab.type("Column for TRIM down", "J1.7 · free")

  is_board = each(true, false)
  it = revised(it, parts => {
    if is_board { parts.boards[0].name = "Z" } else { parts.boards[0].connectors[0].name = "X" }
  })

  save_from_other_tab(tab, it)
  tab.click("Save")
  expect saved_in(tab) == it

  if is_board { tab.type("Board", "Z") } else { tab.type("Grid row", "X.2 · Grid row (P1)") }
  expect tab.is_disabled("Board") and tab.is_disabled("Grid row")
  tab.type("Column for TRIM down", if is_board { "J1.7 · free" } else { "X.7 · free" })
  tab.click("Save")
  expect tab.texts(css(".leads .pin-name"))[1]
    == if is_board { "Z J1.2 × J1.7" } else { "A X.2 × X.7" }
}

test "the form stays open, and names the board, when the last one is removed" {
  tab = open_with(small_cockpit(), address: "/panels")
  tab.click("S1: Planned")
  tab.click("Choose pins")
  var theirs = revised(small_cockpit(), parts => parts.boards = [])
  save_from_other_tab(tab, theirs)
  expect tab.texts(css("dialog option:checked"))[0] == "A (removed)"
  tab.click("Save")
  expect saved_in(tab) == theirs
    and tab.texts(css("dialog .alert"))
      == ["The board “A” was removed or renamed in another tab. Choose again, or cancel."]

  // The control has lost its pins with that board, which doesn't stop it from getting others.
  theirs = revised(theirs, parts => parts.add_board(board("B", [pins(2, [:input])])))
  save_from_other_tab(tab, theirs)
  tab.type("Board", "B")
  tab.type("Pin for S1", "J1.2 · free")
  tab.click("Save")
  expect tab.texts(css(".leads .pin-name")) == ["B J1.2"]
}
