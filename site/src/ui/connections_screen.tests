import random { Rng }
import test_tabs { BrowserTab, css, in_row, open_tab, role, wait }
import ../catalog/example
import ../rules/samples { board, cockpit_of, lead_of, pin, pins, revised, toggles, wire }
import ./pages { open_plans, open_with, save_from_other_tab, saved_in, small_cockpit, tick_all }

with test_tabs

fn search(tab: BrowserTab, words: Str) {
  tab.type("Search", words)
  wait(1s)
}

fn tally(tab: BrowserTab) -> List<Text> { tab.texts(css(".tally")) }

test "every lead has a line, with both of its ends" {
  var it = small_cockpit()
  it.solder([lead_of(it, "S2")])
  tab = open_with(it, address: "/connections")
  expect tab.texts(css("tbody tr:has(.badge)")) == [
    "S1 P1 Toggle switch A J1.3 Row J1.1 Planned",
    "S2 P1 Toggle switch A J1.4 Row J1.1 Soldered",
    "S3 P1 Toggle switch A J1.4 Row J1.2 Planned",
    "FIRE P1 Lamp, 40 mA A J1.6 J1 GND Planned",
    "TRIM up P1 Three-way switch Needs pins",
    "TRIM down P1 Three-way switch Needs pins",
    "FUEL P2 Dial or lever A J2.2 J2 GND and 5V Planned",
  ]
}

test "the lines that are ticked are marked as soldered, and then let go" {
  tab = open_with(small_cockpit(), address: "/connections")
  for name in ["S3", "FUEL", "TRIM up"] { tab.click(in_row(name, role(:checkbox))) }
  tab.click("Mark soldered")
  it = saved_in(tab)
  expect it.soldered().map(made => made.lead) == [lead_of(it, "S3"), lead_of(it, "FUEL")]
  expect not tab.is_visible("Mark soldered")
  tab.click(in_row("S3", role(:checkbox)))
  tab.click("Mark not soldered")
  expect saved_in(tab).soldered().map(made => made.lead) == [lead_of(it, "FUEL")]
}

test "ticks last through searches, and are marked together in one step" {
  set_time_limit(2m)
  tab = open_tab("/connections")
  for name in ["GO AROUND", "AP DISC"] {
    search(tab, name)
    tab.click("Select {name}")
  }

  shown = tally(tab)
  tab.click("Mark soldered")
  expect saved_in(tab).soldered().size == 35
  expect shown == ["2 ticked, 1 hidden"] and tally(tab).is_empty()
  expect not tab.is_checked("Select AP DISC")
  tab.click("Undo")
  tab.click("Take the marks off")
  expect saved_in(tab) == example.trainer()
}

test "the heading's box takes only the lines that match, and clearing takes every tick" {
  set_time_limit(2m)
  tab = open_tab("/connections")
  tab.click("Select NOSE")
  search(tab, "SWAP")
  tab.click(tick_all)
  expect tally(tab) == ["5 ticked, 1 hidden"]
  tab.click(tick_all)
  expect tally(tab) == ["1 ticked, 1 hidden"]
  search(tab, "")
  expect tab.is_checked("Select NOSE") and tally(tab) == ["1 ticked, 0 hidden"]
  tab.click("Clear all ticks")
  expect not tab.is_checked("Select NOSE") and tally(tab).is_empty()
  expect tab.texts(in_row("NOSE", css(".badge"))) == ["Soldered"] and tab.is_disabled("Undo")
}

test "Shift ticks a run of lines, and the heading's box is there on a phone too" {
  tab = open_with(small_cockpit(), address: "/connections")
  tab.resize(each(1280, 360), 1600)
  tab.click("Select S1")
  tab.key_down("shift")
  tab.click("Select S3")
  tab.key_up("shift")
  expect tally(tab) == ["3 ticked, 0 hidden"] and not tab.is_checked(tick_all)
  tab.click(tick_all)
  expect tally(tab) == ["7 ticked, 0 hidden"] and not tab.overflows_horizontally(css("html"))
}

test "a Mark button says which ticks it couldn't act on, even before another tab's change is heard" {
  tab = open_with(small_cockpit(), address: "/connections")
  for name in ["S1", "S2", "FIRE", "TRIM up"] { tab.click("Select {name}") }
  removed = lead_of(small_cockpit(), "S2").control
  var theirs = revised(small_cockpit(), parts => parts.remove_control(removed))
  moved = wire(theirs, "FIRE", :direct(pin(1, 7)))
  theirs.rewire_control(moved.lead.control, [moved], false)
  save_from_other_tab(tab, theirs, is_heard: false)

  tab.click("Mark soldered")
  expect saved_in(tab).soldered().map(made => made.lead) == [lead_of(theirs, "S1")]
  expect tab.is_visible("2 lines have changed since they were ticked, so they were left alone.")
  expect tab.is_visible("1 line has no pins, so it wasn't marked.")
}

test "ticks are kept if their marks are refused" {
  tab = open_with(small_cockpit(), address: "/connections")
  save_from_other_tab(tab, small_cockpit())
  tab.click("Select S1")
  tab.store(:unsent, "cockpit", "oops")
  tab.set_storage_full(true)
  tab.click(each("Mark soldered", "Mark not soldered"))
  expect tab.has_text(css(".toasts"), "the browser has no room") and tab.is_checked("Select S1")
}

type Step = tick | heading | search | filter | sort | clear | leave | other_tab | mark

type LineChange = lamp_at_pin_6 | lamp_at_pin_7 | lamp_unwired | mark_flipped

// In another tab, FIRE gets another pin or none, or S1's mark changes.
fn change_a_line(tab: BrowserTab, edit rng: Rng, is_heard: Bool) {
  var theirs = saved_in(tab)
  (lamp, switch) = (lead_of(theirs, "FIRE"), lead_of(theirs, "S1"))
  change = LineChange.all[rng.below(LineChange.all.size)]
  if change != :mark_flipped { theirs.unsolder([lamp]) }
  match change {
    :lamp_at_pin_6 =>
      theirs.rewire_control(lamp.control, [wire(theirs, "FIRE", :direct(pin(1, 6)))], false)
    :lamp_at_pin_7 =>
      theirs.rewire_control(lamp.control, [wire(theirs, "FIRE", :direct(pin(1, 7)))], false)
    :lamp_unwired => theirs.rewire_control(lamp.control, [], false)
    :mark_flipped if theirs.connection(switch)?.is_soldered == true => theirs.unsolder([switch])
    :mark_flipped => theirs.solder([switch])
  }

  save_from_other_tab(tab, theirs, is_heard: is_heard)
}

test "whatever is done between a tick and a Mark button, it acts on that line or says why not" {
  set_time_limit(4m)
  var rng = random.new(each(0..8)), ticked = List<Line>()
  tab = open_with(small_cockpit(), address: "/connections")
  for turn in 0..24 {
    all = connection_table.lines(saved_in(tab))
    shown = all.filter(line => tab.is_visible("Select {line.control}"))
    for line in shown {
      expect tab.is_checked("Select {line.control}") == ticked.any(it => it.lead == line.lead)
    }

    hidden = ticked.count(it => not shown.any(line => line.lead == it.lead))
    match if turn % 3 == 0 { :tick } else { Step.all[rng.below(Step.all.size)] } {
      :tick => if shown.get(rng.below(max(1, shown.size))) is some(line) {
        was_ticked = ticked.any(it => it.lead == line.lead)
        tab.click("Select {line.control}")
        if was_ticked { ticked.retain(it => it.lead != line.lead) } else { ticked.push(line) }
      }
      :heading => if not shown.is_empty() {
        were_ticked = ticked.size - hidden == shown.size
        tab.click(tick_all)
        ticked.retain(it => not shown.any(line => line.lead == it.lead))
        if not were_ticked { ticked.extend(shown) }
      }
      :search => search(tab, ["", "", "P1", "TRIM", "FUEL", "Toggle", "nothing"][rng.below(7)])
      :filter => {
        search(tab, "")
        tab.click(css("button[aria-label^='Filter by Status']"))
        tab.click(css("[popover]:popover-open label", showing: "Planned"))
        tab.press("escape")
      }
      :sort => tab.click(role(:button, "Pin"))
      :clear => if not ticked.is_empty() and rng.below(2) == 0 {
        tab.click("Clear all ticks")
        ticked.clear()
      }
      :leave => if rng.below(2) == 0 {
        for screen in ["Labels", "Connections"] { tab.click(role(:link, screen)) }
        ticked.clear()
      }
      :other_tab => change_a_line(tab, edit rng, true)
      :mark => if not ticked.is_empty() {
        (said, is_soldered) = (tally(tab), rng.below(3) > 0)
        if rng.below(2) == 0 { change_a_line(tab, edit rng, false) }
        var expected = saved_in(tab)
        same = connection_table.lines(expected).filter(line => ticked.has(line))
        leads = same.map(line => line.lead)
        if is_soldered { expected.solder(leads) } else { expected.unsolder(leads) }

        wait(20s)  // Earlier warnings go.
        tab.click(if is_soldered { "Mark soldered" } else { "Mark not soldered" })
        expect saved_in(tab) == expected and said == ["{ticked.size} ticked, {hidden} hidden"]
        expect tab.screen().contains("left alone") == (same.size < ticked.size)
        expect tab.screen().contains("no pins") == (is_soldered and same.any(it => it.pin == ""))
        ticked.clear()
      }
    }
  }
}

test "the download has the lines that were searched for" {
  tab = open_with(small_cockpit(), address: "/connections")
  tab.type("Search", "fire")
  wait(1s)
  tab.click("Download CSV")
  expect tab.downloads()[0].body.utf8()
    == "\u{feff}Panel,Control,Kind,Board,Pin,Other side,Status\r\nP1,FIRE,\"Lamp, 40 mA\",A,J1.6,J1 GND,Planned\r\n"
}

test "a printout has the table without its toolbar, and says if it's only a part" {
  tab = open_with(small_cockpit(), address: "/connections")
  expect tab.is_visible("Search") and tab.texts(css("h1")) == ["Connections"]
  tab.type("Search", "P2")
  wait(1s)
  tab.set_printing(true)
  expect not tab.is_visible("Search") and tab.is_visible("J2.2")
  expect tab.texts(css("h1")) == ["Connections (filtered)"]
}

test "a whole cockpit's lines are all printed, however long the table" {
  set_time_limit(2m)
  it = example.trainer()
  tab = open_with(it, address: "/connections")
  tab.set_printing(true)
  expect tab.texts(css("tbody tr:has(.badge)")) == connection_table.lines(it).map(line => {
    cells = [
      line.control,
      line.panel,
      line.kind,
      line.board,
      line.pin,
      line.other_side,
      line.status,
    ]
    cells.filter(cell => cell != "").join(" ")
  })
}

test "a line that a repack moves after it's ticked isn't locked at its new pin" {
  plain = [pins(2, [:input])].list()
  var it = cockpit_of([toggles(2)], [board("A", plain), board("B", plain)])
  it.rewire([wire(it, "S1", :direct(pin(1, 2))), wire(it, "S2", :direct(pin(1, 1)), on_board: 1)])
  tab = open_with(it, address: "/connections")
  tab.click(in_row("S1", role(:checkbox)))
  open_plans(tab)
  tab.click("Use this plan: Repack what isn't soldered")
  tab.click("Mark soldered")
  expect saved_in(tab).soldered().is_empty()
  expect tab.is_visible("1 line has changed since it was ticked, so it was left alone.")
}

// What another tab does to S1, or in the last case to S2.
type TheirChange = other_column | other_row | wired_direct | other_board | renamed | s2_renamed

test "a tick marks or unlocks only the connection that was ticked, whatever happens meanwhile" {
  set_time_limit(2m)
  (was_soldered, change) = (each(false, true), each(TheirChange.all))
  var it = small_cockpit()
  if was_soldered { it.solder(it.parts.leads()) }
  tab = open_with(it, address: "/connections")
  for name in ["S1", "FUEL"] { tab.click(in_row(name, role(:checkbox))) }

  it = revised(small_cockpit(), parts => {
    parts.add_board(board("B", [pins(8, [:input, :scan])]))
    if change == :renamed { parts.panels[0].controls[0].name = "HORN" }
    if change == :s2_renamed { parts.panels[0].controls[1].name = "HORN" }
  })

  moved = match change {
    :other_column => wire(it, "S1", :grid(pin(1, 1), pin(1, 5)))
    :other_row => wire(it, "S1", :grid(pin(1, 2), pin(1, 3)))
    :wired_direct => wire(it, "S1", :direct(pin(1, 3)))
    :other_board => wire(it, "S1", :grid(pin(1, 1), pin(1, 3)), on_board: 1)
    :renamed | :s2_renamed => it.connections[0]
  }

  it.rewire_control(moved.lead.control, [moved], false)
  if was_soldered { it.solder(it.parts.leads()) }
  save_from_other_tab(tab, it)
  tab.click(if was_soldered { "Mark not soldered" } else { "Mark soldered" })

  marked = saved_in(tab).connections.filter(made => made.is_soldered != was_soldered)
  expect Set.of(marked.map(made => made.lead))
    == Set.of([lead_of(it, "FUEL")].list() + if change == :s2_renamed { [moved.lead] } else { [] })
}

test "a long name for a connector doesn't hide the pin's number" {
  it = revised(
    small_cockpit(),
    parts => parts.boards[0].connectors[0].name = "Upper left ribbon header",
  )
  tab = open_with(it, address: "/connections")
  expect tab.is_visible("Upper left ribbon header.3")
  expect not tab.overflows_horizontally(css("td:has(.pin-name)"))
}

test "no cell is cut off, however long the names" {
  set_time_limit(2m)
  long = each("Captain side console main board", "W".repeat(32))
  it = revised(small_cockpit(), parts => {
    (parts.panels[0].name, parts.panels[0].controls[4].name) = (long, long)
    (parts.boards[0].name, parts.boards[0].connectors[0].name) = (long, long)
    parts.panels[0].controls[3].kind = :dimmed_lamp
  })

  tab = open_with(it, address: "/connections")
  for width in [1280, 800, 360] {
    tab.resize(width, 900)
    expect tab.is_visible("{long}.3") and not tab.overflows_horizontally(css("td"))
  }

  // This is the width of a sheet of A4, within its margins.
  tab.resize(718, 900)
  tab.set_printing(true)
  printed = tab.bounding_box(css("table"))
  expect printed.x + printed.width <= 718.0 and not tab.overflows_horizontally(css("td"))
}
