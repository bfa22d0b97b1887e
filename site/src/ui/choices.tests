// Every form that acts on a part, against each way that another tab can make it another part.
import test_tabs { BrowserTab, css }
import ../rules/boards { Board, Connector }
import ../rules/cockpit { Cockpit }
import ../rules/controls { Control, Panel }
import ../rules/parts { Parts }
import ../rules/samples { board, pins, revised }
import ./pages { open_with, save_from_other_tab, saved_in, show_panel, small_cockpit }

with test_tabs

// A form, and a part that it depends on.
table Use      | part: Str | accept: Str {
  pins_control | "TRIM"    | "Save"
  pins_board   | "B"       | "Save"
  pins_column  | "J1"      | "Save"
  pins_row     | "J2"      | "Save"
  move         | "P3"      | "Move"
  design       | "B"       | "Add"
  add_controls | "P3"      | "Add 1 control"
  rename_panel | "P3"      | "Save"
}

// A part that's put in another's place gets its id, which comes to the same as a rename.
type Upset = removed | renamed | swapped | unrelated

fn start() -> Cockpit {
  revised(small_cockpit(), parts => {
    parts.add_panel("P3")
    parts.add_board(board("B", List.filled(3, pins(4, [:input, :scan]))))
  })
}

fn fill_in(use: Use) -> BrowserTab {
  tab = open_with(start(), address: if use == :design { "/boards" } else { "/panels" })
  if use is :add_controls | :rename_panel { show_panel(tab, "P3") }
  (clicked, typed): (List<Text>, List<(Text, Text)>) = match use {
    :move => (["More for this panel", "Move controls", "Select TRIM"], [("To panel", "P3")])
    :design => (["Add one of my boards"], [("Board", "B"), ("Name", "Mine"), ("Price", "5")])
    :add_controls => (["Add controls"], [("Names", "HORN")])
    :rename_panel => (["More for this panel", "Rename panel"], [("Name", "Yoke")])
    else => (
      ["TRIM: Needs pins", "Choose pins"],
      [("Board", "B"), ("Grid row", "J2.1 · free"), ("Column for TRIM up", "J1.1 · free")],
    )
  }

  for target in clicked { tab.click(target) }
  for (field, text) in typed { tab.type(field, text) }
  tab
}

// Renames or removes each part whose name is listed.
fn renamed(before: Parts, changes: Map<Text, Text?>) -> Parts {
  var it = copy before
  it.panels = it.panels.filter_map(x => Panel { ..x, name: try new_name(x.name, changes) })
  it.panels[0].controls =
    it.panels[0].controls.filter_map(x => Control { ..x, name: try new_name(x.name, changes) })
  it.boards[1].connectors =
    it.boards[1].connectors.filter_map(x => Connector { ..x, name: try new_name(x.name, changes) })
  it.boards = it.boards.filter_map(x => Board { ..x, name: try new_name(x.name, changes) })
  it
}

fn new_name(name: Text, changes: Map<Text, Text?>) -> Text? { changes.get(name) else some(name) }

fn upset(use: Use, how: Upset) -> Cockpit {
  fellow: Text = match use.part {
    "TRIM" => "S1"
    "B" => "A"
    "P3" => "P2"
    else => "J3"
  }

  var changes = Map<Text, Text?>()
  match how {
    :removed => changes[use.part] = none
    :renamed => changes[use.part] = "Other"
    :swapped => (changes[use.part], changes[fellow]) = (fellow, use.part)
    :unrelated => changes[fellow] = "Other"
  }

  revised(start(), parts => parts = renamed(parts, changes))
}

test "a form acts on the part that was chosen, or names it and changes nothing" {
  set_time_limit(2m)
  (use, how, is_heard) = (each(Use.all), each(Upset.all), each(true, false))
  tab = fill_in(use)
  shown = tab.texts(css("dialog option:checked"))
  theirs = upset(use, how)
  save_from_other_tab(tab, theirs, is_heard: is_heard)

  // These forms belong to the part, and go with it.
  goes = how == :removed and use is :pins_control | :add_controls | :rename_panel
  if not (goes and is_heard) { tab.click(use.accept) }
  expect (saved_in(tab) == theirs) == (how != :unrelated)
  if how == :unrelated or goes {
    expect tab.count(css("dialog form")) == 0
    return
  }

  fate = if use == :pins_control { "changed" } else { "removed or renamed" }
  expect tab.has_text(css("dialog .alert"), "“{use.part}” was {fate} in another tab")
  now = tab.texts(css("dialog option:checked"))
  expect now.size == shown.size
  for at, text in shown { expect now[at].starts_with(text.cut_text(" · ").0) }
}
