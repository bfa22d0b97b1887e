// Names that could make two wires' labels read alike, wherever they're typed.
import json
import test_tabs { BrowserTab, css, open_tab, role }
import ../catalog/example
import ./pages { choose_file, saved_in, show_panel }

with test_tabs

fn rename_control(tab: BrowserTab, control: Str, name: Str) {
  for step in [control, "Edit"] { tab.click(step) }
  tab.type("Name", name)
  tab.click("Save")
}

test "a zero-width space or a soft hyphen doesn't make another name, and isn't saved" {
  set_time_limit(2m)
  tab = open_tab("/panels")
  show_panel(tab, "Radios")
  rename_control(tab, "XPDR: Needs pins", each("IDENT\u{200b}", "ID\u{ad}ENT"))
  expect tab.texts(role(:alert)) == ["The name “IDENT” is taken, and two labels would read alike."]
  tab.type("Name", "MODE\u{200b}")
  tab.click("Save")
  expect saved_in(tab).parts.panels[8].controls[9].name == "MODE"
}

test "a file's names stay as they are, even through a change to something else" {
  set_time_limit(2m)
  text = json.encode(example.trainer()).replace("XPDR", "IDENT\u{200b}").replace("J2", "J\u{ad}1")
  tab = open_tab("/")
  choose_file(tab, text)
  tab.click("Replace")
  expect json.encode(saved_in(tab)) == text

  for step in ["Boards", "Edit Bench"] { tab.click(step) }
  tab.type("Lamp limit in mA", "130")
  for step in ["Save", "Panels"] { tab.click(step) }
  show_panel(tab, "Radios")
  for step in [css(".mounted:nth-child(10)"), "Edit"] { tab.click(step) }
  tab.type("Positions", "5")
  tab.click("Save")
  (bench, selector) = (saved_in(tab).parts.boards[0], saved_in(tab).parts.panels[8].controls[9])
  expect (bench.limit, bench.connectors[1].name) == (130, "J\u{ad}1")
  expect (selector.positions, selector.name) == (5, "IDENT\u{200b}")
}

test "a file's doubled space lasts through a control's form, but not through Rename panel" {
  set_time_limit(2m)
  tab = open_tab("/")
  tab.click("Save file")
  text = tab.downloads()[0].text()
  choose_file(tab, text.replace(`"Radios"`, `"Radio  stack"`).replace(`"TX"`, `"TX  ON"`))
  for step in ["Replace", "Panels"] { tab.click(step) }
  show_panel(tab, "Radio stack")
  for step in [css(".mounted:nth-child(11)"), "Edit"] { tab.click(step) }
  tab.type("Current in mA", "15")
  tab.click("Save")
  radios = saved_in(tab).parts.panels[8]
  expect radios.name == "Radio  stack"
  expect (radios.controls[10].name, radios.controls[10].milliamps) == ("TX  ON", 15)

  for step in ["More for this panel", "Rename panel", "Save"] { tab.click(step) }
  expect saved_in(tab).parts.panels[8].name == "Radio stack"
}

test "a board's name is in quotes on the labels that would read alike, and on no others" {
  set_time_limit(2m)
  tab = open_tab("/boards")
  for (board, field, name) in [
    ("Bench", "Name", "Main Top"),
    ("Left", "Name", "Main"),
    ("Main", "Name of connector 1", "Top J1"),
  ] {
    tab.click("Edit {board}")
    tab.type(field, name)
    tab.click("Save")
  }

  tab.click(role(:link, "Labels"))
  all = tab.texts(css(".label"))
  expect all.count(it => it == "“Main Top” J1.7 NOSE Gear and flaps") == 2
  expect all.count(it => it.starts_with("“Main” Top J1.7 Grid column CB 01,")) == 2
  expect all.has("Right J5.1 GO AROUND Throttles") and all.has("Main Top J3.1 LAMP TEST Warnings")
}

test "a design's name that's taken is refused with no word of labels" {
  set_time_limit(2m)
  tab = open_tab("/boards")
  tab.click("Add one of my boards")
  tab.type("Name", "wren 24")
  tab.type("Price", "5")
  tab.click("Add")
  expect tab.texts(role(:alert)) == ["The price list already has the name “wren 24”."]
}
