import test_tabs { BrowserTab, css, open_tab }
import ./pages { add_panel, set_terms }

with test_tabs

// The form is open with this problem, and the example hasn't been changed.
fn expect_refusal(tab: BrowserTab, problem: Str) {
  expect tab.texts(css("dialog form .alert")) == [problem]
  expect tab.stored(:unsent, "cockpit") is none
}

test "a form shows its latest problem, and opens again without it" {
  set_time_limit(2m)
  tab = open_tab("/panels")
  add_panel(tab, "")
  expect_refusal(tab, "Give it a name of 1 to 32 characters.")
  tab.type("Name", "radios")
  tab.click("Add")
  expect_refusal(tab, "The name “radios” is taken, and two labels would read alike.")
  for step in ["Cancel", "Add panel"] { tab.click(step) }
  expect tab.value("Name") == "" and tab.count(css("dialog .alert")) == 0
}

test "a range of names that counts down, or is too long, is refused" {
  set_time_limit(2m)
  tab = open_tab("/panels")
  tab.click("Add controls")
  for (typed, problem) in [
    ("CB 3..1", "“CB 3..1” counts down. Put the lower number first."),
    ("CB 1..201", "Add up to 200 controls at a time."),
  ] {
    tab.type("Names", typed)
    tab.click("Add")
    expect_refusal(tab, problem)
  }
}

test "a board's form asks for its limit before a connector's name" {
  set_time_limit(2m)
  tab = open_tab("/boards")
  tab.click("Edit Right")
  for (field, problem) in [
    ("Name of connector 1", "Give each connector a name of 1 to 32 characters."),
    ("Lamp limit in mA", "Say how much current its lamps may draw."),
  ] {
    tab.type(field, "")
    tab.click("Save")
    expect_refusal(tab, problem)
  }
}

test "a design's form asks for its price" {
  set_time_limit(2m)
  tab = open_tab("/boards")
  set_terms(tab, "Wren 24", "")
  expect_refusal(tab, "Give it a price from 1 to 99999.")
}
