// Files whose hidden numbers are as high as they can go.
import json
import test_tabs { open_tab, role, wait }
import ../catalog/example
import ../rules/parts { Parts }
import ../rules/samples { cockpit_of, lamps }
import ./pages { choose_file, open_with, saved_in, show_panel, totals }

with test_tabs

const reason =
  "Nothing was added, since this cockpit has run out of the numbers that tell its parts apart."

test "with no id left, adding a part is refused with a reason, and the rest still works" {
  set_time_limit(3m)
  text = json.encode(example.trainer()).replace(`"next_id":185`, `"next_id":9223372036854775807`)
  tab = open_tab("/")
  choose_file(tab, text)
  tab.click("Replace")
  for (screen, form, field, accept) in [
    ("Boards", "Add board", "Name", "Add"),
    ("Panels", "Add panel", "Name", "Add"),
    ("Panels", "Add controls", "Names", "Add 1 control"),
  ] {
    tab.click(role(:link, screen))
    tab.click(form)
    tab.type(field, "New")
    tab.click(accept)
    expect tab.texts(role(:alert)) == [reason] and json.encode(saved_in(tab)) == text
    tab.click("Cancel")
  }

  show_panel(tab, "Throttles")
  tab.click("Mark all soldered")
  tab.visit("/")
  expect totals(tab)[1] == "43 of 181"
}

test "with no id left, an order is shown, and using it is refused with a reason" {
  var it = cockpit_of([lamps(70, 10)], [])
  it.revise(Parts { ..it.parts, next_id: Int.max_value() })
  tab = open_with(it, address: "/boards")
  tab.click("Find boards to buy")
  wait(100ms)
  tab.click("Add the boards and use this plan: Leave the rest in place")
  expect tab.is_visible(reason) and saved_in(tab) == it
}
