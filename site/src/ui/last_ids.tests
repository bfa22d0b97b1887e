// Files whose hidden numbers are as high as they can go.
import json
import test_tabs { open_tab, role, wait }
import ../catalog/example
import ../rules/boards { ConnectorId }
import ../rules/cockpit { Cockpit }
import ../rules/parts { Parts }
import ../rules/samples { board, cockpit_of, lamps, pins, revised }
import ./pages { choose_file, open_with, saved_in, show_panel, totals }

with test_tabs

const reason =
  "Nothing was added, since this cockpit has run out of the numbers that tell its parts apart."

test "with no id left, adding a part is refused with a reason, and the rest still works" {
  set_time_limit(3m)
  text = json.encode(example.trainer()).replace(`"next_id":185`, `"next_id":9223372036854775807`)
  tab = open_tab("/")
  choose_file(tab, text)
  tab.click("Replace")
  for (screen, form, field, accept) in [
    ("Boards", "Add board", "Name", "Add"),
    ("Panels", "Add panel", "Name", "Add"),
    ("Panels", "Add controls", "Names", "Add 1 control"),
  ] {
    tab.click(role(:link, screen))
    tab.click(form)
    tab.type(field, "New")
    tab.click(accept)
    expect tab.texts(role(:alert)) == [reason] and json.encode(saved_in(tab)) == text
    tab.click("Cancel")
  }

  show_panel(tab, "Throttles")
  tab.click("Mark all soldered")
  tab.visit("/")
  expect totals(tab)[1] == "43 of 181"
}

test "with no id left, an order is shown, and using it is refused with a reason" {
  it = revised(cockpit_of([lamps(70, 10)], []), parts => parts.next_id = Int.max_value())
  tab = open_with(it, address: "/boards")
  tab.click("Find boards to buy")
  wait(100ms)
  tab.click("Add the boards and use this plan: Leave the rest in place")
  expect tab.is_visible(reason) and saved_in(tab) == it
}

test "whatever a file's ids are, each thing is added if there are ids for it, or else refused" {
  set_time_limit(2m)
  (first_id, left) = each(
    (Int.min_value(), 9),
    (Int.max_value() - 2, 0),
    (Int.max_value() - 4, 2),
    (Int.max_value() - 6, 4),
    (Int.max_value() - 7, 5),
  )
  var listed = Parts { next_id: first_id }, mine = board("A", [pins(1, [:input])]), spare = left
  mine.connectors[0].id = ConnectorId(if left == 9 { Int.min_value() } else { Int.max_value() })
  listed.add_panel("P1")
  listed.add_board(mine)
  tab = open_with(Cockpit(listed), address: "/boards")

  additions: List<(List<Text>, Text, Text, Text, Int)> = [
    (["Edit A", "Add connector"], "Name of connector 2", "AUX", "Save", 0),
    (["Add board"], "Name", "B", "Add", 1),
    (["Panels", "Add controls"], "Names", "S1..3", "Add 3 controls", 3),
    (["Add panel"], "Name", "P2", "Add", 1),
  ]
  for (steps, field, name, accept, needed) in additions {
    before = saved_in(tab)
    for step in steps { tab.click(step) }
    tab.type(field, name)
    tab.click(accept)
    expect (saved_in(tab) != before) == (needed <= spare)
    if needed <= spare {
      spare -= needed
    } else {
      expect tab.texts(role(:alert)) == [reason]
      tab.click("Cancel")
    }
  }
}
