import json
import random
import ../reports/wording
import ./random_cockpits { hand_wired }
import ./samples { board, cockpit_of, control, lead_of, move_of, pin, pins, revised, toggles, wire }

// P1 has S1 and S2 on J1, S3 in a grid across J2 and J3, and S4 on J3. Half of TRIM is on J4.
fn bench() -> Cockpit {
  var it = cockpit_of(
    [toggles(5) + [control("TRIM", :three_way)], [control("s5", :button)], []],
    [board("A", List.filled(4, pins(4, [:input, :scan])))],
  )
  it.rewire([
    wire(it, "S1", :direct(pin(1, 1))),
    wire(it, "S2", :direct(pin(1, 2))),
    wire(it, "S3", :grid(pin(2, 1), pin(3, 1))),
    wire(it, "S4", :direct(pin(3, 2))),
    wire(it, "TRIM", :direct(pin(4, 1)), index: 1),
  ]) catch _ {
    panic("the sample breaks a rule")
  }

  it
}

fn listed(it: Cockpit) -> List<Text> {
  it.parts.panels.map(panel => panel.control_names().join(" "))
}

// Why the move is refused, in which case nothing may have changed.
fn complaint(before: Cockpit, wanted: Move) -> Text? {
  var after = copy before
  after.move_controls(wanted) catch refusal {
    if after != before { panic("a move that was refused changed something") }
    return wording.explain(before.parts, refusal)
  }

  none
}

test "controls go to the end of the new panel in the order that they had, with their pins" {
  var it = bench()
  it.move_controls(move_of(it, ["TRIM", "S2", "S1"], "P2"))
  expect listed(it) == ["S3 S4 S5", "s5 S1 S2 TRIM", ""]
  expect it.connection(lead_of(it, "S2"))?.route == :direct(pin(1, 2))
  expect it.connection(lead_of(it, "TRIM")) is none
  expect it.connection(lead_of(it, "TRIM", index: 1))?.route == :direct(pin(4, 1))
}

test "a control doesn't leave a connector that another stays on, even by one side of a grid" {
  it = bench()
  expect complaint(it, move_of(it, ["S1", "TRIM"], "P3"))
    == "S1 shares A J1 with S2, and two panels can't share a connector. Tick all that's on it, or first use Choose pins to take S1 off it."
  expect complaint(it, move_of(it, ["S3"], "P3"))?.starts_with("S3 shares A J3 with S4,") == true
  expect complaint(it, move_of(it, ["S4"], "P3"))?.starts_with("S4 shares A J3 with S3,") == true
  expect complaint(it, move_of(it, ["S3", "S4"], "P3")) is none
}

test "a control that's soldered, even in part, stays, but it doesn't hold the others back" {
  var it = bench()
  it.solder([lead_of(it, "TRIM", index: 1)])
  expect complaint(it, move_of(it, ["S5", "TRIM"], "P3"))
    == "TRIM down is soldered to A J4.1, so it can't move to another panel. Mark it as not soldered first."
  expect complaint(it, move_of(it, ["S1", "S2", "S5"], "P3")) is none
}

test "a move needs another panel, and one that doesn't have the name" {
  it = bench()
  expect complaint(it, move_of(it, ["TRIM", "S5"], "P2"))
    == "The name “S5” is taken, and two labels would read alike."
  var changed = copy it
  expect changed.move_controls(move_of(it, ["S5"], "P1")) fails Refusal.no_other_panel
}

// What happens after S5 and TRIM have been ticked.
table Meanwhile         | stops_the_move: Bool {
  trim_renamed          | true
  trim_edited           | true
  trim_removed          | true
  trim_moved            | true
  trim_gains_a_pin      | true
  trim_loses_its_pin    | true
  other_control_renamed | false
  new_panel_renamed     | false
  connections_reordered | false
}

test "a move is out of date once a ticked control has changed in any way, and only then" {
  var it = bench()
  (wanted, trim) = (move_of(it, ["S5", "TRIM"], "P3"), lead_of(it, "TRIM").control)
  change = each(Meanwhile.all)
  match change {
    :trim_renamed => it = revised(it, parts => parts.panels[0].controls[5].name = "PITCH")
    :trim_edited => it = revised(it, parts => parts.panels[0].controls[5].avoids_grid = true)
    :trim_removed => it = revised(it, parts => parts.remove_control(trim))
    :trim_moved => it.move_controls(move_of(it, ["TRIM"], each("P2", "P3")))
    :trim_gains_a_pin => it.rewire(it.planned() + [wire(it, "TRIM", :direct(pin(4, 2)))])
    :trim_loses_its_pin => it.rewire([])
    :other_control_renamed => it = revised(it, parts => parts.panels[0].controls[0].name = "BATT")
    :new_panel_renamed => it = revised(it, parts => parts.panels[2].name = "Spare")
    :connections_reordered => it.rewire(it.planned().reversed())
  }

  expect complaint(it, wanted)
    == if not change.stops_the_move {
      none
    } else {
      "“TRIM” was changed, moved or removed in another tab. Untick it, or cancel and start again."
    }
}

// A slow model, which moves one control at a time, and leaves it to a file's checks to refuse it.
fn plain_move(before: Cockpit, from: Int, to: Int, ticked: [Control]) -> Cockpit? {
  var parts = copy before.parts, wired = copy before.connections
  for each in before.parts.panels[from].controls.filter(it => ticked.has(it)) {
    parts.remove_control(each.id)
    parts.panels[to].controls.push(each)
    for edit made in wired {
      if made.lead.control != each.id { continue }
      if made.is_soldered { return none }
      made.lead.panel = parts.panels[to].id
    }
  }

  json.try_decode<Cockpit>("\{\"parts\":{json.encode(parts)},\"connections\":{json.encode(wired)}}")
}

// Returns how many connections moved, or none if it was refused, once that agrees with the model.
fn try_random_move(seed: u32) -> Int? {
  var rng = random.new(seed)
  var it = revised(hand_wired(seed), parts => {
    for edit panel in parts.panels {
      for edit each in panel.controls {
        if rng.below(8) > 0 { each.name = "N{Int(each.id)}" }
      }
    }
  }) catch _ {
    panic("the new names are fresh")
  }

  from = rng.below(3)
  (source, to) = (copy it.parts.panels[from], (from + 1 + rng.below(2)) % 3)
  if rng.below(4) > 0 { it.unsolder(source.all_leads()) }
  var ticked = copy source.controls
  rng.shuffle(edit ticked)
  ticked.truncate(max(0, ticked.size - rng.below(3)))

  before = copy it
  expected = plain_move(before, from, to, ticked)
  wanted = Move { from: source.id, to: it.parts.panels[to].id, ticked, wired: it.connections }
  it.move_controls(wanted) catch _ {
    if expected is not none or it != before { panic("it was wrongly refused") }
    return none
  }

  if expected?.parts != it.parts
      or Set.of(expected?.connections else []) != Set.of(it.connections) {
    panic("it differs from the model")
  }

  it.connections.count(made => not before.connections.has(made))
}

test "a move does what the model does, and is refused just when that is" (seed: u32) {
  _ = try_random_move(seed)
}

test "the random moves often take connections along, and are often refused" {
  outcomes = List.filled_by(60, seed => try_random_move(u32(seed)))
  expect outcomes.count(it => it is some(moved) and moved > 0) >= 10
  expect outcomes.count(it => it is none) >= 10
}
