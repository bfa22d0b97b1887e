import random
import ../planner/search
import ../rules/boards { Ability }
import ../rules/connections { Connection }
import ../rules/controls { Control, Kind }
import ../rules/names
import ../rules/random_cockpits { hand_wired }
import ../rules/samples { board, cockpit_of, control, move_of, pin, pins, revised, toggles, wire }

// A slow model, which asks of each terminal in turn which connections go to it.
fn plain_labels(it: Cockpit) -> List<Label> {
  in_order = it.parts.leads().filter_map(lead => it.connection(lead))
  var found = List<Label>()
  for each in it.parts.boards {
    own = in_order.filter(made => made.board == each.id)
    for plug in each.connectors {
      var grounded = List<Connection>()
      for index in 0..plug.pins.size {
        code = (each.name, "{plug.name}.{index + 1}")
        here = Pin { connector: plug.id, index }
        for made in own.filter(made => made.route == :direct(here)) {
          found.extend(label_if_any([made], code, wording.lead_title(it.parts, made.lead)))
          grounded.push(made)
        }

        row = own.filter(made => made.route is :grid(start, _) and start == here)
        column = own.filter(made => made.route is :grid(_, end) and end == here)
        found.extend(label_if_any(row, code, "Grid row", stops: stops_on_row(it.parts, row)))
        found.extend(
          label_if_any(
            column,
            code,
            "Grid column",
            stops: column.map(made => wording.lead_title(it.parts, made.lead)),
          )
        )
      }

      dials = grounded.filter(made => it.parts.control(made.lead)?.kind == :dial)
      found.extend(label_if_any(grounded, (each.name, "{plug.name} GND"), "Ground"))
      found.extend(label_if_any(dials, (each.name, "{plug.name} 5V"), "Supply for dials"))
    }
  }

  found
}

fn label_if_any(
  users: [Connection],
  code: (Text, Text),
  purpose: Str,
  stops: List<Text> = [],
) -> List<Label> {
  if users.is_empty() { return [] }
  is_soldered = users.all(made => made.is_soldered)
  [
    Label {
      board: code.0,
      terminal: code.1,
      panel: users[0].lead.panel,
      purpose,
      visits: stops.join(", "),
      is_soldered,
    },
  ]
}

fn stops_on_row(parts: Parts, row: [Connection]) -> List<Text> {
  var stops = List<Text>()
  for at, made in row {
    visited = parts.control(made.lead) else panic("a connection's control exists")
    if visited.kind is not :three_way | :selector {
      stops.push(visited.title(made.lead.index))
    } else if not row[..at].any(earlier => earlier.lead.control == visited.id) {
      stops.push("{visited.name} common")
    }
  }

  stops
}

test "each wire has just one label, in the order of the pins, which lists all that it visits" (
  seed: u32,
) {
  it = hand_wired(seed)
  expect of_cockpit(it) == plain_labels(it)
}

// The second board's name runs into the first's connectors, in any case or spacing.
fn with_awkward_names(seed: u32) -> Cockpit {
  var rng = random.new(seed)
  revised(hand_wired(seed), parts => {
    parts.boards[0].name = "Main"
    parts.boards[1].name =
      ["Main Top", "MAIN TOP", "Main  Top", "Main\u{200b} Top", "“Main”"][rng.below(5)]
    for edit each in parts.boards {
      for at, edit plug in each.connectors {
        plug.name = "{if (rng.below(3) > 0) == (each.name == "Main") { "Top " } else { "" }}K{at}"
      }
    }
  }) catch _ {
    panic("the new names are fresh")
  }
}

fn look(text: Str) -> Text {
  text.replace("\u{200b}", "").replace("  ", " ").lower_ascii()
}

// Returns how many labels have their board in quotes, once that's found to be right.
fn count_quoted(seed: u32) -> Int {
  it = with_awkward_names(seed)
  (printed, plain) = (of_cockpit(it), plain_labels(it))
  for at, label in printed {
    if printed.count(other => look(other.code()) == look(label.code())) > 1 {
      panic("two labels read {label.code()}")
    }

    has_twin = plain.count(other => look(other.code()) == look(plain[at].code())) > 1
    if (label != plain[at]) != has_twin { panic("{plain[at].code()} reads {label.code()}") }
  }

  printed.count(label => not plain.has(label))
}

test "no two labels read alike, and a board's name is in quotes only where they would" (seed: u32) {
  _ = count_quoted(seed)
}

test "a label that a quoted one would read like is quoted too" {
  plugs = [pins(1, [:input])].list()
  var all = ["Main", "Main Top", "“Main”", "Other"].map(name => board(name, plugs))
  for at in [0, 2, 3] { all[at].connectors[0].name = "Top J1" }
  var it = cockpit_of([toggles(4)], all)
  it.rewire(List.filled_by(4, at => wire(it, "S{at + 1}", :direct(pin(1, 1)), on_board: at)))
  expect of_cockpit(it).map(label => label.code()) == [
    "“Main” Top J1.1",
    "“Main” Top J1 GND",
    "“Main Top” J1.1",
    "“Main Top” J1 GND",
    "““Main”” Top J1.1",
    "““Main”” Top J1 GND",
    "Other Top J1.1",
    "Other Top J1 GND",
  ]
}

test "the awkward names often need quotes" {
  expect List.filled_by(40, seed => count_quoted(u32(seed))).count(it => it > 0) >= 8
}

test "a label lists both of two stops whose names are alike" {
  var it = cockpit_of(
    [[control("TRIM", :three_way), control("TRIM up", :button)]],
    [board("A", [pins(3, [:input, :scan])])],
  )
  it.rewire([
    wire(it, "TRIM", :grid(pin(1, 1), pin(1, 3))),
    wire(it, "TRIM up", :grid(pin(1, 2), pin(1, 3))),
  ])
  expect of_cockpit(it).map(label => label.visits)
    == ["TRIM common", "TRIM up (push button)", "TRIM up, TRIM up (push button)"]
}

test "a control that was moved in is listed last on a wire, as it is on its panel" {
  var it =
    cockpit_of([[control("HORN", :button)], toggles(1)], [board("A", [pins(3, [:input, :scan])])])
  it.move_controls(move_of(it, ["HORN"], "P2"))
  it.rewire([
    wire(it, "HORN", :grid(pin(1, 1), pin(1, 2))),
    wire(it, "S1", :grid(pin(1, 1), pin(1, 3))),
  ])
  expect of_cockpit(it)[0].visits == "S1, HORN"
}

test "a lamp's label doesn't read like that of the switch beside it" {
  var it = cockpit_of(
    [[control("GEAR", :three_way), control("GEAR DOWN", :lamp)]],
    [board("A", [pins(2, [:input, :lamp])])],
  )
  it.rewire([
    wire(it, "GEAR", :direct(pin(1, 1)), index: 1),
    wire(it, "GEAR DOWN", :direct(pin(1, 2))),
  ])
  expect of_cockpit(it).map(label => label.purpose) == ["GEAR down", "GEAR DOWN (lamp)", "Ground"]
}

// What the labels of a panel call its wires and their stops.
fn wordings(mounted: List<Control>) -> List<Text> {
  var it = cockpit_of([mounted], [board("A", [pins(40, Ability.all.list())])])
  it.rewire(search.complete(it.parts, []))
  all = of_cockpit(it)
  stops = all.flat_map(label => label.visits.split_text(", ").list().map(stop => "{stop}"))
  Set.of(all.map(label => label.purpose) + stops).keys().filter(text => text != "")
}

test "whatever a label says, a control that's given that name is told apart from it" (kind: Kind) {
  // These have every kind of lead and of wire, with the contacts in a grid.
  mounted = Kind.all.map(it => control("C{Int(it)}", it)) + toggles(6)
  before = wordings(mounted)
  expect before.has("Grid row") and before.has("C3 common") and before.has("C5 push")

  for text in before {
    // The second takes its name from the label of the first.
    var name = text.upper_ascii(), said = copy before
    for _ in 0..2 {
      if names.is_among(name, mounted.map(it => it.name)) or name.size > 32 { break }
      added = control(name, kind)
      for index in 0..added.lead_count() { said.push(added.title(index)) }
      expect names.first_repeated(said) is none
      name = added.title(0)
    }
  }
}
