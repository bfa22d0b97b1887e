import csv
import ../rules/random_cockpits { hand_wired }
import ../rules/samples { cockpit_of, control }

test "the lines are in the order of the panels, and say what kind each control is" (seed: u32) {
  it = hand_wired(seed)
  var expected = List<(Text, Text, Text)>()
  for panel in it.parts.panels {
    for each in panel.controls {
      (kind, suffixes): (Text, List<Text>) = match each.kind {
        :toggle => ("Toggle switch", [""])
        :button => ("Push button", [""])
        :three_way => ("Three-way switch", [" up", " down"])
        :selector => ("Rotary selector", List.filled_by(each.positions, at => " pos {at + 1}"))
        :encoder => ("Encoder knob", [" A", " B"])
        :push_encoder => ("Push encoder", [" A", " B", " push"])
        :dial => ("Dial or lever", [""])
        :lamp => ("Lamp, {each.milliamps} mA", [""])
        :dimmed_lamp => ("Dimmable lamp, {each.milliamps} mA", [""])
      }

      for suffix in suffixes { expected.push((panel.name, "{each.name}{suffix}", kind)) }
    }
  }

  expect lines(it).map(line => (line.panel, line.control, line.kind)) == expected
}

fn read_back(listed: [Line]) -> List<List<Text>> {
  csv.rows(as_csv(listed).strip_prefix("\u{feff}") else "", ',')
}

test "the CSV has each line, under the right headings" (seed: u32) {
  listed = lines(hand_wired(seed))
  rows = read_back(listed)
  expect rows[0] == ["Panel", "Control", "Kind", "Board", "Pin", "Other side", "Status"]
  expect rows[1..] == listed.map(
    it => [it.panel, it.control, it.kind, it.board, it.pin, it.other_side, it.status].list()
  )
}

test "a name can't shift the CSV's columns, or run as a formula" {
  it = cockpit_of([[control(`L, "R"`, :toggle), control("=1+1", :toggle)]], [])
  expect read_back(lines(it))[1..].map(row => (row[1], row[6]))
    == [(`L, "R"`, "Needs pins"), ("'=1+1", "Needs pins")]
}
