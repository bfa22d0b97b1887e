import ../rules/random_cockpits { hand_wired }
import ./connection_table
import ./labels

test "a panel's totals agree with its lines and its labels" (seed: u32) {
  it = hand_wired(seed)
  for panel in it.parts.panels {
    lines = connection_table.lines(it).filter(line => line.lead.panel == panel.id)
    wired = lines.filter(line => line.status != "Needs pins")
    waiting = lines.filter(line => line.status == "Needs pins").map(line => line.lead.control)

    // A signal's code is like "A J1.4", and those of ground and 5 V have no dot.
    codes = labels.of_cockpit(it)
      .filter(label => label.panel == panel.id and label.code().has('.'))
      .map(label => label.code())
    expect Figures([panel], it.connections) == Figures {
      controls: Set.of(lines.map(line => line.lead.control)).size,
      unwired: Set.of(waiting).size,
      connections: wired.size,
      soldered: wired.count(line => line.status == "Soldered"),
      diodes: wired.count(line => line.other_side.starts_with("Row")),
      wires: codes.size,
      connectors: Set.of(codes.map(code => "{code.cut('.').0}")).size,
      boards: Set.of(wired.map(line => line.board)).size,
    }
  }
}
