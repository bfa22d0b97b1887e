import ../rules/samples { board, cockpit_of, lead_of, pin, pins, toggles, control, wire }

test "each cable runs from its own panel to its own connector" {
  plain = pins(2, [:input])
  var it = cockpit_of(
    [toggles(3), [control("HORN", :button)]],
    [board("A", [plain, plain]), board("B", [plain])],
  )
  it.rewire([
    wire(it, "S1", :direct(pin(2, 1))),
    wire(it, "S2", :direct(pin(2, 2))),
    wire(it, "S3", :direct(pin(1, 1)), on_board: 1),
    wire(it, "HORN", :direct(pin(1, 2))),
  ])
  it.solder([lead_of(it, "S1"), lead_of(it, "S3")])
  drawn = Harness(it.parts, Wires(it))

  // Each panel is 61 high. The boards are 90 and 67, with 10 between them.
  expect drawn.panels.map(span => span.top) == [0, 106]
    and drawn.boards.map(span => span.top) == [0, 100]
  expect drawn.cables.map(
    cable => (cable.plug, cable.wires, cable.is_soldered, cable.from, cable.to)
  )
    == [
      ("A J2", 2, false, 20, 70),
      ("B J1", 1, true, 40, 147),
      ("A J1", 1, false, 136, 47),
    ]
}
