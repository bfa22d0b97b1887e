import ../rules/samples { board, cockpit_of, control, lamp, pin, pins, wire }

test "each control that has no pins is told apart by its reason" {
  first = [
    lamp("LIT", 90), lamp("BRIGHT", 11), lamp("FAINT", 10), control("FUEL", :dial),
    control("TRIM", :three_way),
  ].list()
  var it = cockpit_of(
    [first, [lamp("ELSEWHERE", 1)]],
    [board("A", [pins(2, [:lamp]) + pins(1, [:input])])],
  )
  it.rewire([wire(it, "LIT", :direct(pin(1, 1))), wire(it, "TRIM", :direct(pin(1, 3)))])
  expect find(it.parts, it.parts.panels, it.connections)
      .map(each => (each.control.name, each.obstacle))
    == [
      ("BRIGHT", :no_current),
      ("FAINT", :not_planned),
      ("FUEL", :no_such_pins),
      ("TRIM", :board_is_full),
      ("ELSEWHERE", :no_connector),
    ]
}
