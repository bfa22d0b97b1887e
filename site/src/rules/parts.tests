import ./samples { board, cockpit_of, control, pins, toggles }

test "each kind of control has the leads that it needs" {
  knob = control("HDG", :push_encoder)
  expect List.filled_by(knob.lead_count(), index => knob.title(index))
    == ["HDG A", "HDG B", "HDG push"]
  expect [knob.need(0), knob.need(1), knob.need(2)] == [:encoder, :encoder, :input]
  expect knob.is_plain(2) and not knob.is_plain(1)
  expect Control { ..control("MODE", :selector), positions: 7 }.lead_count() == 7
  expect not Control { ..control("PTT", :button), avoids_grid: true }.is_plain(0)
  expect control("FIRE", :lamp).draw() == 20 and control("BAT", :toggle).draw() == 0
}

test "a title gives the control's kind only if its name could be mistaken" {
  for name in ["UP", "A", "BACKUP", "POS 1", "SEAT POS", "GROUND PWR", "FIRE (L)"] {
    expect control(name, :button).title(0) == name
  }

  expect control("MODE POS 12", :button).title(0) == "MODE POS 12 (push button)"
  expect control("PUMP A", :three_way).title(0) == "PUMP A up"
}

test "two panels may have controls of the same name, but one panel may not" {
  var parts = Parts {}
  left = parts.add_panel("Left")
  right = parts.add_panel("Right")
  parts.add_control(left, control("Test", :button))
  parts.add_control(right, control("Test", :button))
  expect parts.ambiguity() is none
  parts.add_control(right, control("TEST", :lamp))
  expect parts.ambiguity() == :repeated_name("TEST")
}

test "ids that are repeated, or that would be given out again, are ambiguous" {
  panel = Panel { id: PanelId(1), name: "Left" }
  expect Parts { panels: [panel], next_id: 1 }.ambiguity() == :repeated_id
  expect Parts { panels: [panel, Panel { ..panel, name: "Right" }], next_id: 2 }.ambiguity()
    == :repeated_id
}

table Slip       | repeats_a_name: Bool {
  panel_name     | true
  board_name     | true
  connector_name | true
  control_name   | true
  board_id       | false
  connector_id   | false
  control_id     | false
  next_id        | false
}

test "each kind of part needs a name and an id of its own" {
  plain = [pins(1, [:input]), pins(1, [:input])].list()
  fair = cockpit_of([toggles(2), toggles(1)], [board("A", plain), board("B", plain)]).parts
  expect fair.ambiguity() is none

  var it = copy fair
  slip = each(Slip.all)
  match slip {
    :panel_name => it.panels[1].name = "p1"
    :board_name => it.boards[1].name = "a"
    :connector_name => it.boards[1].connectors[1].name = "j1"
    :control_name =>
      (it.panels[0].controls[0].name, it.panels[0].controls[1].name) = ("é", "e\u{301}")
    :board_id => it.boards[1].id = it.boards[0].id
    :connector_id => it.boards[1].connectors[1].id = it.boards[1].connectors[0].id
    :control_id => it.panels[1].controls[0].id = it.panels[0].controls[1].id
    :next_id => it.next_id -= 1
  }

  expect (it.ambiguity() is some(:repeated_name(_))) == slip.repeats_a_name
  expect (it.ambiguity() == :repeated_id) == not slip.repeats_a_name
}
