// Small cockpits for tests to start from.
import ./boards { Ability, Board, BoardId, Connector, ConnectorId, CurrentLimit, Pin }
import ./cockpit { Cockpit, Refusal }
import ./connections { Connection, Route }
import ./controls { Control, ControlId, Kind, LampCurrent, Lead }
import ./moves { Move }
import ./names { Name }
import ./parts { Parts }

pub fn control(name: Name, kind: Kind) -> Control { Control { id: ControlId(0), name, kind } }

pub fn lamp(name: Name, milliamps: LampCurrent) -> Control {
  Control { ..control(name, :lamp), milliamps }
}

// Makes controls named "S1", "S2" and so on.
pub fn toggles(count: Size) -> List<Control> {
  List.filled_by(count, index => control("S{index + 1}", :toggle))
}

// Makes lamps named "L1", "L2" and so on.
pub fn lamps(count: Size, milliamps: LampCurrent) -> List<Control> {
  List.filled_by(count, index => lamp("L{index + 1}", milliamps))
}

pub fn pins(count: Size, abilities: List<Ability>) -> List<List<Ability>> {
  List.filled(count, abilities)
}

// Its connectors are named "J1", "J2" and so on.
pub fn board(
  name: Name,
  connectors: List<List<List<Ability>>>,
  limit: CurrentLimit = 100,
) -> Board {
  Board {
    id: BoardId(0),
    name,
    limit,
    connectors: List.filled_by(connectors.size, index => Connector {
      id: ConnectorId(index + 1),
      name: "J{index + 1}",
      pins: connectors[index],
    }),
  }
}

// Its panels are named "P1", "P2" and so on.
pub fn cockpit_of(panels: List<List<Control>>, with_boards: List<Board>) -> Cockpit {
  var listed = Parts {}
  for index, mounted in panels {
    id = listed.add_panel("P{index + 1}")
    for each in mounted { listed.add_control(id, each) }
  }

  for each in with_boards { listed.add_board(each) }
  Cockpit(listed) catch _ { panic("the sample repeats a name") }
}

// The cockpit once its parts have had this change. It fails if the change is refused.
pub fn revised(before: Cockpit, change: fn(edit Parts) fails Refusal) -> Cockpit {
  var after = copy before, parts = copy before.parts
  change(edit parts)
  after.revise(parts)
  after
}

// `pin(2, 5)` is J2.5.
pub fn pin(connector: Int, number: Int) -> Pin {
  Pin { connector: ConnectorId(connector), index: number - 1 }
}

pub fn lead_of(sample: Cockpit, name: Str, index: Int = 0) -> Lead {
  for panel in sample.parts.panels {
    if panel.controls.first_where(it => it.name == name) is some(found) {
      return panel.lead(found, index)
    }
  }

  panic("no control is named {name}")
}

pub fn wire(
  sample: Cockpit,
  name: Str,
  route: Route,
  index: Int = 0,
  on_board: Size = 0,
) -> Connection {
  Connection {
    lead: lead_of(sample, name, index: index),
    board: sample.parts.boards[on_board].id,
    route,
  }
}

// Moves the named controls, which are all on one panel, to the panel that's named `to`.
pub fn move_of(sample: Cockpit, names: [Str], to: Str) -> Move {
  leads = names.map(name => lead_of(sample, name))
  Move {
    from: leads[0].panel,
    to: sample.parts.panels.first_where(it => it.name == to)?.id else panic("{to} isn't a panel"),
    ticked: leads.filter_map(lead => sample.parts.control(lead)),
    wired: sample.connections,
  }
}
