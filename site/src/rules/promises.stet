// What's always true of a cockpit's wiring. Only claims use these functions. The code that decides
// what may be wired is in checks.stet, and is kept apart so that one slip can't change both.
import unicode
import ./boards { Ability, Board, BoardId, Pin }
import ./choices { Chosen }
import ./cockpit { Cockpit }
import ./connections { Connection, Route }
import ./controls { Control, ControlId, Lead, Panel }
import ./moves { Move }
import ./orders { Item }
import ./parts { Parts }
import ./prices { Design }

// Each part can be told from the others, by the program and by a person.
pub spec fn is_unambiguous(parts: Parts) -> Bool { has_own_ids(parts) and has_own_names(parts) }

// No two panels, controls or boards have one id, and none has an id that's still to be given out.
// A connector's id only has to be its own on its board.
pub spec fn has_own_ids(parts: Parts) -> Bool {
  parts.panels.all_distinct(panel => panel.id)
    and parts.boards.all_distinct(board => board.id)
    and (every board in parts.boards {
      Int(board.id) < parts.next_id and board.connectors.all_distinct(connector => connector.id)
    })
    and (every panel in parts.panels {
      is_given_to_non_board(parts, Int(panel.id))
        and panel.controls.all_distinct(control => control.id)
        and (every control in panel.controls {
          is_given_to_non_board(parts, Int(control.id))
            and (every other in parts.panels {
              Int(other.id) != Int(control.id)
                and (other.id == panel.id or every it in other.controls { it.id != control.id })
            })
        })
    })
}

// The id has been given out, and not to a board.
spec fn is_given_to_non_board(parts: Parts, id: Int) -> Bool {
  id < parts.next_id and every board in parts.boards { Int(board.id) != id }
}

// A control's name only has to be its own on its panel, and a connector's on its board.
pub spec fn has_own_names(parts: Parts) -> Bool {
  all_read_differently(parts.panels.map(panel => panel.name))
    and all_read_differently(parts.boards.map(board => board.name))
    and (every panel in parts.panels { all_read_differently(panel.controls.map(it => it.name)) })
    and (every board in parts.boards { all_read_differently(board.connectors.map(it => it.name)) })
}

pub spec fn all_read_differently(names: [Text]) -> Bool {
  every later in 0..names.size {
    every earlier in 0..later { not read_alike(names[later], names[earlier]) }
  }
}

// They differ at most in their case, or in how an accent was typed.
spec fn read_alike(one: Str, other: Str) -> Bool {
  unicode.name_key(one) == unicode.name_key(other)
}

// The control exists, and so do the pins, which can do what it needs.
pub fn has_right_pins(parts: Parts, connection: Connection) -> Bool {
  control = parts.control(connection.lead) else return false
  board = parts.board(connection.board) else return false
  index = connection.lead.index
  need = need_of(control, index) else return false
  match connection.route {
    :direct(pin) => board.can(pin, need)
    :grid(row, column) => need == :input
      and not control.avoids_grid
      and row != column
      and board.can(row, :scan)
      and board.can(column, :input)
  }
}

// The lead is one of a control that's on its panel.
pub spec fn is_listed(parts: Parts, lead: Lead) -> Bool {
  any panel in parts.panels { is_on(panel, lead) }
}

pub spec fn is_on(panel: Panel, lead: Lead) -> Bool {
  panel.id == lead.panel and any control in panel.controls {
    control.id == lead.control and need_of(control, lead.index) is not none
  }
}

fn need_of(control: Control, index: Int) -> Ability? {
  match (control.kind, index) {
    (:toggle | :button, 0) | (:three_way, 0 | 1) | (:push_encoder, 2) => :input
    (:selector, _) if 0 <= index < control.positions => :input
    (:encoder | :push_encoder, 0 | 1) => :encoder
    (:dial, 0) => :analog
    (:lamp, 0) => :lamp
    (:dimmed_lamp, 0) => :dimmer
    else => none
  }
}

// What has to hold between any two connections.
pub fn get_along(parts: Parts, a: Connection, b: Connection) -> Bool {
  keep_controls_whole(a, b)
    and agree_on_common(parts, a, b)
    and can_be_told_apart(a, b)
    and keep_panels_removable(a, b)
}

// No lead is wired twice, and a control's leads all go to one board.
fn keep_controls_whole(a: Connection, b: Connection) -> Bool {
  a.lead != b.lead and (a.lead.control != b.lead.control or a.board == b.board)
}

// A selector or a three-way switch has one common terminal, which goes either to ground or to one
// row. Contacts on two rows would short those rows together.
fn agree_on_common(parts: Parts, a: Connection, b: Connection) -> Bool {
  if a.lead.control != b.lead.control { return true }
  control = parts.control(a.lead) else return true
  control.kind is not :three_way | :selector or match (a.route, b.route) {
    (:direct(_), :direct(_)) => true
    (:grid(row, _), :grid(other_row, _)) => row == other_row
    else => false
  }
}

// A pin is shared only as a row of a grid or as a column, and no two switches share both.
fn can_be_told_apart(a: Connection, b: Connection) -> Bool {
  a.board != b.board or match (a.route, b.route) {
    (:direct(one), :direct(other)) => one != other
    (:direct(pin), :grid(row, column)) | (:grid(row, column), :direct(pin)) =>
      pin != row and pin != column
    (:grid(row, column), :grid(other_row, other_column)) =>
      (row != other_row or column != other_column) and row != other_column and column != other_row
  }
}

// No connector carries wires of two panels, so unplugging one panel never disturbs another.
fn keep_panels_removable(a: Connection, b: Connection) -> Bool {
  a.board != b.board or a.lead.panel == b.lead.panel or match a.route {
    :direct(pin) => not plugs_in_beside(b.route, pin)
    :grid(row, column) => not plugs_in_beside(b.route, row) and not plugs_in_beside(b.route, column)
  }
}

fn plugs_in_beside(route: Route, other: Pin) -> Bool {
  match route {
    :direct(pin) => pin.connector == other.connector
    :grid(row, column) => row.connector == other.connector or column.connector == other.connector
  }
}

// With every lamp lit at once, the board is within its limit.
pub fn is_within_limit(parts: Parts, connections: [Connection], board: Board) -> Bool {
  connections.sum(connection => lamp_current(parts, connection, board.id)) <= board.limit
}

pub fn lamp_current(parts: Parts, connection: Connection, board: BoardId) -> Int {
  control = parts.control(connection.lead) else return 0
  if connection.board == board and control.kind is :lamp | :dimmed_lamp {
    control.milliamps
  } else {
    0
  }
}

// These connections can all be made together.
pub spec fn is_sound(parts: Parts, all: [Connection]) -> Bool {
  (every made in all { has_right_pins(parts, made) })
    and (every later in 0..all.size {
      every earlier in 0..later { get_along(parts, all[later], all[earlier]) }
    })
    and (every board in parts.boards {
      all.sum(made => lamp_current(parts, made, board.id)) <= board.limit
    })
}

// Leaving connections off the end never makes the rest unsound.
pub proof fn start_is_sound(parts: Parts, start: [Connection], rest: [Connection]) {
  claim if is_sound(parts, start + rest) { is_sound(parts, start) }
}

// What has no room now has none after more is added.
pub proof fn stays_unsound(
  parts: Parts,
  made: [Connection],
  added: Connection,
  wanted: Connection,
) {
  claim if is_sound(parts, made + [added] + [wanted]) { is_sound(parts, made + [wanted]) }
}

// Whatever was soldered is still soldered, from the same control to the same pins.
pub spec fn keeps_soldered(before: Cockpit, after: Cockpit) -> Bool {
  every made in before.connections {
    if made.is_soldered {
      after.connections.has(made) and means_the_same(before.parts, after.parts, made)
    }
  }
}

// A connection holds only ids. This says that they still stand for the parts that they did.
pub spec fn means_the_same(before: Parts, after: Parts, made: Connection) -> Bool {
  opaque

  claim if before == after and has_right_pins(before, made) { result }

  is_same_control(before, after, made.lead) and match made.route {
    :direct(pin) => is_same_connector(before, after, made.board, pin)
    :grid(row, column) => is_same_connector(before, after, made.board, row)
      and is_same_connector(before, after, made.board, column)
  }
}

pub spec fn is_same_control(before: Parts, after: Parts, lead: Lead) -> Bool {
  old_panel = before.panel(lead.panel) else return false
  new_panel = after.panel(lead.panel) else return false
  was = before.control(lead) else return false
  now = after.control(lead) else return false
  was.kind == now.kind
    and is_at_most_renamed(
      old_panel.name,
      new_panel.name,
      before.panels.map(it => it.name),
      after.panels.map(it => it.name),
    )
    and is_at_most_renamed(
      was.name,
      now.name,
      old_panel.controls.map(it => it.name),
      new_panel.controls.map(it => it.name),
    )
}

pub spec fn is_same_connector(before: Parts, after: Parts, board: BoardId, pin: Pin) -> Bool {
  old_board = before.board(board) else return false
  new_board = after.board(board) else return false
  was = old_board.connector(pin.connector) else return false
  now = new_board.connector(pin.connector) else return false
  is_at_most_renamed(
    old_board.name,
    new_board.name,
    before.boards.map(it => it.name),
    after.boards.map(it => it.name),
  )
    and is_at_most_renamed(
      was.name,
      now.name,
      old_board.connectors.map(it => it.name),
      new_board.connectors.map(it => it.name),
    )
}

// People know a part by its name. So it's another part if it takes a name that one of its fellows
// had, or if one of them takes the name that it had.
pub spec fn is_at_most_renamed(was: Str, now: Str, before: [Text], after: [Text]) -> Bool {
  read_alike(was, now)
    or ((every name in before { not read_alike(name, now) })
      and (every name in after { not read_alike(name, was) }))
}

// The part is still there, under the name that it was chosen by.
pub spec fn is_as_chosen(parts: Parts, chosen: Chosen) -> Bool {
  match chosen.part {
    :panel(id) => any panel in parts.panels { panel.id == id and panel.name == chosen.name }
    :board(id) => any board in parts.boards { board.id == id and board.name == chosen.name }
    :pin(owner, pin) => any board in parts.boards {
      board.id == owner
        and any it in board.connectors { it.id == pin.connector and it.name == chosen.name }
    }
  }
}

pub spec fn is_ticked(wanted: Move, id: ControlId) -> Bool {
  any control in wanted.ticked { control.id == id }
}

// The ticked controls have left their panel for the end of the other, in the order that they had.
pub spec fn are_moved(before: Parts, after: Parts, wanted: Move) -> Bool {
  source = before.panel(wanted.from)?.controls else []
  after.panels.size == before.panels.size and every at, was in before.panels {
    now = after.panels[at]
    now.id == was.id
      and now.name == was.name
      and if was.id == wanted.from {
        now.controls == was.controls.filter(it => not is_ticked(wanted, it.id))
      } else if was.id == wanted.to {
        now.controls == was.controls + source.filter(it => is_ticked(wanted, it.id))
          and every control in wanted.ticked { now.controls.has(control) }
      } else {
        now.controls == was.controls
      }
  }
}

// What a connection is once the move is made.
pub spec fn carried(made: Connection, wanted: Move) -> Connection {
  panel = if is_ticked(wanted, made.lead.control) { wanted.to } else { made.lead.panel }
  Connection { ..made, lead: Lead { ..made.lead, panel } }
}

// The ticked controls are on the one panel, just as they were seen, and the other panel exists.
pub spec fn has_ticked(parts: Parts, wanted: Move) -> Bool {
  wanted.to != wanted.from
    and (any panel in parts.panels { panel.id == wanted.to })
    and every control in wanted.ticked {
      any panel in parts.panels { panel.id == wanted.from and panel.controls.has(control) }
    }
}

// They also have the connections that they were seen with.
pub spec fn is_as_seen(cockpit: Cockpit, wanted: Move) -> Bool {
  has_ticked(cockpit.parts, wanted) and every made: Connection {
    not is_ticked(wanted, made.lead.control)
      or wanted.wired.has(made) == cockpit.connections.has(made)
  }
}

// Nothing that moves is soldered, or shares a connector with something that stays.
pub spec fn comes_away(all: [Connection], wanted: Move) -> Bool {
  every made in all {
    not is_ticked(wanted, made.lead.control)
      or (not made.is_soldered and every other in all {
        is_ticked(wanted, other.lead.control) or plug_in_apart(made, other)
      })
  }
}

pub spec fn plug_in_apart(a: Connection, b: Connection) -> Bool {
  match a.route {
    :direct(pin) => not uses_connector(b, a.board, pin)
    :grid(row, column) =>
      not uses_connector(b, a.board, row) and not uses_connector(b, a.board, column)
  }
}

pub spec fn uses_connector(made: Connection, board: BoardId, pin: Pin) -> Bool {
  made.board == board and plugs_in_beside(made.route, pin)
}

// No ticked control's name could be taken for one on the other panel.
pub spec fn names_are_free(parts: Parts, wanted: Move) -> Bool {
  every panel in parts.panels {
    panel.id != wanted.to or share_no_name(panel.controls, wanted.ticked)
  }
}

pub spec fn share_no_name(first: [Control], second: [Control]) -> Bool {
  every a in first {
    every b in second { not read_alike(b.name, a.name) }
  }
}

// The design of each board that an order lists.
pub spec fn each_board(items: [Item]) -> [Design] {
  items.flat_map(item => range_list(0, item.count).map(_ => item.design))
}

// They're just the boards that were listed, in that order, each as its design describes.
pub spec fn are_as_ordered(boards: [Board], items: [Item]) -> Bool {
  listed = each_board(items)
  boards.size == listed.size and every at in 0..boards.size {
    boards[at].limit == listed[at].limit and boards[at].connectors == listed[at].connectors
  }
}
