// Everything that the builders have listed, before any of it is wired.
import json { Json }
import ./boards { Board, BoardId }
import ./cockpit { Refusal }
import ./controls { Control, ControlId, Lead, Panel, PanelId }
import ./lemmas
import ./names { Name }
import ./promises
import ./spare_ids

pub data Parts {
  name: Name = "My cockpit",
  panels: List<Panel> = [],
  boards: List<Board> = [],
  next_id: Int = 1,
}

pub Parts is Json

// Something that would make two wires' labels read alike, or two parts count as one.
pub type Ambiguity = repeated_name(Text) | repeated_id

pub fn Parts.panel(self, id: PanelId) -> read Panel? {
  claim if result is some(found) { found.id == id and @panels.has(found) }
  claim (result is none) == (every panel in @panels { panel.id != id })

  @panels.first_where(panel => panel.id == id)
}

pub fn Parts.board(self, id: BoardId) -> read Board? {
  claim if result is some(found) { found.id == id and @boards.has(found) }
  claim (result is none) == (every board in @boards { board.id != id })

  @boards.first_where(board => board.id == id)
}

pub fn Parts.control(self, lead: Lead) -> read Control? {
  claim if result is some(found) {
    found.id == lead.control
      and (any panel in @panels { panel.id == lead.panel and panel.controls.has(found) })
  }

  claim if promises.has_own_ids(self) {
    every panel in @panels {
      every control in panel.controls {
        if panel.id == lead.panel and control.id == lead.control { result == control }
      }
    }
  }

  panel = try @panel(lead.panel)
  panel.controls.first_where(control => control.id == lead.control)
}

pub fn Parts.has_lead(self, lead: Lead) -> Bool {
  @control(lead) is some(control) and 0 <= lead.index < control.lead_count()
}

pub fn Parts.leads(self) -> List<Lead> {
  claim every lead: Lead { result.has(lead) == promises.is_listed(self, lead) }
  claim if promises.has_own_ids(self) { result.all_distinct(lead => lead) }

  proof lemmas.pieces_are_distinct(@panels, panel => panel.all_leads())
  @panels.flat_map(panel => panel.all_leads())
}

pub fn Parts.panel_names(self) -> List<Text> { @panels.map(panel => panel.name) }

pub fn Parts.board_names(self) -> List<Text> { @boards.map(board => board.name) }

pub fn Parts.ambiguity(self) -> Ambiguity? {
  claim (result is none) == promises.is_unambiguous(self)

  groups = [@panels.map(panel => panel.name), @boards.map(board => board.name)].list()
    + @panels.map(panel => panel.controls.map(control => control.name))
    + @boards.map(board => board.connectors.map(connector => connector.name))
  for group in groups {
    if names.first_repeated(group) is some(name) { return :repeated_name(name) }
  }

  prove promises.all_read_differently(groups[0]) and promises.all_read_differently(groups[1])

  if @has_distinct_ids() { none } else { :repeated_id }
}

fn Parts.has_distinct_ids(self) -> Bool {
  claim result == promises.has_own_ids(self)

  ids = @panels.map(panel => Int(panel.id))
    + @boards.map(board => Int(board.id))
    + @panels.flat_map(panel => panel.controls.map(control => Int(control.id)))
  proof {
    of_panels = @panels.map(panel => Int(panel.id))
    of_boards = @boards.map(board => Int(board.id))
    of_controls = @panels.flat_map(panel => panel.controls.map(control => Int(control.id)))
    lemmas.pieces_are_distinct(@panels, panel => panel.controls.map(control => Int(control.id)))
    lemmas.join_is_distinct(of_panels, of_boards)
    lemmas.join_is_distinct(of_panels + of_boards, of_controls)
    prove if promises.has_own_ids(self) { of_controls.all_distinct(it => it) }
    prove if promises.has_own_ids(self) { (of_panels + of_boards).all_distinct(it => it) }
    prove if promises.has_own_ids(self) {
      every id in of_panels + of_boards { not of_controls.has(id) }
    }
  }

  are_distinct(ids)
    and ids.all(id => id < @next_id)
    and @boards.all(board => are_distinct(board.connectors.map(connector => Int(connector.id))))
}

fn are_distinct(ids: [Int]) -> Bool {
  claim result == ids.all_distinct(id => id)

  Set.of(ids).size == ids.size
}

fn Parts.take_id(edit self) -> Int {
  @next_id = @next_id.checked_add(1) else fail Refusal.out_of_ids
  @next_id - 1
}

// The id for the board at this position in an order. Once ids run out it's a stand-in, so that the
// order can still be worked out and shown, though it can't be used.
pub fn Parts.id_for_bought(self, position: Int) -> BoardId {
  BoardId(
    @next_id.checked_add(position) else spare_ids.nth(@boards.map(it => Int(it.id)), position)
  )
}

pub fn Parts.add_panel(edit self, name: Name) -> ignorable PanelId {
  claim succeeds == (old @next_id < Int.max_value())
  claim never panics

  id = PanelId(@take_id())
  @panels.push(Panel { id, name })
  id
}

// Adds a control like `model`, whatever id that has.
pub fn Parts.add_control(edit self, to: PanelId, model: Control) {
  claim succeeds == (old @next_id < Int.max_value())
  claim never panics

  id = ControlId(@take_id())
  for edit panel in @panels {
    if panel.id == to { panel.controls.push(Control { ..model, id }) }
  }
}

// Adds a board like `model`, whatever id that has.
pub fn Parts.add_board(edit self, model: Board) -> ignorable BoardId {
  claim succeeds == (old @next_id < Int.max_value())
  claim never panics

  id = BoardId(@take_id())
  @boards.push(Board { ..model, id })
  id
}

pub fn Parts.rename_panel(edit self, id: PanelId, name: Name) {
  for edit panel in @panels {
    if panel.id == id { panel.name = name }
  }
}

// `seen` is the control as it was when the builder began to change it. If it has changed since,
// this is refused, so that one tab can't undo another's work.
pub fn Parts.replace_control(edit self, seen: Control, changed: Control) {
  claim succeeds == any panel in old @panels { panel.controls.has(seen) }
  claim if fails { identical(self, old self) }

  if not @panels.any(panel => panel.controls.has(seen)) { fail Refusal.outdated(seen.name) }
  for edit panel in @panels {
    for edit control in panel.controls {
      if control.id == seen.id { control = changed }
    }
  }
}

// The same, for a board.
pub fn Parts.replace_board(edit self, seen: Board, changed: Board) {
  claim succeeds == (old @boards).has(seen)
  claim if fails { identical(self, old self) }

  if not @boards.has(seen) { fail Refusal.outdated(seen.name) }
  for edit board in @boards {
    if board.id == seen.id { board = changed }
  }
}

pub fn Parts.remove_panel(edit self, id: PanelId) { @panels.retain(panel => panel.id != id) }

pub fn Parts.remove_board(edit self, id: BoardId) { @boards.retain(board => board.id != id) }

pub fn Parts.remove_control(edit self, id: ControlId) {
  for edit panel in @panels { panel.controls.retain(control => control.id != id) }
}
