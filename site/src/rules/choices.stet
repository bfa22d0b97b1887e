// What a form was told to act on. An id isn't enough, since Undo, a file or a board's form can give
// it to another part. So a choice also has the name that the builder saw.
import ./boards { Board, BoardId, Pin }
import ./controls { Panel, PanelId }
import ./parts { Parts }
import ./promises

// A pin has no name of its own, so it goes by its connector's, and is lost when that is.
pub type Part = panel(PanelId) | board(BoardId) | pin(BoardId, Pin)

pub data Chosen { part: Part, name: Text }

pub fn of_panel(panel: Panel) -> Chosen { Chosen { part: :panel(panel.id), name: panel.name } }

pub fn of_board(board: Board) -> Chosen { Chosen { part: :board(board.id), name: board.name } }

pub fn of_pin(board: Board, pin: Pin) -> Chosen {
  name = board.connector(pin.connector)?.name else panic("it's the board's pin")
  Chosen { part: :pin(board.id, pin), name }
}

// It's none if a panel or a board was chosen.
pub fn Chosen.pin(self) -> Pin? {
  if @part is :pin(_, pin) { pin } else { none }
}

// It's none if the part is gone.
pub fn Part.name_in(self, parts: Parts) -> Text? {
  match self {
    :panel(id) => parts.panel(id)?.name
    :board(id) => parts.board(id)?.name
    :pin(board, pin) => parts.board(board)?.connector(pin.connector)?.name
  }
}

// The first choice whose part is gone or has another name.
pub fn first_lost(parts: Parts, all: [Chosen]) -> Chosen? {
  claim if promises.has_own_ids(parts) {
    (result is none) == every chosen in all { promises.is_as_chosen(parts, chosen) }
  }

  all.first_where(chosen => chosen.part.name_in(parts) != chosen.name)
}
