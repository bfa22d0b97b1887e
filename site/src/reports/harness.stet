// Lays out the drawing of the whole cockpit: panels down the left, boards down the right, and a
// cable for each connector that's in use.
import ../rules/boards { Board }
import ../rules/controls { Panel, PanelId }
import ../rules/parts { Parts }
import ./wires { Wires }

pub const width = 1000
pub const panel_width = 520
pub const board_width = 270
pub const board_left = width - board_width

const gap = 10
const controls_across = 18
const control_pitch = 27
const panel_heading = 28
const board_heading = 36
const connector_pitch = 23

pub data Span { top: Int, height: Int }

// `from` and `to` are how far down the drawing it leaves the panel and reaches the board.
pub data Cable { panel: PanelId, plug: Text, wires: Int, is_soldered: Bool, from: Int, to: Int }

// The spans are in the order of the panels and the boards.
pub data Harness { height: Int, panels: List<Span>, boards: List<Span>, cables: List<Cable> }

pub fn Harness.new(parts: Parts, wired: Wires) -> Harness {
  (left, right) = (parts.panels.map(panel_height), parts.boards.map(board_height))
  height = max(stacked_height(left), stacked_height(right))
  (panel_spans, board_spans) = (spread(left, height), spread(right, height))
  var cables = List<Cable>()
  for at, panel in parts.panels {
    own = cables_of(panel.id, parts.boards, board_spans, wired)
    Span { top, height: tall } = panel_spans[at]
    for order, cable in own {
      cables.push(Cable { ..cable, from: top + tall * (order + 1) / (own.size + 1) })
    }
  }

  Harness { height, panels: panel_spans, boards: board_spans, cables }
}

fn cables_of(panel: PanelId, listed: [Board], spans: [Span], wired: Wires) -> List<Cable> {
  var found = List<Cable>()
  for at, board in listed {
    for row, connector in board.connectors {
      if wired.owner(board.id, connector) != panel { continue }
      carried = wired.through(board.id, connector)
      found.push(Cable {
        panel,
        plug: "{board.name} {connector.name}",
        wires: carried.size,
        is_soldered: carried.all(((_, wire)) => wire.is_finished()),
        from: 0,
        to: spans[at].top + connector_middle(row),
      })
    }
  }

  found
}

fn panel_height(panel: Panel) -> Int {
  panel_heading + max(1, panel.controls.size.ceil_div(controls_across)) * control_pitch + 6
}

fn board_height(board: Board) -> Int { board_heading + board.connectors.size * connector_pitch + 8 }

// Where the middle of a control is, from its panel's top left corner.
pub fn control_middle(position: Int) -> (Int, Int) {
  (row, column) = (position / controls_across, position % controls_across)
  (30 + column * control_pitch, panel_heading + row * control_pitch + control_pitch / 2)
}

// How far the middle of a connector is below the top of its board.
pub fn connector_middle(row: Int) -> Int {
  board_heading + row * connector_pitch + connector_pitch / 2
}

fn stacked_height(heights: [Int]) -> Int { heights.sum() + gap * max(0, heights.size - 1) }

// Stacks boxes with equal gaps between them, so that they fill a column or sit in its middle.
fn spread(heights: [Int], column: Int) -> List<Span> {
  gaps = max(0, heights.size - 1)
  between = if gaps == 0 { 0 } else { min(5 * gap, (column - heights.sum()) / gaps) }
  var top = (column - heights.sum() - between * gaps) / 2, spans = List<Span>()
  for height in heights {
    spans.push(Span { top, height })
    top += height + between
  }

  spans
}

expect spread([20, 30], 60) == [Span { top: 0, height: 20 }, Span { top: 30, height: 30 }]
expect spread([20], 60) == [Span { top: 20, height: 20 }]
expect spread([], 0).is_empty()
