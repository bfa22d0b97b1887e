// The whole cockpit in one picture. Pointing at a panel picks out its cables.
import ../reports/harness { Cable, Harness, Span }
import ../rules/boards { Board, Connector }
import ../rules/checks
import ../rules/controls { Panel, PanelId }
import ../workshop
import ./glyph { Glyph }

pub view HarnessDrawing() {
  var pointed_at: PanelId? = none
  live layout = Harness(workshop.parts, workshop.wires)

  <svg
    class="harness"
    viewBox="-16 -16 {harness.width + 32} {@layout.height + 32}"
    role="group"
    aria-label="Panels and their cables"
  >
    for cable in @layout.cables key cable.to {
      <CableLine cable={cable} is_faded={@pointed_at is some(panel) and panel != cable.panel}/>
    }
    for at, panel in workshop.parts.panels {
      <a
        href="/panels?panel={Int(panel.id)}"
        aria-label="Open {panel.name}"
        on.pointerenter={@pointed_at = panel.id}
        on.pointerleave={@pointed_at = none}
      >
        <Plate panel={panel} span={@layout.panels[at]}/>
      </a>
    }
    for at, board in workshop.parts.boards { <Card board={board} span={@layout.boards[at]}/> }
  </svg>
}

view CableLine(cable: Cable, is_faded: Bool) {
  (left, right) = (harness.panel_width, harness.board_left)
  middle = (left + right) / 2
  curve = "M{left} {cable.from}C{middle} {cable.from} {middle} {cable.to} {right} {cable.to}"
  thickness = 2 + min(cable.wires, 24) / 4

  <g
    class="cable"
    class.faded={is_faded}
    style.--hue={workshop.hue(cable.panel)}
    data-tip="{cable.plug}: {cable.wires.with_noun("wire", "wires")}"
  >
    <path class="outline" d={curve} stroke-width={thickness + 4}/>
    <path class="core" d={curve} stroke-width={thickness}/>
    if cable.is_soldered {
      <path class="lacing" d={curve} stroke-width={thickness}/>
    }
    <rect x={left - 2} y={cable.from - 6} width="10" height="12" rx="2"/>
    <rect x={right - 10} y={cable.to - 7} width="12" height="14" rx="2"/>
  </g>
}

view Plate(panel: Panel, span: Span) {
  live progress = panel.controls.map(control => workshop.progress_of(panel, control))
  live unwired = @progress.count(it => it == :unwired)

  <g
    class="plate"
    class.waiting={@unwired > 0}
    transform="translate(0 {span.top})"
    style.--hue={workshop.hue(panel.id)}
  >
    <rect class="metal" width={harness.panel_width} height={span.height} rx="7"/>
    <circle class="dot" cx="19" cy="15" r="4"/>
    <text class="name" x="30" y="19">{panel.name}</text>
    <text class="note" x={harness.panel_width - 16} y="19">
      if @unwired > 0 {
        "{@unwired} without pins"
      } else if not @progress.is_empty() and @progress.all(it => it == :soldered) {
        "Soldered"
      } else {
        {panel.controls.size.with_noun("control", "controls")}
      }
    </text>
    for at, control in panel.controls {
      (x, y) = harness.control_middle(at)
      <g
        class.unwired={@progress[at] == :unwired}
        transform="translate({x} {y}) scale(0.6)"
        data-tip={control.name}
      >
        <Glyph kind={control.kind} positions={control.positions}/>
      </g>
    }
  </g>
}

view Card(board: Board, span: Span) {
  live load = checks.load(workshop.parts, workshop.cockpit.connections, board.id)

  <g class="card" transform="translate({harness.board_left} {span.top})">
    <rect class="laminate" width={harness.board_width} height={span.height} rx="7"/>
    <text class="name" x="14" y="22">{shortened(board.name, 15)}</text>
    <text class="note" x={harness.board_width - 14} y="22">"{@load} / {board.limit} mA"</text>
    for row, connector in board.connectors {
      <g transform="translate(0 {harness.connector_middle(row)})">
        <Header board={board} connector={connector}/>
      </g>
    }
  </g>
}

view Header(board: Board, connector: Connector) {
  pitch = min(12.0, 200.0 / F64(max(1, connector.pins.size)))

  <text class="silk" x="14" y="4">{shortened(connector.name, 4)}</text>
  <rect
    class="housing"
    x="50"
    y="-8"
    width={pitch * F64(connector.pins.size) + 6.0}
    height="16"
    rx="3"
  />
  for pin in connector.all_pins() key pin.index {
    wire = workshop.wires.at(board.id, pin)
    <circle
      class="pin"
      class.used={wire is not none}
      style.--hue={wire.map(it => workshop.hue(it.panel))}
      cx={53.0 + pitch * (F64(pin.index) + 0.5)}
      r={pitch * 0.34}
    />
  }
}

// Text in a drawing doesn't wrap or end in "…" by itself.
fn shortened(name: Str, most: Int) -> Text {
  if name.char_count() <= most { name } else { "{name.first_bytes(most - 1)}…" }
}
