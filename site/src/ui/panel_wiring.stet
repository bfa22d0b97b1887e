// What's behind a faceplate: its grids of switches, and what's on each pin of its connectors.
import icons { Icon }
import ../planner/grid { Grid }
import ../reports/wording
import ../rules/boards { Board, Connector }
import ../rules/connections { Route }
import ../rules/controls { ControlId, Panel }
import ../workshop

pub view PanelWiring(panel: Panel, picked: ControlId?, on.pick: ControlId) {
  live plugs = workshop.wires.plugs_of(panel.id, workshop.parts.boards)

  <div class="wiring">
    for board in workshop.parts.boards {
      <GridDiagram panel={panel} board={board} picked={picked} on.pick={on.pick(value)}/>
    }
    if not @plugs.is_empty() {
      <section class="stack">
        <hgroup>
          <h2>"Connectors"</h2>
          <p>
            "To take this panel out, unplug {@plugs.map(((board, it)) => "{board.name} {it.name}").join(" and ")}."
          </p>
        </hgroup>
        <div class="pinouts">
          for (board, connector) in @plugs key (board.id, connector.id) {
            <Pinout board={board} connector={connector} picked={picked}/>
          }
        </div>
      </section>
    }
  </div>
}

view GridDiagram(panel: Panel, board: Board, picked: ControlId?, on.pick: ControlId) {
  live made =
    workshop.cockpit.connections.filter(it => it.lead.panel == panel.id and it.board == board.id)
  live shape = Grid(@made)
  live by_route = Map.of(@made, it => (it.route, it))
  live lit = @made
    .filter(it => it.lead.control == picked)
    .flat_map(it => it.route.pins().map(((pin, _)) => pin))

  if @shape.rows.is_empty() { return }
  <section class="stack">
    <hgroup>
      <h2>"Switch grid on {board.name}"</h2>
      <p>
        "Each contact joins its row to its column through a diode, with the stripe toward the row."
      </p>
    </hgroup>
    <div class="stage">
      <div class="matrix" style.--columns={@shape.columns.size}>
        <span></span>
        for column in @shape.columns key column {
          <span class="terminal column" class.lit={@lit.has(column)}>{board.pin_name(column)}</span>
        }
        for row in @shape.rows key row {
          <span class="terminal" class.lit={@lit.has(row)}>{board.pin_name(row)}</span>
          for column in @shape.columns key column {
            <div class="crossing" class.row-lit={@lit.has(row)} class.column-lit={@lit.has(column)}>
              if @by_route.get(Route.grid(row, column)) is some(it) {
                title = wording.lead_title(workshop.parts, it.lead)
                <button
                  class="plain"
                  aria-label="{title} at {wording.route_name(board, it.route)}"
                  aria-pressed={it.lead.control == picked}
                  on.click={on.pick(it.lead.control)}
                >
                  if it.is_soldered { <Icon name={icons.lock}/> }
                  {title}
                </button>
              }
            </div>
          }
        }
      </div>
    </div>
  </section>
}

view Pinout(board: Board, connector: Connector, picked: ControlId?) {
  <div class="card pinout">
    <h3>"{board.name} {connector.name}"</h3>
    <ol>
      for pin in connector.all_pins() key pin {
        wire = workshop.wires.at(board.id, pin)
        <li
          class.used={wire is not none}
          class.lit={wire?.leads.any(it => it.control == picked) else false}
        >
          <span class="pad">"{pin.index + 1}"</span>
          if wire is some(it) { {wording.purpose(workshop.parts, it)} } else { "Free" }
        </li>
      }
    </ol>
  </div>
}
