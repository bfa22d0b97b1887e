// Ticking controls, and choosing the panel that they move to.
import fields
import extra/data_table
import widgets/toasts
import ../reports/wording
import ../rules/controls { Control, Panel }
import ../rules/moves { Move }
import ../workshop
import ./form_dialog { FormDialog }

data Row { name: Text, connectors: Text }
Row is fields.Fields

const columns = [
  data_table.column("name", "Control", cell_class: "wrap"),
  data_table.column("connectors", "Connector", cell_class: "wrap"),
]

// It shows the connectors, since the controls that share one can only move together.
fn row_of(panel: Panel, control: Control) -> Row {
  made = panel.leads(control).filter_map(lead => workshop.by_lead.get(lead))
  plugs = made.flat_map(
    it => it.route.pins().map(((pin, _)) => wording.plug(workshop.parts, it.board, pin.connector))
  )
  listed = if made.is_empty() { "No pins" } else { Set.of(plugs).keys().join(", ") }
  Row {
    name: control.name,
    connectors: if made.any(it => it.is_soldered) { "{listed} (soldered)" } else { listed },
  }
}

// It lists the controls as they were when it opened, so that another tab can't take a tick away.
pub view MoveControls(from: Panel, on.close) {
  var rows = from.controls.map(control => row_of(from, control))
  var wired = workshop.cockpit.connections
  var to: Panel? = workshop.parts.panels.first_where(panel => panel.id != from.id)
  var problem: Text? = none
  live table = data_table.table(@rows, row => row.name, columns, is_paged: false, selectable: true)
  live ticked = from.controls.filter(control => @table.selected.has(control.name))

  fn submit() {
    id = @to?.id else return
    @problem =
      workshop.move_controls(Move { from: from.id, to: id, ticked: @ticked, wired: @wired })
    if @problem is not none { return }
    name = workshop.parts.panel(id)?.name else panic("the controls are on it")
    toasts.show("Moved {@ticked.size.with_noun("control", "controls")} to {name}.")
    on.close()
  }

  <FormDialog
    title="Move controls from {from.name}"
    accept="Move"
    can_accept={not @ticked.is_empty()}
    problem={@problem}
    on.submit={submit()}
    on.close={on.close()}
  >
    <label>
      "To panel"
      <select
        autofocus
        aria-label="To panel"
        value={@to.map(panel => Int(panel.id))}
        on.change={@to = workshop.parts.panels.first_where(panel => Int(panel.id) == value)}
      >
        for panel in workshop.parts.panels if panel.id != from.id {
          <option value={Int(panel.id)}>{panel.name}</option>
        }
        if @to is some(chosen) and workshop.parts.panel(chosen.id) is none {
          <option value={Int(chosen.id)} disabled>"{chosen.name} (removed)"</option>
        }
      </select>
    </label>
    <data_table.Table table={@table} label="Controls to move" cards={false} class="movable"/>
    <p class="muted">
      "{@ticked.size} of {@rows.size} ticked. They keep their pins, so those that share a connector have to move together."
    </p>
  </FormDialog>
}
