// Ticking controls, and choosing the panel that they move to.
import fields
import extra/data_table
import widgets/toasts
import ../reports/wording
import ../rules/choices
import ../rules/controls { Control, Panel }
import ../rules/moves { Move }
import ../workshop
import ./form_dialog { FormDialog }
import ./part_select { PartSelect }

data Row { name: Text, connectors: Text }
Row is fields.Fields

const columns = [
  data_table.column("name", "Control", cell_class: "wrap"),
  data_table.column("connectors", "Connector", cell_class: "wrap"),
]

// It shows the connectors, since the controls that share one can only move together.
fn row_of(panel: Panel, control: Control) -> Row {
  made = panel.leads(control).filter_map(lead => workshop.by_lead.get(lead))
  plugs = made.flat_map(
    it => it.route.pins().map(((pin, _)) => wording.plug(workshop.parts, it.board, pin.connector))
  )
  listed = if made.is_empty() { "No pins" } else { Set.of(plugs).keys().join(", ") }
  Row {
    name: control.name,
    connectors: if made.any(it => it.is_soldered) { "{listed} (soldered)" } else { listed },
  }
}

fn others_than(from: Panel) -> List<Panel> { workshop.parts.panels.filter(it => it.id != from.id) }

// It lists the controls as they were when it opened, so that another tab can't take a tick away.
// There has to be another panel then.
pub view MoveControls(from: Panel, on.close) {
  var rows = from.controls.map(control => row_of(from, control))
  var wired = workshop.cockpit.connections
  var to = others_than(from)[0]
  live others = others_than(from)
  live table = data_table.table(@rows, row => row.name, columns, is_paged: false, selectable: true)
  live ticked = from.controls.filter(control => @table.selected.has(control.name))

  fn save() -> Text? {
    wanted = Move { from: from.id, to: @to.id, ticked: @ticked, wired: @wired }
    workshop.move_controls(wanted, choices.of_panel(@to))
  }

  fn announce() {
    toasts.show("Moved {@ticked.size.with_noun("control", "controls")} to {@to.name}.")
  }

  <FormDialog
    title="Move controls from {from.name}"
    accept="Move"
    can_accept={not @ticked.is_empty()}
    save={save}
    on.saved={announce()}
    on.close={on.close()}
  >
    <label>
      "To panel"
      <PartSelect
        autofocus
        aria-label="To panel"
        options={@others.map(choices.of_panel)}
        chosen={choices.of_panel(@to)}
        on.pick={@to = @others[value]}
      />
    </label>
    <data_table.Table table={@table} label="Controls to move" cards={false} class="movable"/>
    <p class="muted">
      "{@ticked.size} of {@rows.size} ticked. They keep their pins, so those that share a connector have to move together."
    </p>
  </FormDialog>
}
