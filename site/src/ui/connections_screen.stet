// The connection table, to search, tick off, print or take to a spreadsheet.
import browser
import icons { Icon }
import extra/data_table
import widgets/toasts
import ../reports/connection_table { Line }
import ../workshop
import ./frame { Frame }

// Cells wrap, since a pin's number comes last and would be the first thing to be cut off.
const columns = [
  data_table.column("control", "Control", cell_class: "wrap"),
  data_table.column("panel", "Panel", filter: true, cell_class: "wrap"),
  data_table.column("kind", "Kind", cell_class: "wrap"),
  data_table.column("board", "Board", filter: true, cell_class: "wrap"),
  data_table.column("pin", "Pin", cell_class: "wrap"),
  data_table.column("other_side", "Other side", cell_class: "wrap"),
  data_table.column("status", "Status", filter: true),
]

pub view ConnectionsScreen() at "/connections" in Frame {
  live lines = connection_table.lines(workshop.cockpit)
  live table = data_table.table(
    @lines,
    line => "{Int(line.lead.control)}.{line.lead.index}",
    columns,
    is_paged: false,
    selectable: true,
  )

  // A tick is for the pins that the line had then, and a plan or an Undo may have moved it since.
  fn mark(is_soldered: Bool) {
    ticked = @table.rows_when_selected()
    same = ticked.filter(line => @lines.has(line))
    if is_soldered { workshop.solder(same.map(line => line.lead)) } else { unlock_lines(same) }
    @table.clear_selection()
    if same.size < ticked.size {
      changed = (ticked.size - same.size).with_noun(
        "line has changed since it was ticked, so it was",
        "lines have changed since they were ticked, so they were",
      )
      toasts.show("{changed} left alone.", kind: :warning)
    }
  }

  fn download() {
    Files.download(
      File(
        [connection_table.as_csv(@table.matching_rows())],
        "{workshop.parts.name} connections.csv",
      )
    )
  }

  <title>"Connections · Cockpit Panel Wiring"</title>
  <main class="screen">
    <header class="screen-heading">
      <hgroup>
        <h1>
          "Connections" if @table.shown_query.is_filtered() { " (filtered)" }
        </h1>
        <p>
          "{workshop.parts.name}. A contact on a row needs a diode, with the stripe toward the row."
        </p>
      </hgroup>
      <button on.click={download()}><Icon name={icons.download}/>"Download CSV"</button>
      <button on.click={Window.print()}><Icon name={icons.printer}/>"Print"</button>
    </header>
    <data_table.Toolbar table={@table} class="toolbar">
      if not @table.selected.is_empty() {
        <button on.click={mark(true)}><Icon name={icons.lock}/>"Mark soldered"</button>
        <button on.click={mark(false)}><Icon name={icons.lock_open}/>"Mark not soldered"</button>
      }
    </data_table.Toolbar>
    <data_table.Table
      table={@table}
      label="Connections"
      empty="No controls are listed yet."
      class="connections"
    >
      view cell(line, field) {
        <Cell line={line} field={field} text={@table.cell_text(line, field)}/>
      }
    </data_table.Table>
    <data_table.Footer table={@table}/>
  </main>
}

fn unlock_lines(ticked: [Line]) { workshop.unsolder(ticked.map(line => line.lead)) }

view Cell(line: Line, field: Str, text: Str) {
  match field {
    "panel" => <span class="panel" style.--hue={workshop.hue(line.lead.panel)}>
      <span class="swatch"></span>{text}
    </span>
    "pin" | "other_side" => <span class="pin-name">{text}</span>
    "status" => {
      made = workshop.by_lead.get(line.lead)
      <span class="badge" class.warning={made is none} class.success={made?.is_soldered else false}>
        {text}
      </span>
    }
    else => "{text}"
  }
}
