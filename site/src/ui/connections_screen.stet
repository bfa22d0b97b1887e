// The connection table, to search, tick off, print or take to a spreadsheet.
import browser
import icons { Icon }
import extra/data_table
import extra/data_table/selection
import widgets/toasts
import ../reports/connection_table { Line }
import ../saving/slots
import ../workshop
import ./frame { Frame }

// Cells wrap, since a pin's number comes last and would be the first thing to be cut off.
const columns = [
  data_table.column("tick", "Ticked", cell_class: "tick", has_data: false),
  data_table.column("control", "Control", cell_class: "wrap card-top"),
  data_table.column("panel", "Panel", filter: true, cell_class: "wrap"),
  data_table.column("kind", "Kind", cell_class: "wrap"),
  data_table.column("board", "Board", filter: true, cell_class: "wrap"),
  data_table.column("pin", "Pin", cell_class: "wrap"),
  data_table.column("other_side", "Other side", cell_class: "wrap"),
  data_table.column("status", "Status", filter: true),
]

fn id_of(line: Line) -> Text { "{Int(line.lead.control)}.{line.lead.index}" }

pub view ConnectionsScreen() at "/connections" in Frame {
  live lines = connection_table.lines(workshop.cockpit)
  live table = data_table.table(@lines, id_of, columns, is_paged: false)
  live matching = @table.matching_rows().map(line => (id_of(line), line))

  // The table could keep these itself, but it would drop them at each search.
  var ticks = selection.empty<Line>()
  live ticked_in_view = @matching.count(((id, _)) => @ticks.picked.has(id))

  fn tick(line: Line, extends: Bool) {
    at = @matching.find_where(((id, _)) => id == id_of(line)) else return
    @ticks.click(@matching, at, extends)
  }

  // A tick is for the pins that the line had then, and a plan or an Undo may have moved it since.
  fn mark(is_soldered: Bool) {
    slots.catch_up()
    same = @lines.filter(line => @ticks.picked.get(id_of(line)) == line)
    leads = same.map(line => line.lead)
    is_done = if is_soldered { workshop.solder(leads) } else { unlock_lines(same) }
    if not is_done { return }

    warn_of(
      @ticks.picked.size - same.size,
      "line has changed since it was ticked, so it was left alone.",
      "lines have changed since they were ticked, so they were left alone.",
    )
    if is_soldered {
      warn_of(
        leads.count(lead => not workshop.by_lead.has(lead)),
        "line has no pins, so it wasn't marked.",
        "lines have no pins, so they weren't marked.",
      )
    }

    @ticks = selection.empty()
  }

  fn download() {
    Files.download(
      File(
        [connection_table.as_csv(@table.matching_rows())],
        "{workshop.parts.name} connections.csv",
      )
    )
  }

  <title>"Connections · Cockpit Panel Wiring"</title>
  <main class="screen">
    <header class="screen-heading">
      <hgroup>
        <h1>
          "Connections" if @table.shown_query.is_filtered() { " (filtered)" }
        </h1>
        <p>
          "{workshop.parts.name}. A contact on a row needs a diode, with the stripe toward the row."
        </p>
      </hgroup>
      <button on.click={download()}><Icon name={icons.download}/>"Download CSV"</button>
      <button on.click={Window.print()}><Icon name={icons.printer}/>"Print"</button>
    </header>
    <data_table.Toolbar table={@table} class="toolbar">
      if not @ticks.picked.is_empty() {
        <span class="tally" role="status">
          "{@ticks.picked.size} ticked, {@ticks.picked.size - @ticked_in_view} hidden"
        </span>
        <button class="ghost" on.click={@ticks = selection.empty()}>"Clear all ticks"</button>
        <button on.click={mark(true)}><Icon name={icons.lock}/>"Mark soldered"</button>
        <button on.click={mark(false)}><Icon name={icons.lock_open}/>"Mark not soldered"</button>
      }
    </data_table.Toolbar>
    <data_table.Table
      table={@table}
      label="Connections"
      empty="No controls are listed yet."
      class="connections"
    >
      view header(index, column) {
        if column.field == "tick" {
          <th scope="col" class="tick">
            <input
              type="checkbox"
              aria-label="Select all rows shown"
              disabled={@matching.is_empty()}
              checked={0 < @ticked_in_view == @matching.size}
              indeterminate={0 < @ticked_in_view < @matching.size}
              on.change={@ticks.set(@matching, checked)}
            />
          </th>
        } else {
          <data_table.Header table={@table} index={index} column={column}/>
        }
      }
      view cell(line, field) {
        if field == "tick" {
          <input
            type="checkbox"
            aria-label="Select {line.control}"
            checked={@ticks.picked.has(id_of(line))}
            on.click={tick(line, event.shift)}
          />
        } else {
          <Cell line={line} field={field} text={@table.cell_text(line, field)}/>
        }
      }
    </data_table.Table>
    <data_table.Footer table={@table}/>
  </main>
}

// A claim in app.stet names this, as one of the only three functions that may take a mark off.
fn unlock_lines(ticked: [Line]) -> Bool { workshop.unsolder(ticked.map(line => line.lead)) }

fn warn_of(count: Int, one: Str, several: Str) {
  if count > 0 { toasts.show(count.with_noun(one, several), kind: :warning) }
}

view Cell(line: Line, field: Str, text: Str) {
  match field {
    "panel" => <span class="panel" style.--hue={workshop.hue(line.lead.panel)}>
      <span class="swatch"></span>{text}
    </span>
    "pin" | "other_side" => <span class="pin-name">{text}</span>
    "status" => {
      made = workshop.by_lead.get(line.lead)
      <span class="badge" class.warning={made is none} class.success={made?.is_soldered else false}>
        {text}
      </span>
    }
    else => "{text}"
  }
}
