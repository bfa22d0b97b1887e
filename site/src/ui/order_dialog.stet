// Works out which boards to buy, and lets the builders choose an order.
import browser
import icons { Icon }
import worker
import extra/data_table
import widgets/dialog
import widgets/toasts
import ../planner/quotes { Quote, Quotes }
import ../reports/bill
import ../rules/cockpit { Cockpit }
import ../rules/orders { Order }
import ../workshop
import ./plan_parts { NoPlanner, Options, Outcome }

const columns = [
  data_table.column("design", "Design", sortable: false, cell_class: "wrap"),
  data_table.column("count", "Count", sortable: false, numeric: true),
  data_table.column("price", "Price", sortable: false, numeric: true),
  data_table.column("sum", "Sum", sortable: false, numeric: true),
]

var is_open = false

pub fn open() { @is_open = true }

// The frame draws this once.
pub view OrderDialog() {
  if @is_open {
    <dialog.Dialog aria-label="Boards to buy" class="orders" on.close={@is_open = false}>
      <Choices/>
    </dialog.Dialog>
  }
}

// `quotes` is none if the browser couldn't load the planner.
data Search { cockpit: Cockpit, quotes: Quotes? }

view Choices() {
  var latest: Search? = none
  live is_done = @latest?.cockpit == workshop.cockpit

  // The worker is stopped when the dialog closes or the cockpit changes.
  task search {
    restart on workshop.cockpit

    cockpit = copy workshop.cockpit
    quotes = await worker.run(() => Quotes(cockpit))
    @latest = Search { cockpit, quotes }
  }

  <h2>"Boards to buy"</h2>
  if not @is_done {
    <p role="status" class="row"><span class="spinner"></span>"Trying mixes of boards…"</p>
  } else if @latest is some(done) and done.quotes is some(found) {
    <Options
      no_repack={if found.repacked is none { some("order") } else { none }}
      boards_held={found.boards_held_by_solder}
    >
      <Choice
        title="Leave the rest in place"
        seen={done.cockpit}
        quote={found.in_place}
        is_best={found.repacked is none}
      />
      if found.repacked is some(repacked) {
        <Choice
          title="Repack what isn't soldered"
          seen={done.cockpit}
          quote={repacked}
          is_best={true}
        />
      }
    </Options>
  } else {
    <NoPlanner/>
  }
  <footer><button on.click={@is_open = false}>"Close"</button></footer>
}

view Choice(title: Str, seen: Cockpit, quote: Quote, is_best: Bool) {
  live count = quote.order.boards.size
  live accept = if @count > 0 { "Add the boards and use this plan" } else { "Use this plan" }

  fn apply() {
    done = if @count > 0 {
      "Added {@count.with_noun("board", "boards")}, and planned the wiring."
    } else {
      "The wiring is planned."
    }

    if workshop.buy(seen, quote.order) is some(problem) {
      return toasts.show(problem, kind: :error)
    }

    toasts.show(done, kind: :success)
    @is_open = false
  }

  fn download() {
    Files.download(File([bill.as_csv(quote.order)], "{seen.parts.name} order.csv"))
  }

  <section class="card stack" aria-label={title}>
    <Outcome title={title} proposal={quote.proposal} most_named={quote.proposal.left_out.size}>
      if @count > 0 {
        <Bill order={quote.order}/>
      } else {
        <p class="nothing">"There's nothing to buy."</p>
      }
    </Outcome>
    <div class="stack actions">
      <button aria-label="Download CSV: {title}" on.click={download()}>
        <Icon name={icons.download}/>"Download CSV"
      </button>
      if quote.proposal.changes_something() {
        <button class.primary={is_best} aria-label="{@accept}: {title}" on.click={apply()}>
          {@accept}
        </button>
      }
    </div>
  </section>
}

view Bill(order: Order) {
  // A design could be named "Total".
  live table =
    data_table.table(bill.lines(order), line => "{line.price_text()} {line.design}", columns)

  <data_table.Table table={@table} label="Order" cards={false} class="bill">
    view cell(line, field) {
      text = match field {
        "count" => "{line.count}"
        "price" => line.price_text()
        "sum" => "{line.sum}"
        else => line.design
      }

      <span class.total={line.price is none}>{text}</span>
    }
  </data_table.Table>
  if @table.page_count > 1 { <data_table.Footer table={@table}/> }
}
