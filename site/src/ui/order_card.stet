// One order among the offers, with its bill and the buttons that act on it.
import browser
import icons { Icon }
import extra/data_table
import ../planner/quotes { Quote }
import ../reports/bill
import ../rules/orders { Order }
import ./outcome { Outcome }

const columns = [
  data_table.column("design", "Design", sortable: false, cell_class: "wrap"),
  data_table.column("count", "Count", sortable: false, numeric: true),
  data_table.column("price", "Price", sortable: false, numeric: true),
  data_table.column("sum", "Sum", sortable: false, numeric: true),
]

pub view OrderCard(title: Str, quote: Quote, cockpit_name: Str, is_best: Bool, on.use) {
  live buys_boards = not quote.order.boards.is_empty()
  live accept = if @buys_boards { "Add the boards and use this plan" } else { "Use this plan" }

  fn download() {
    Files.download(File([bill.as_csv(quote.order)], "{cockpit_name} order.csv"))
  }

  <Outcome title={title} proposal={quote.proposal} names_all={true}>
    if @buys_boards {
      <Bill order={quote.order}/>
    } else {
      <p class="nothing">"There's nothing to buy."</p>
    }
  </Outcome>
  <div class="stack actions">
    <button aria-label="Download CSV: {title}" on.click={download()}>
      <Icon name={icons.download}/>"Download CSV"
    </button>
    if quote.proposal.changes_something() {
      <button class.primary={is_best} aria-label="{@accept}: {title}" on.click={on.use()}>
        {@accept}
      </button>
    }
  </div>
}

view Bill(order: Order) {
  // A design could be named "Total".
  live table =
    data_table.table(bill.lines(order), line => "{line.price_text()} {line.design}", columns)

  <data_table.Table table={@table} label="Order" cards={false} class="bill">
    view cell(line, field) {
      text = match field {
        "count" => "{line.count}"
        "price" => line.price_text()
        "sum" => "{line.sum}"
        else => line.design
      }

      <span class.total={line.price is none}>{text}</span>
    }
  </data_table.Table>
  if @table.page_count > 1 { <data_table.Footer table={@table}/> }
}
