// The designs that can be bought, and the forms that change them.
import fields
import icons { Icon }
import extra/data_table
import widgets/toasts
import ../rules/choices
import ../rules/names { Name }
import ../rules/prices { Cap, Design, Price }
import ../workshop
import ./form_dialog { FormDialog }
import ./part_select { PartSelect }

data Row { name: Name, pins: Int, limit: Int, price: Int, cap: Text }
Row is fields.Fields

// They can't be sorted, since an order and its new boards follow the list's own order.
const columns = [
  data_table.column("name", "Design", sortable: false),
  data_table.column("pins", "Pins", sortable: false, numeric: true),
  data_table.column("limit", "Lamp limit", sortable: false, numeric: true),
  data_table.column("price", "Price", sortable: false, numeric: true),
  data_table.column("cap", "Cap", sortable: false, numeric: true),
  data_table.actions_column("Changes", width: 120),
]

const price_missing = "Give it a price from 1 to 99999."

fn row_of(design: Design) -> Row {
  Row {
    name: design.name,
    pins: design.connectors.sum(connector => connector.pins.size),
    limit: design.limit,
    price: design.price,
    cap: if design.cap is some(cap) { "{cap}" } else { "None" },
  }
}

pub view PriceListSection() {
  var is_adding = false
  var editing: Design? = none
  live designs = workshop.cockpit.price_list().designs
  live table = data_table.table(@designs.map(row_of), row => row.name, columns)

  fn remove(name: Name) {
    match workshop.change_prices(:remove(name)) {
      some(problem) => toasts.show(problem, kind: :error)
      none => toasts.show("Removed {name} from the price list. Undo brings it back.")
    }
  }

  <section id="price-list" class="stack price-list" aria-label="Price list">
    <header class="screen-heading">
      <hgroup>
        <h2>"Price list"</h2>
        <p>"The designs that can be bought. A cap is the most that one order buys."</p>
      </hgroup>
      <button disabled={workshop.parts.boards.is_empty()} on.click={@is_adding = true}>
        <Icon name={icons.plus}/>"Add one of my boards"
      </button>
    </header>
    <data_table.Table table={@table} label="Designs" empty="No designs are listed.">
      view cell(row, field) {
        match field {
          "limit" => "{row.limit} mA"
          "price" => "{row.price}"
          "actions" => <div class="changes">
            <button
              class="ghost small"
              aria-label="Edit design {row.name}"
              on.click={@editing = @designs.first_where(it => it.name == row.name)}
            >
              "Edit"
            </button>
            <button
              class="ghost small icon"
              aria-label="Remove design {row.name}"
              data-tip="Remove"
              on.click={remove(row.name)}
            >
              <Icon name={icons.trash_2}/>
            </button>
          </div>
          else => "{@table.cell_text(row, field)}"
        }
      }
    </data_table.Table>
    if @table.page_count > 1 { <data_table.Footer table={@table}/> }
  </section>
  if @is_adding { <AddForm on.close={@is_adding = false}/> }
  if @editing is some(seen) {
    <TermsForm key={seen.name} seen={seen} on.close={@editing = none}/>
  }
}

// There has to be a board when it opens.
view AddForm(on.close) {
  var board = workshop.parts.boards[0]
  var name = ""
  var price: Price? = none

  fn save() -> Text? {
    workshop.change_prices(
      :add(
        @board.id,
        names.read(@name) else return form_dialog.name_rule,
        @price else return price_missing,
      ),
      chosen: [choices.of_board(@board)],
    )
  }

  <FormDialog title="Add a board to the price list" accept="Add" save={save} on.close={on.close()}>
    <label>
      "Board"
      <PartSelect
        autofocus
        aria-label="Board"
        options={workshop.parts.boards.map(choices.of_board)}
        chosen={choices.of_board(@board)}
        on.pick={@board = workshop.parts.boards[value]}
      />
      <small>"Its connectors, pins and lamp limit are copied as they are now."</small>
    </label>
    <label>"Name" <input value={edit @name}/></label>
    <label>"Price" <input inputmode="numeric" value={edit @price}/></label>
  </FormDialog>
}

view TermsForm(seen: Design, on.close) {
  var price: Price? = seen.price
  var cap: Cap? = seen.cap

  fn save() -> Text? {
    workshop.change_prices(:set_terms(seen, @price else return price_missing, @cap))
  }

  <FormDialog title="Edit {seen.name}" accept="Save" save={save} on.close={on.close()}>
    <label>"Price" <input autofocus inputmode="numeric" value={edit @price}/></label>
    <label>"Cap" <input inputmode="numeric" placeholder="None" value={edit @cap}/></label>
  </FormDialog>
}
