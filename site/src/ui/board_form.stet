// Describing a board: its current limit, its connectors, and what each pin can do.
import icons { Icon }
import ../catalog/models { Model }
import ../reports/wording
import ../rules/boards { Ability, Board, Connector, ConnectorId, CurrentLimit }
import ../rules/names
import ../rules/spare_ids
import ../workshop
import ./form_dialog { FormDialog }

type PinCount = Int where 1 <= it <= 64, "A connector has from 1 to 64 pins."

// A connector while it's in the form, where its name may be blank.
data Draft { key id: ConnectorId, name: Text, pins: List<List<Ability>> }

fn drafts_of(board: Board) -> List<Draft> {
  board.connectors.map(it => Draft { id: it.id, name: it.name, pins: it.pins })
}

// New pins can do what the last one does.
fn Draft.resize(edit self, count: PinCount) {
  last = @pins.last() else []
  @pins = List.filled_by(count, index => @pins.get(index) else last)
}

fn allow(edit pin: List<Ability>, ability: Ability, is_allowed: Bool) {
  pin = Ability.all.filter(each => if each == ability { is_allowed } else { pin.has(each) })
}

// With `is_new`, it adds a board that starts out like `start`. Otherwise it changes `start`.
pub view BoardForm(start: Board, is_new: Bool, on.close) {
  var opened = start  // `start` follows what other tabs save.
  var name: Text = start.name
  var limit: CurrentLimit? = start.limit
  var connectors = drafts_of(start)

  fn use_model(model: Model) {
    (@limit, @connectors) = (model.limit, drafts_of(model.board("New")))
  }

  // An id that was removed in this form isn't used again, or its wires would pass to the new one.
  fn add_connector() {
    taken = start.connectors.map(it => Int(it.id)) + @connectors.map(it => Int(it.id))
    @connectors.push(Draft {
      id: ConnectorId((taken.max() else 0).checked_add(1) else spare_ids.nth(taken, 0)),
      name: names.unused("J", @connectors.map(it => it.name)),
      pins: List.filled(8, [Ability.input, :scan].list()),
    })
  }

  fn save() -> Text? {
    var board = Board {
      id: start.id,
      name: names.read_edited(@name, @opened.name) else return form_dialog.name_rule,
      limit: @limit else return "Say how much current its lamps may draw.",
      connectors: [],
    }

    for draft in @connectors {
      label = names.read_edited(draft.name, @opened.connector(draft.id)?.name)
        else return "Give each connector a name of 1 to {names.longest_name} characters."
      board.connectors.push(Connector { id: draft.id, name: label, pins: draft.pins })
    }

    if is_new { return workshop.revise(parts => parts.add_board(board)) }
    seen = @opened
    workshop.revise(parts => parts.replace_board(seen, board))
  }

  <FormDialog
    title={if is_new { "Add a board" } else { "Edit {start.name}" }}
    accept={if is_new { "Add" } else { "Save" }}
    save={save}
    is_wide={true}
    on.close={on.close()}
  >
    <div class="basics">
      <label>"Name" <input autofocus value={edit @name}/></label>
      <label>"Lamp limit in mA" <input inputmode="numeric" value={edit @limit}/></label>
    </div>
    if is_new {
      <div class="row models" role="group" aria-label="Start from">
        <span class="muted">"Start from"</span>
        for model in Model.all {
          <button type="button" class="small" data-tip={model.summary} on.click={use_model(model)}>
            {model.label}
          </button>
        }
      </div>
    }
    for at, draft in @connectors {
      <ConnectorFields
        number={at + 1}
        draft={edit @connectors[at]}
        on.remove={@connectors.retain(it => it.id != draft.id)}
      />
    }
    <div>
      <button type="button" on.click={add_connector()}>
        <Icon name={icons.plus}/>"Add connector"
      </button>
    </div>
  </FormDialog>
}

view ConnectorFields(number: Int, edit draft: Draft, on.remove) {
  var is_expanded = false
  live count: PinCount = PinCount.of(@draft.pins.size) else 1

  <div class="connector">
    <input aria-label="Name of connector {number}" value={edit @draft.name}/>
    <span class="input">
      <input
        inputmode="numeric"
        aria-label="Pins on connector {number}"
        value={@count}
        on.change={@draft.resize(value)}
      />
      <span>"pins"</span>
    </span>
    <button
      type="button"
      class="ghost abilities"
      aria-label="What the pins of connector {number} can do"
      aria-expanded={@is_expanded}
      on.click={@is_expanded = not @is_expanded}
    >
      <Icon name={if @is_expanded { icons.chevron_down } else { icons.chevron_right }}/>
      {wording.abilities(@draft.pins)}
    </button>
    <button
      type="button"
      class="ghost icon"
      aria-label="Remove connector {number}"
      on.click={on.remove()}
    >
      <Icon name={icons.trash_2}/>
    </button>
    if @is_expanded {
      <div class="matrix">
        for ability in Ability.all { <AbilityRow ability={ability} draft={edit @draft}/> }
      </div>
    }
  </div>
}

view AbilityRow(ability: Ability, edit draft: Draft) {
  <div class="ability">
    <label data-tip="A pin that {ability.purpose}">
      <input
        type="checkbox"
        aria-label="{ability.label} on all of {@draft.name}"
        checked={@draft.pins.all(pin => pin.has(ability))}
        on.change={for edit pin in @draft.pins { allow(edit pin, ability, checked) }}
      />
      {ability.label}
    </label>
    for at, pin in @draft.pins key at {
      <button
        type="button"
        class="plain"
        aria-label="{ability.label} on {@draft.name}.{at + 1}"
        aria-pressed={pin.has(ability)}
        on.click={allow(edit @draft.pins[at], ability, not pin.has(ability))}
      >
        "{at + 1}"
      </button>
    }
  </div>
}
