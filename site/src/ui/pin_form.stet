// Choosing a control's pins by hand, as when it was wired before it was planned.
import ../reports/wording
import ../rules/boards { Board }
import ../rules/choices
import ../rules/connections { Connection }
import ../rules/controls { Control, Panel }
import ../saving/slots
import ../workshop
import ./form_dialog { FormDialog }
import ./part_select { PartSelect, PinSelect }
import ./pin_draft { Draft, Opening }

// `control` is as it was when the form opened, and there has to be at least one board then.
pub view PinForm(panel: Panel, control: Control, on.close) {
  live leads = panel.leads(control)
  live wired = @leads.filter_map(lead => workshop.by_lead.get(lead))
  var draft = Draft(first_board(panel, @wired), @leads, @wired)
  var opening = Opening { control, wired: @wired, chosen: @draft.chosen_for(@leads) }
  var displaces = false
  live board = @draft.board_in(workshop.parts)
  live fields = @draft.fields(workshop.parts, control, @leads, @wired)

  // Of these refusals, it gives the first that applies:
  // 1. A chosen board or connector is gone or renamed.
  // 2. Another tab has changed the control or its pins.
  // 3. The pins would break a rule of the wiring.
  // The workshop gives the first and the last, so the second stands aside for the first.
  fn save() -> Text? {
    slots.catch_up()
    free = @leads.filter(lead => not pin_draft.is_soldered(lead, @wired))
    chosen = @draft.chosen_for(free)
    is_choice_lost = choices.first_lost(workshop.parts, chosen) is not none
    if not is_choice_lost and @opening.is_outdated(workshop.parts, @leads, @wired) {
      return wording.explain(workshop.parts, :outdated(control.name))
    }

    wanted = free.filter_map(lead => @draft.connection(control, lead))
    workshop.rewire_control(control.id, wanted, @displaces, chosen)
  }

  <FormDialog title="Pins for {control.name}" accept="Save" save={save} on.close={on.close()}>
    <label>
      "Board"
      <PartSelect
        disabled={@fields.is_board_locked}
        options={workshop.parts.boards.map(choices.of_board)}
        chosen={choices.of_board(@draft.board)}
        on.pick={@draft = Draft(workshop.parts.boards[value], @leads, @wired)}
      />
    </label>
    if @leads.any(lead => control.is_plain(lead.index)) {
      <label>
        "Grid row"
        <PinSelect
          disabled={@fields.row.is_locked}
          board={@board}
          need={:scan}
          chosen={@fields.row.shown}
          blank="None, wired direct"
          on.pick={@draft.row = value}
        />
      </label>
    }
    for at, field in @fields.pins key at {
      is_column = @draft.row is not none and control.is_plain(at)
      <label>
        "{if is_column { "Column" } else { "Pin" }} for {control.title(at)}"
        <PinSelect
          disabled={field.is_locked}
          board={@board}
          need={control.need(at)}
          chosen={field.shown}
          blank="No pin"
          on.pick={@draft.pins[at] = value}
        />
      </label>
    }
    <label>
      <input type="checkbox" checked={edit @displaces}/>
      "Clear planned connections that are in the way"
    </label>
  </FormDialog>
}

// The control's own board, or else one that its panel uses, or else the first.
fn first_board(panel: Panel, wired: [Connection]) -> Board {
  near =
    wired.first() else workshop.cockpit.connections.first_where(it => it.lead.panel == panel.id)
  workshop.parts.boards.first_where(board => board.id == near?.board) else workshop.parts.boards[0]
}
