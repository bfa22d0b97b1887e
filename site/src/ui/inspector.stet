// The control that's picked on a faceplate, with where each of its leads goes.
import icons { Icon }
import ../planner/obstacles
import ../reports/wording
import ../rules/controls { Control, Lead, Panel }
import ../workshop
import ./control_forms { EditControl }
import ./glyph { Picture }
import ./pin_form { PinForm }

pub view Inspector(panel: Panel, control: Control?, on.close) {
  <aside class="inspector card stack" class.is-open={control is not none} aria-label="Control">
    if control is some(picked) {
      <Details key={picked.id} panel={panel} control={picked} on.close={on.close()}/>
    } else {
      <p class="muted">"Pick a control to see its pins, and to lock them once they're soldered."</p>
      <p class="key"><Icon name={icons.lock}/>"Soldered, so it never moves"</p>
      <p class="key"><Icon name={icons.unplug}/>"Still needs pins"</p>
    }
  </aside>
}

view Details(panel: Panel, control: Control, on.close) {
  var is_editing = false
  var choosing_pins: Control? = none
  live can_move = workshop.progress_of(panel, control) != :soldered
  live unwired = obstacles.find(
    workshop.parts,
    [Panel { ..panel, controls: [control] }],
    workshop.cockpit.connections,
  )

  <header>
    <span class="tile"><Picture kind={control.kind} positions={control.positions}/></span>
    <hgroup>
      <h2>{control.name}</h2>
      <p>
        {control.kind.label} if control.kind.is_lamp() { ", {control.milliamps} mA" }
      </p>
    </hgroup>
    <button class="ghost icon" aria-label="Close {control.name}" on.click={on.close()}>
      <Icon name={icons.x}/>
    </button>
  </header>
  <ul class="leads">
    for lead in panel.leads(control) key lead { <LeadRow control={control} lead={lead}/> }
  </ul>
  if @unwired.first() is some(it) {
    <p class="alert warning">
      {it.obstacle.advice}
      if it.obstacle is :no_current | :no_connector {
        " Or plan the wiring again, which may make room."
      }
    </p>
  }
  <div class="row actions">
    <button class="small" on.click={@is_editing = true}>"Edit"</button>
    <button
      class="small"
      disabled={not @can_move or workshop.parts.boards.is_empty()}
      on.click={@choosing_pins = control}
    >
      "Choose pins"
    </button>
    <button
      class="small ghost"
      on.click={
        id = control.id
        workshop.remove(control.name, parts => parts.remove_control(id))
      }
    >
      "Remove"
    </button>
  </div>
  if @choosing_pins is some(seen) and @can_move {
    <PinForm key={seen.id} panel={panel} control={seen} on.close={@choosing_pins = none}/>
  }
  if @is_editing {
    <EditControl control={control} on.close={@is_editing = false}/>
  }
}

view LeadRow(control: Control, lead: Lead) {
  title = control.title(lead.index)

  <li>
    <div>
      <small>{title}</small>
      if workshop.by_lead.get(lead) is some(made) {
        <span class="pin-name">{wording.place(workshop.parts, made)}</span>
      } else {
        <span class="muted">"No pin yet"</span>
      }
    </div>
    if workshop.by_lead.get(lead) is some(made) {
      <label>
        <input
          type="checkbox"
          aria-label="{title} is soldered"
          checked={made.is_soldered}
          on.change={if checked { workshop.solder([lead]) } else { unlock_lead(lead) }}
        />
        "Soldered"
      </label>
    }
  </li>
}

// A claim in app.stet names this, as one of the only three functions that may take a mark off.
fn unlock_lead(lead: Lead) { workshop.unsolder([lead]) }
