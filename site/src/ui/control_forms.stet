// Adding controls to a panel, and changing one.
import ../catalog/name_list { Mistake }
import ../rules/choices
import ../rules/controls { Control, ControlId, Kind, LampCurrent, Panel, Positions }
import ../rules/names
import ../workshop
import ./form_dialog { FormDialog }
import ./glyph { Picture }

// All of a control but its name, as it stands in a form.
data Traits { kind: Kind, positions: Positions?, milliamps: LampCurrent?, avoids_grid: Bool }

fn Traits.new(control: Control) -> Traits {
  Traits {
    kind: control.kind,
    positions: control.positions,
    milliamps: control.milliamps,
    avoids_grid: control.avoids_grid,
  }
}

// It's none if a number that this kind of control needs was left blank.
fn Traits.applied_to(self, control: Control) -> Control? {
  Control {
    ..control,
    kind: @kind,
    positions: if @kind == :selector { try @positions } else { control.positions },
    milliamps: if @kind.is_lamp() { try @milliamps } else { control.milliamps },
    avoids_grid: @avoids_grid and @kind.has_contacts(),
  }
}

fn Traits.complaint(self) -> Text {
  if @kind.is_lamp() { "Say how much current it draws." } else { "Say how many positions it has." }
}

const first_control = Control { id: ControlId(0), name: "New", kind: :toggle }

pub view AddControls(panel: Panel, on.close) {
  var chosen = choices.of_panel(panel)  // `panel` follows what other tabs save.
  var traits = Traits(first_control)
  var typed = ""
  live count = name_list.read(@typed).size catch _ { 0 }

  fn save() -> Text? {
    listed = name_list.read(@typed) catch mistake { return explain(mistake) }
    model = @traits.applied_to(first_control) else return @traits.complaint()
    id = panel.id
    workshop.revise(
      parts => for name in listed { parts.add_control(id, Control { ..model, name }) },
      chosen: [@chosen],
    )
  }

  <FormDialog
    title="Add controls to {@chosen.name}"
    accept={if @count == 0 { "Add" } else { "Add {@count.with_noun("control", "controls")}" }}
    save={save}
    is_wide={true}
    on.close={on.close()}
  >
    <TraitFields traits={edit @traits}/>
    <label>
      "Names"
      <textarea
        aria-label="Names"
        aria-describedby="names-hint"
        autofocus
        rows="3"
        value={edit @typed}
      ></textarea>
      <small id="names-hint">"One on each line. A line such as CB 1..12 adds twelve."</small>
    </label>
  </FormDialog>
}

fn explain(mistake: Mistake) -> Text {
  match mistake {
    :no_names => "Type at least one name."
    :too_many => "Add up to {name_list.most_at_once} controls at a time."
    :too_long(name) => "“{name}” is longer than {names.longest_name} characters."
    :backward_range(line) => "“{line}” counts down. Put the lower number first."
  }
}

pub view EditControl(control: Control, on.close) {
  var opened = control  // `control` follows what other tabs save.
  var traits = Traits(control)
  var typed: Text = control.name

  fn save() -> Text? {
    name = names.read_edited(@typed, @opened.name) else return form_dialog.name_rule
    changed = @traits.applied_to(Control { ..control, name }) else return @traits.complaint()
    seen = @opened
    workshop.revise(parts => parts.replace_control(seen, changed))
  }

  <FormDialog
    title="Edit {control.name}"
    accept="Save"
    save={save}
    is_wide={true}
    on.close={on.close()}
  >
    <label>"Name" <input autofocus value={edit @typed}/></label>
    <TraitFields traits={edit @traits}/>
  </FormDialog>
}

view TraitFields(edit traits: Traits) {
  <fieldset class="kinds" aria-label="Kind">
    for kind in Kind.all {
      <label>
        <input
          type="radio"
          name="kind"
          aria-label={kind.label}
          checked={@traits.kind == kind}
          on.change={@traits.kind = kind}
        />
        <span class="tile"><Picture kind={kind}/></span>
        <span>{kind.label}<small>{kind.wiring}</small></span>
      </label>
    }
  </fieldset>
  if @traits.kind == :selector {
    <label class="short">
      "Positions" <input inputmode="numeric" value={edit @traits.positions}/>
    </label>
  }
  if @traits.kind.is_lamp() {
    <label class="short">
      "Current in mA" <input inputmode="numeric" value={edit @traits.milliamps}/>
    </label>
  }
  if @traits.kind.has_contacts() {
    <label>
      <input type="checkbox" checked={edit @traits.avoids_grid}/>"Keep out of the switch grid"
    </label>
  }
}
