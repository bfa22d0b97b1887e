// The buttons that add a panel, and those that act on a whole one.
import icons { Icon }
import router
import widgets/menus
import ../reports/figures { Figures }
import ../rules/choices { Chosen }
import ../rules/controls { Panel }
import ../rules/names { Name }
import ../workshop
import ./control_forms { AddControls }
import ./form_dialog { NameDialog }

pub view AddPanel() {
  var is_open = false

  fn add(name: Name) -> Text? { workshop.revise(parts => parts.add_panel(name)) }

  fn show_newest() {
    router.push("/panels?panel={Int(workshop.parts.panels.last()?.id else return)}")
  }

  <button on.click={@is_open = true}>
    <Icon name={icons.plus}/>"Add panel"
  </button>
  if @is_open {
    <NameDialog
      title="Add a panel"
      accept="Add"
      initial=""
      save={add}
      on.saved={show_newest()}
      on.close={@is_open = false}
    />
  }
}

type Form = adding_controls | renaming(Chosen)

pub view PanelActions(panel: Panel, totals: Figures, on.move_controls) {
  var form: Form? = none

  fn rename(chosen: Chosen, name: Name) -> Text? {
    id = panel.id
    workshop.revise(parts => parts.rename_panel(id, name), chosen: [chosen])
  }

  <button on.click={@form = :adding_controls}><Icon name={icons.plus}/>"Add controls"</button>
  if totals.soldered < totals.connections {
    <button on.click={workshop.solder(panel.all_leads())}>
      <Icon name={icons.lock}/>"Mark all soldered"
    </button>
  }
  <menus.Menu aria-label="More for this panel" class="ghost icon">
    view label() { <Icon name={icons.ellipsis}/> }
    <menus.MenuItem on.click={@form = :renaming(choices.of_panel(panel))}>
      "Rename panel"
    </menus.MenuItem>
    <menus.MenuItem
      disabled={panel.controls.is_empty() or workshop.parts.panels.size == 1}
      on.click={on.move_controls()}
    >
      "Move controls"
    </menus.MenuItem>
    <menus.MenuItem disabled={totals.soldered == 0} on.click={unlock_panel(panel)}>
      "Mark all not soldered"
    </menus.MenuItem>
    <menus.MenuItem
      on.click={
        id = panel.id
        workshop.remove(panel.name, parts => parts.remove_panel(id))
      }
    >
      "Remove panel"
    </menus.MenuItem>
  </menus.Menu>
  match @form {
    some(:adding_controls) => <AddControls panel={panel} on.close={@form = none}/>
    some(:renaming(chosen)) => <NameDialog
      title="Rename {chosen.name}"
      accept="Save"
      initial={chosen.name}
      save={name => rename(chosen, name)}
      on.close={@form = none}
    />
    none => {}
  }
}

// A claim in app.stet names this, as one of the only three functions that may take a mark off.
fn unlock_panel(panel: Panel) { workshop.unsolder(panel.all_leads()) }
