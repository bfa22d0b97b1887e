// One panel: its faceplate, the control that's picked on it, and its wiring.
import icons { Icon }
import ../reports/figures { Figures }
import ../rules/controls { Control, ControlId, Panel, PanelId }
import ../workshop
import ./frame { Frame }
import ./glyph { Picture }
import ./inspector { Inspector }
import ./move_form { MoveControls }
import ./panel_actions { AddPanel, PanelActions }
import ./panel_wiring { PanelWiring }

pub view PanelScreen(panel: Int? = none) at "/panels" in Frame {
  // Its dialog is drawn here, so that it stays open even if another tab removes the panel.
  var moving_from: Panel? = none
  live shown =
    workshop.parts.panels.first_where(it => Int(it.id) == panel) else workshop.parts.panels.first()

  <title>"Panels · Cockpit Panel Wiring"</title>
  <main class="panels">
    <nav class="panel-list" aria-label="Panels">
      for each in workshop.parts.panels {
        <PanelLink panel={each} is_current={each.id == @shown?.id}/>
      }
      <AddPanel/>
    </nav>
    if @shown is some(found) {
      <Workbench key={found.id} panel={found} on.move_controls={@moving_from = found}/>
    } else {
      <div class="empty">
        <h1>"No panels yet"</h1><p>"Add one for each plate that comes out of the cockpit."</p>
      </div>
    }
    if @moving_from is some(from) {
      <MoveControls key={from.id} from={from} on.close={@moving_from = none}/>
    }
  </main>
}

view PanelLink(panel: Panel, is_current: Bool) {
  live it = Figures([panel], workshop.cockpit.connections)

  <a
    href="/panels?panel={Int(panel.id)}"
    aria-current={if is_current { "page" }}
    style.--hue={workshop.hue(panel.id)}
  >
    <span class="swatch"></span>
    <span class="title">{panel.name}</span>
    if @it.unwired > 0 {
      <span class="badge warning" aria-label="{@it.unwired} without pins">"{@it.unwired}"</span>
    } else if @it.connections > 0 and @it.soldered == @it.connections {
      <Icon name={icons.lock}/>
    }
  </a>
}

view Workbench(panel: Panel, on.move_controls) {
  var picked: ControlId? = none
  live it = Figures([panel], workshop.cockpit.connections)

  <div class="workbench" style.--hue={workshop.hue(panel.id)}>
    <header class="screen-heading">
      <hgroup><h1>{panel.name}</h1><p>{summary(@it)}</p></hgroup>
      <PanelActions panel={panel} totals={@it} on.move_controls={on.move_controls()}/>
    </header>
    <div class="faceplate" role="group" aria-label="Faceplate">
      for control in panel.controls {
        <Mounted
          panel={panel}
          control={control}
          is_picked={@picked == control.id}
          on.pick={@picked = if @picked == control.id { none } else { control.id }}
        />
      }
      if panel.controls.is_empty() {
        <p>"This panel is blank. Add its switches, dials and lamps."</p>
      }
    </div>
    <Inspector
      panel={panel}
      control={panel.controls.first_where(it => it.id == @picked)}
      on.close={@picked = none}
    />
    <PanelWiring panel={panel} picked={@picked} on.pick={@picked = value}/>
  </div>
}

fn summary(it: Figures) -> Text {
  controls = it.controls.with_noun("control", "controls")
  if it.connections == 0 { return controls }
  wires =
    "{it.wires.with_noun("wire", "wires")} on {it.connectors.with_noun("connector", "connectors")}"
  "{controls} · {wires} · {it.soldered} of {it.connections} connections soldered"
}

view Mounted(panel: Panel, control: Control, is_picked: Bool, on.pick) {
  live progress = workshop.progress_of(panel, control)

  <button
    class="plain mounted {@progress.name}"
    aria-label="{control.name}: {@progress.label}"
    aria-pressed={is_picked}
    on.click={on.pick()}
  >
    <Picture kind={control.kind} positions={control.positions}/>
    <span class="engraving">{control.name}</span>
    match @progress {
      :unwired => <span class="flag"><Icon name={icons.unplug}/></span>
      :soldered => <span class="flag"><Icon name={icons.lock}/></span>
      :planned => {}
    }
  </button>
}
