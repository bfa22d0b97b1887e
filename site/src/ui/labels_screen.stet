// Wire labels, to print and cut out.
import icons { Icon }
import ../reports/labels { Label }
import ../rules/controls { Panel }
import ../workshop
import ./frame { Frame }

data Sheet { panel: Panel, labels: List<Label> }

pub view LabelsScreen() at "/labels" in Frame {
  var only_panel: Int? = none
  var skips_soldered = false
  var labels_both_ends = true

  live all = labels.of_cockpit(workshop.cockpit)
  live sheets = workshop.parts.panels
    .filter(panel => @only_panel is none or Int(panel.id) == @only_panel)
    .map(panel => Sheet {
      panel,
      labels: @all
        .filter(label => label.panel == panel.id and not (@skips_soldered and label.is_soldered))
        .flat_map(label => List.filled(if @labels_both_ends { 2 } else { 1 }, label)),
    })
    .filter(sheet => not sheet.labels.is_empty())
  live count = @sheets.sum(sheet => sheet.labels.size)

  <title>"Labels · Cockpit Panel Wiring"</title>
  <main class="screen">
    <header class="screen-heading">
      <hgroup>
        <h1>"Wire labels"</h1><p>"{workshop.parts.name}: {@count.with_noun("label", "labels")}"</p>
      </hgroup>
      <button disabled={@count == 0} on.click={Window.print()}>
        <Icon name={icons.printer}/>"Print"
      </button>
    </header>
    <div class="row options">
      <select aria-label="Panel" value={edit @only_panel}>
        <option value="">"All panels"</option>
        for panel in workshop.parts.panels { <option value={Int(panel.id)}>{panel.name}</option> }
      </select>
      <label><input type="checkbox" checked={edit @labels_both_ends}/>"One for each end"</label>
      <label>
        <input type="checkbox" checked={edit @skips_soldered}/>"Leave out what's soldered"
      </label>
    </div>
    if workshop.figures.unwired > 0 {
      <p class="alert warning">
        "{workshop.figures.unwired.with_noun("control still needs", "controls still need")} pins, so some labels are missing."
      </p>
    }
    if @sheets.is_empty() {
      <div class="empty">
        <h2>"No wires to label"</h2><p>"Plan the wiring first, or choose more wires above."</p>
      </div>
    } else {
      <div class="paper">
        for sheet in @sheets key sheet.panel.id { <PanelLabels sheet={sheet}/> }
      </div>
    }
  </main>
}

view PanelLabels(sheet: Sheet) {
  <section style.--hue={workshop.hue(sheet.panel.id)}>
    <h2>{sheet.panel.name}</h2>
    <div class="labels">
      for at, label in sheet.labels key at {
        <div class="label">
          <strong>{label.code()}</strong>
          <span>{label.purpose}</span>
          if not label.visits.is_empty() { <small>{label.visits}</small> }
          <small class="panel">{sheet.panel.name}</small>
        </div>
      }
    </div>
  </section>
}
