// The first screen: how far the work has got, beside a drawing of the whole cockpit.
import extra/zoomable { Zoomable }
import ../workshop
import ./cockpit_menu { CockpitMenu }
import ./frame { Frame }
import ./harness_drawing { HarnessDrawing }
import ./offers_dialog

pub view Overview() at "/" in Frame {
  <title>"Cockpit Panel Wiring"</title>
  <main class="overview">
    <div class="stack">
      <hgroup>
        <h1>{workshop.parts.name}</h1>
        <p>"Every switch, knob and lamp gets a pin, and every panel unplugs by itself."</p>
      </hgroup>
      <CockpitMenu/>
      <NextStep/>
      <Totals/>
    </div>
    <div class="stage dark">
      if workshop.parts.panels.is_empty() or workshop.parts.boards.is_empty() { <FirstSteps/> }
      if not (workshop.parts.panels.is_empty() and workshop.parts.boards.is_empty()) {
        <Zoomable label="Harness" class="viewer"><HarnessDrawing/></Zoomable>
        <p class="legend wide-only">"Pick a panel to open it. A striped cable is soldered."</p>
      }
    </div>
  </main>
}

view FirstSteps() {
  <ol class="first-steps">
    <li><a href="/panels">"List a panel"</a>" with its switches, dials and lamps."</li>
    <li><a href="/boards">"Describe a board"</a>" and what its pins can do."</li>
    <li>"Plan the wiring, and print the labels."</li>
  </ol>
}

view NextStep() {
  unwired = workshop.figures.unwired

  if unwired > 0 {
    <div class="alert warning next-step">
      <strong>"{unwired.with_noun("control needs", "controls need")} pins"</strong>
      <p>"Planning never moves what's soldered."</p>
      <button on.click={offers_dialog.open(:plan)}>"Find pins"</button>
    </div>
  }
}

view Totals() {
  it = workshop.figures

  <dl class="totals">
    <Total name="Controls with pins" figure="{it.controls - it.unwired} of {it.controls}">
      <progress
        aria-label="Controls with pins"
        value={it.controls - it.unwired}
        max={max(1, it.controls)}
      ></progress>
    </Total>
    <Total name="Connections soldered" figure="{it.soldered} of {it.connections}">
      <progress
        aria-label="Connections soldered"
        value={it.soldered}
        max={max(1, it.connections)}
      ></progress>
    </Total>
    <Total name="Signal wires" figure="{it.wires}">
      if it.connections > it.wires { "Grids save {it.connections - it.wires}" }
    </Total>
    <Total name="Diodes" figure="{it.diodes}">"One for each contact in a grid"</Total>
    <Total name="Connectors" figure="{it.connectors}">"None is shared by two panels"</Total>
    <Total name="Boards in use" figure="{it.boards} of {workshop.parts.boards.size}"/>
  </dl>
}

view Total(name: Str, figure: Str, children: view()) {
  <div><dt>{name}</dt><dd class="figure">{figure}</dd><dd class="detail">children()</dd></div>
}
