// The cockpit that's being worked on, which is saved in the browser.
import storage
import ./catalog/example
import ./reports/figures { Figures }
import ./reports/wires { Wires }
import ./rules/controls { Control, Panel, PanelId }

live store = storage.slot("cockpit", example.trainer())

pub live cockpit = @store.value
pub live parts = @cockpit.parts
pub live wires = Wires(@cockpit)
pub live figures = Figures(@parts.panels, @cockpit.connections)
pub live connections = Map.of(@cockpit.connections, made => (made.lead, made))

pub table Progress | label: Str {
  unwired          | "Needs pins"
  planned          | "Planned"
  soldered         | "Soldered"
}

// A control has got only as far as the lead that's furthest behind.
pub fn progress(panel: Panel, control: Control) -> Progress {
  made = panel.leads(control).filter_map(lead => @connections.get(lead))
  if made.size < control.lead_count() { return :unwired }
  if made.all(it => it.is_soldered) { :soldered } else { :planned }
}

// Each panel has a color, as an angle on the color wheel. Steps of 137° keep them all far apart.
pub fn hue(panel: PanelId) -> Int {
  (70 + 137 * (@parts.panels.find_where(it => it.id == panel) else 0)) % 360
}
