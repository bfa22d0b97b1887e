// Moving controls from one panel to another.
import ./boards { Pin }
import ./cockpit { Cockpit, Refusal }
import ./connections { Connection }
import ./controls { Control, ControlId, Lead, Panel, PanelId }
import ./parts { Parts }

// `ticked` and `wired` are the controls and their connections as the builder saw them.
pub data Move { from: PanelId, to: PanelId, ticked: List<Control>, wired: List<Connection> }

pub fn Move.takes(self, control: ControlId) -> Bool { @ticked.any(it => it.id == control) }

// Refuses a move that another tab has made out of date.
pub fn Move.check_is_current(self, cockpit: Cockpit) {
  if @to == @from or cockpit.parts.panel(@to) is none { fail Refusal.no_other_panel }
  for control in @ticked {
    is_listed = cockpit.parts.panel(@from)?.controls.has(control) else false
    was = @wired.filter(made => made.lead.control == control.id)
    now = cockpit.connections.filter(made => made.lead.control == control.id)
    if not (is_listed and was.all(made => now.has(made)) and now.all(made => was.has(made))) {
      fail Refusal.outdated_tick(control.name)
    }
  }
}

// Refuses a move that would take a soldered connection along, or put two panels on one connector.
pub fn Move.check_wiring(self, all: [Connection]) {
  leaving = all.filter(made => @takes(made.lead.control))
  if leaving.first_where(made => made.is_soldered) is some(made) {
    fail Refusal.moves_soldered(made)
  }

  staying = all.filter(made => not @takes(made.lead.control))
  for made in leaving {
    for (pin, _) in made.route.pins() {
      beside = staying.filter(other => other.board == made.board and is_plugged_in(other, pin))
      if not beside.is_empty() { fail Refusal.splits_connector(made, pin.connector, beside) }
    }
  }
}

// Whether it uses this pin's connector.
fn is_plugged_in(made: Connection, pin: Pin) -> Bool {
  made.route.pins().any(((own, _)) => own.connector == pin.connector)
}

pub fn Move.parts_after(self, before: Parts) -> Parts {
  moved = before.panel(@from)?.controls.filter(control => @takes(control.id)) else []
  Parts {
    ..before,
    panels: before.panels.map(panel => Panel {
      ..panel,
      controls: if panel.id == @to {
        panel.controls + moved
      } else {
        panel.controls.filter(control => not @takes(control.id))
      },
    }),
  }
}

pub fn Move.connection_after(self, made: Connection) -> Connection {
  if not @takes(made.lead.control) { return made }
  Connection { ..made, lead: Lead { ..made.lead, panel: @to } }
}
