// Moving controls from one panel to another.
import ./boards { Pin }
import ./cockpit { Cockpit, Refusal }
import ./connections { Connection }
import ./controls { Control, ControlId, Lead, Panel, PanelId }
import ./parts { Parts }
import ./promises

// `ticked` and `wired` are the controls and their connections as the builder saw them.
pub data Move { from: PanelId, to: PanelId, ticked: List<Control>, wired: List<Connection> }

pub fn Move.takes(self, control: ControlId) -> Bool {
  claim result == promises.is_ticked(self, control)

  @ticked.any(it => it.id == control)
}

// Refuses a move that another tab has made out of date.
pub fn Move.check_is_current(self, cockpit: Cockpit) {
  claim succeeds == promises.is_as_seen(cockpit, self)

  if @to == @from or cockpit.parts.panel(@to) is none { fail Refusal.no_other_panel }
  for control in @ticked {
    is_listed = cockpit.parts.panel(@from)?.controls.has(control) else false
    was = @wired.filter(made => made.lead.control == control.id)
    now = cockpit.connections.filter(made => made.lead.control == control.id)
    if not (is_listed and was.all(made => now.has(made)) and now.all(made => was.has(made))) {
      fail Refusal.outdated_tick(control.name)
    }
  }
}

// Refuses a move that would take a soldered connection along, or put two panels on one connector.
pub fn Move.check_wiring(self, all: [Connection]) {
  claim succeeds == promises.comes_away(all, self)

  leaving = all.filter(made => @takes(made.lead.control))
  if leaving.first_where(made => made.is_soldered) is some(made) {
    fail Refusal.moves_soldered(made)
  }

  staying = all.filter(made => not @takes(made.lead.control))
  for at, made in leaving {
    invariant every done in leaving[..at] {
      every other in staying { promises.plug_in_apart(done, other) }
    }

    if made.route.row() is some(row) { check_is_alone(made, row, staying) }
    check_is_alone(made, made.route.own_pin(), staying)
  }
}

// Refuses to take this pin's connector away from the connections that are staying.
fn check_is_alone(made: Connection, pin: Pin, staying: [Connection]) {
  claim succeeds == every other in staying { not promises.uses_connector(other, made.board, pin) }

  beside = staying.filter(
    other => other.board == made.board
      and other.route.pins().any(((own, _)) => own.connector == pin.connector)
  )
  if not beside.is_empty() { fail Refusal.splits_connector(made, pin.connector, beside) }
}

pub fn Move.parts_after(self, before: Parts) -> Parts {
  claim result == Parts { ..before, panels: result.panels }
  claim if promises.has_own_ids(before) and promises.has_ticked(before, self) {
    promises.are_moved(before, result, self)
  }

  moved = before.panel(@from)?.controls.filter(control => @takes(control.id)) else []
  Parts {
    ..before,
    panels: before.panels.map(panel => Panel {
      ..panel,
      controls: if panel.id == @to {
        panel.controls + moved
      } else {
        panel.controls.filter(control => not @takes(control.id))
      },
    }),
  }
}

pub fn Move.connection_after(self, made: Connection) -> Connection {
  claim result == promises.carried(made, self)

  if not @takes(made.lead.control) { return made }
  Connection { ..made, lead: Lead { ..made.lead, panel: @to } }
}
