// Cockpit Panel Wiring. Each screen has a file in ui/, and an address of its own.
import calls { CallError }
import widgets/dialog
import ./rules/promises
import ./saving
import ./saving/unreadable
import ./ui/boards_screen
import ./ui/connections_screen
import ./ui/frame { Frame }
import ./ui/inspector
import ./ui/labels_screen
import ./ui/overview
import ./ui/panel_actions
import ./ui/panel_screen
import ./workshop

// Whatever a handler does to the saved cockpit, it does in one of four ways. `change` is proved to
// keep what's soldered, and the other three have their rules below.
claim never uses Storage.set except [saving.save, unreadable.discard]

claim never uses saving.save except [
  workshop.change,
  workshop.restore,
  workshop.unsolder,
  workshop.replace_with,
]

claim never uses workshop.restore except [workshop.step]

// Undo and Redo lose a mark only once the builder has agreed.
claim before workshop.restore(seen, version) {
  promises.keeps_soldered(seen, version) or dialog.confirm returned true
}

// A mark is taken off only by the three controls that say so.
claim never uses workshop.unsolder except [
  inspector.unlock_lead,
  panel_actions.unlock_panel,
  connections_screen.unlock_lines,
]

// The whole cockpit is replaced only once the builder has agreed.
claim before workshop.replace_with(_, _) { dialog.confirm returned true }

// A saved text that can't be read is discarded only once the builder has agreed.
claim before unreadable.discard(_) { dialog.confirm returned true }

view Missing(error: CallError) at else in Frame {
  <main class="flow narrow">
    <h1>{error.message}</h1>
    <p><a href="/">"Back to the cockpit"</a></p>
  </main>
}
