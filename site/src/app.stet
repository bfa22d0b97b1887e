// Cockpit Panel Wiring. Each screen has a file in ui/, and an address of its own.
import calls { CallError }
import ./ui/boards_screen
import ./ui/connections_screen
import ./ui/frame { Frame }
import ./ui/labels_screen
import ./ui/overview
import ./ui/panel_screen

view Missing(error: CallError) at else in Frame {
  <main class="flow narrow">
    <h1>{error.message}</h1>
    <p><a href="/">"Back to the cockpit"</a></p>
  </main>
}
