// What's round every screen.
import icons { Icon }
import router
import widgets/dialog
import widgets/shortcuts
import widgets/toasts
import widgets/tooltips
import ../saving
import ../workshop { Direction }
import ./offers_dialog { OffersDialog }
import ./unreadable_notice { UnreadableNotices }
import ./unsaved_notice { UnsavedNotice }

const commands = [
  shortcuts.Command { id: Direction.undo, label: "Undo", keys: "mod+z" },
  shortcuts.Command { id: Direction.redo, label: "Redo", keys: "mod+shift+z" },
]

pub view Frame(children: view()) {
  var listener = shortcuts.Listener()

  <div class="shell" on.keydown={workshop.step(@listener.press(event, commands) else return)}>
    <header>
      <a class="brand" href="/" aria-label="Cockpit Wiring">
        <Icon name={icons.plane}/><span class="wide-only">"Cockpit Wiring"</span>
      </a>
      <nav>
        <a href="/" aria-current={current("")}><Icon name={icons.cable}/>"Cockpit"</a>
        <a href="/panels" aria-current={current("panels")}>
          <Icon name={icons.toggle_right}/>"Panels"
        </a>
        <a href="/boards" aria-current={current("boards")}>
          <Icon name={icons.circuit_board}/>"Boards"
        </a>
        <a href="/connections" aria-current={current("connections")}>
          <Icon name={icons.table}/>"Connections"
        </a>
        <a href="/labels" aria-current={current("labels")}><Icon name={icons.tags}/>"Labels"</a>
      </nav>
      <div class="row tools">
        <button
          class="ghost icon"
          aria-label="Undo"
          data-tip="Undo"
          disabled={not workshop.can_step(:undo)}
          on.click={workshop.step(:undo)}
        >
          <Icon name={icons.undo_2}/>
        </button>
        <button
          class="ghost icon"
          aria-label="Redo"
          data-tip="Redo"
          disabled={not workshop.can_step(:redo)}
          on.click={workshop.step(:redo)}
        >
          <Icon name={icons.redo_2}/>
        </button>
        <button class="primary" on.click={offers_dialog.open(:plan)}>
          <Icon name={icons.route}/>"Plan wiring"
        </button>
      </div>
    </header>
    if saving.is_loading {
      <p class="row opening" role="status"><span class="spinner"></span>"Opening the cockpit…"</p>
    } else {
      <UnsavedNotice/>
      <UnreadableNotices/>
      children()
      <OffersDialog/>
    }
    <dialog.ConfirmDialog/>
    <toasts.ToastList/>
    <tooltips.Tooltips/>
  </div>
}

fn current(section: Str) -> Literal? {
  if (router.segments().first() else "") == section { "page" } else { none }
}
