// Says whether a reload would lose what's shown.
import ./slots

pub type Standing =
  | safe
  | unsaved    // The next change tries again.
  | overtaken  // It's unsaved, and saving it would erase another tab's work, so the slot won't.

pub live standing: Standing = if not (slots.current.has_failed or @is_damaged) {
  :safe
} else if @failure is some(it) and it.has_other_tab_saved() {
  :overtaken
} else {
  :unsaved
}

// Whether the text that the shown cockpit came from can no longer be read.
live is_damaged = match slots.source {
  :current => slots.current.is_unreadable
  :earlier => slots.earlier.is_unreadable
  :example => false
}

// While saves fail, this is the text that was saved when they began to, and the one that's there
// now.
data Failure { first: Text?, latest: Text? }
var failure: Failure? = none

fn Failure.has_other_tab_saved(self) -> Bool { @latest is not none and @latest != @first }

// To be called after this tab has tried to save, and when another has saved.
pub fn look_again() {
  if not slots.current.has_failed {
    @failure = none
    return
  }

  latest = slots.current_text()
  @failure = Failure { first: if @failure is some(it) { it.first } else { latest }, latest }
}
