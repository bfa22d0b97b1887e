// The two places where the browser may have a cockpit, and which cockpit is shown. app.stet limits
// who may write to them.
import storage
import ../catalog/example
import ../rules/cockpit { Cockpit }
import ../workshop

pub const cockpit_key = "cockpit"

// Where the page saves, in the area that outlasts a crash.
pub live current = storage.slot(
  cockpit_key,
  example.trainer(),
  area: :unsent,
  shows_notice: false,
  on.outside_change: workshop.forget_history(),
)

// Where the page's first version saved, in :local.
pub live earlier = storage.slot(cockpit_key, Cockpit.empty())

// Once it is, `earlier` no longer counts. Nothing ever empties `current`, so the earlier copy can't
// come back after a change.
pub live is_current_in_use = @current.found is not none or @current.is_unreadable

// Where the cockpit that's shown came from. The example stands in if none could be read.
pub type Source = current | earlier | example

pub live source: Source = if @is_current_in_use {
  if @current.found is none { :example } else { :current }
} else {
  if @earlier.found is none { :example } else { :earlier }
}

pub live shown = if @source == :earlier and @earlier.found is some(found) {
  found
} else {
  @current.value
}

// What the browser has in `current`, whether or not it can be read.
pub fn current_text() -> Text? { Storage.get(:unsent, cockpit_key) }

// Takes in what another tab has saved, in case this one hasn't heard of it yet.
pub fn catch_up() {
  @current.read_again()
  @earlier.read_again()
}
