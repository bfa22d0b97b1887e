// Moves the cockpit that the page's first version saved to where the page now saves.
import ./failures
import ./slots { cockpit_key }

// It's moved at the first change, so that until then it follows a tab that runs the first version.
pub fn move() {
  if slots.is_current_in_use { return }
  slots.earlier.read_again()
  found = slots.earlier.found else return
  text = Storage.get(:local, cockpit_key) else return
  if Storage.set(:unsent, cockpit_key, text) or move_without_room(text) {
    _ = Storage.set(:local, cockpit_key, none)
  } else {
    // The slot then holds it in memory, and the page says that it isn't saved.
    slots.current.set(found)
    failures.look_again()
  }
}

// With no room for both copies, the earlier one has to go first. Padding it beforehand shows that
// the browser will take a text of that size, under the longer key that it gives the new one.
fn move_without_room(text: Str) -> Bool {
  if not Storage.set(:local, cockpit_key, text + " ".repeat(200)) { return false }
  _ = Storage.set(:local, cockpit_key, none)
  if Storage.set(:unsent, cockpit_key, text) { return true }
  _ = Storage.set(:local, cockpit_key, text)
  false
}
