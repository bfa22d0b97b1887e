// Keeps the cockpit in the browser, in the area that outlasts a crash.
import storage
import ./catalog/example
import ./rules/cockpit { Cockpit }
import ./workshop

const key = "cockpit"

live store =
  storage.slot(key, example.trainer(), area: :unsent, on.outside_change: workshop.forget_history())

// Where the page's first version saved the cockpit. It counts only while `store` has no text at
// all, and nothing ever empties that, so this copy can't come back once the cockpit has been
// changed.
live earlier = storage.slot(key, Cockpit.empty())
live is_moved = @store.found is not none or @store.is_unreadable

pub live cockpit = if not @is_moved and @earlier.found is some(found) {
  found
} else {
  @store.value
}

pub live is_unreadable = if @is_moved { @store.is_unreadable } else { @earlier.is_unreadable }

// After a crash, `cockpit` may be an earlier one until this is false.
pub var is_loading = true

task load {
  // Stet answers for a file only once it has put back what a crash took, as test/crash.py checks.
  _ = await Storage.get_file(key)
  @is_loading = false
}

// Changes the newest saved cockpit, and returns what it was. app.stet limits who may call this.
pub fn save<E>(make_change: pure fn(edit Cockpit) fails E) -> Cockpit {
  move_earlier()
  @store.change(saved => {
    was = copy saved
    make_change(edit saved)
    was
  })
}

// It's moved at the first change, so that until then it follows a tab that runs the first version.
fn move_earlier() {
  @store.read_again()
  if @is_moved { return }
  @earlier.read_again()
  found = @earlier.found else return
  text = Storage.get(:local, key) else return
  if Storage.set(:unsent, key, text) or move_without_room(text) {
    _ = Storage.set(:local, key, none)
  } else {
    // The slot then holds it in memory, and says that it isn't saved.
    @store.set(found)
  }
}

// With no room for both copies, the earlier one has to go first. Padding it beforehand shows that
// the browser will take a text of that size, under the longer key that it gives the new one.
fn move_without_room(text: Str) -> Bool {
  if not Storage.set(:local, key, text + " ".repeat(200)) { return false }
  _ = Storage.set(:local, key, none)
  if Storage.set(:unsent, key, text) { return true }
  _ = Storage.set(:local, key, text)
  false
}
