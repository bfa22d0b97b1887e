// Keeps the cockpit in the browser. This file loads and saves, and saving/ has the other jobs:
// - slots.stet says where a cockpit is kept, and which one is shown.
// - earlier_copy.stet moves the copy that the page's first version saved.
// - unreadable.stet keeps the saved texts that can't be read.
// - failures.stet says when what's shown isn't saved.
import storage
import ./rules/cockpit { Cockpit, Refusal }
import ./saving/earlier_copy
import ./saving/failures
import ./saving/slots { cockpit_key }
import ./saving/unreadable

// After a crash, the slots may hold an earlier cockpit until this is false.
pub var is_loading = true

task load {
  // Stet answers for a file only once it has put back what a crash took, as test/crash.py checks.
  _ = await Storage.get_file(cockpit_key)
  unreadable.look_again()
  @is_loading = false
}

live other_tabs = storage.watch(cockpit_key, on.outside_change: hear_other_tab())

fn hear_other_tab() {
  unreadable.look_again()
  failures.look_again()
}

// Changes the newest saved cockpit, and returns what it was. app.stet limits who may call this.
pub fn save(make_change: pure fn(edit Cockpit) fails Refusal) -> Cockpit {
  slots.current.read_again()
  if slots.current.is_unreadable and not unreadable.set_aside() { fail Refusal.no_room }
  earlier_copy.move()
  before = slots.current.change(saved => {
    was = copy saved
    make_change(edit saved)
    was
  })

  // The slot takes storage that was cleared, as to make room, for another tab's work.
  if slots.current.has_failed and slots.current_text() is none {
    slots.current.set(slots.current.value)
  }

  failures.look_again()
  before
}
