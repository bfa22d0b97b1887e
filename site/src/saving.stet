// Keeps the cockpit in the browser, in the area that outlasts a crash.
import codec
import json
import page { StorageArea }
import sha256
import storage
import ./catalog/example
import ./rules/cockpit { Cockpit, Refusal }
import ./workshop

const key = "cockpit"
const aside = "cockpit.unread"

live store = storage.slot(
  key,
  example.trainer(),
  area: :unsent,
  shows_notice: false,
  on.outside_change: workshop.forget_history(),
)

// Where the page's first version saved the cockpit. It counts only while `store` has no text at
// all, and nothing ever empties that, so this copy can't come back after a change.
live earlier = storage.slot(key, Cockpit.empty())
live is_moved = @store.found is not none or @store.is_unreadable

pub live cockpit = if not @is_moved and @earlier.found is some(found) {
  found
} else {
  @store.value
}

// Whether the example is standing in, because no cockpit that can be read has been saved.
pub live is_example = @store.found is none and (@is_moved or @earlier.found is none)

// Whether a reload would lose what's shown, because a save failed or its text has been damaged.
pub live is_unsaved = @store.has_failed or (@has_bad_text and not @is_example)
live has_bad_text = if @is_moved { @store.is_unreadable } else { @earlier.is_unreadable }

// While saves fail, this is the text that was saved when they began to, and the one that's there
// now. If they differ, the slot won't save again, since that would erase another tab's work.
data Failure { first: Text?, latest: Text? }
var failure: Failure? = none
pub live is_overtaken = @failure is some(it) and it.latest is not none and it.latest != it.first

// The saved texts that can't be read, which are kept until they're discarded.
pub var unread: List<Text> = []
live other_tabs = storage.watch(key, on.outside_change: hear_other_tab())

// After a crash, `cockpit` may be an earlier one until this is false.
pub var is_loading = true

task load {
  // Stet answers for a file only once it has put back what a crash took, as test/crash.py checks.
  _ = await Storage.get_file(key)
  list_unread()
  @is_loading = false
}

// Takes in what another tab has saved, in case this one hasn't heard of it yet.
pub fn catch_up() {
  @store.read_again()
  @earlier.read_again()
}

// Changes the newest saved cockpit, and returns what it was. app.stet limits who may call this.
pub fn save(make_change: pure fn(edit Cockpit) fails Refusal) -> Cockpit {
  @store.read_again()
  if @store.is_unreadable and not set_aside() { fail Refusal.no_room }
  move_earlier()
  before = @store.change(saved => {
    was = copy saved
    make_change(edit saved)
    was
  })

  // The slot takes storage that was cleared, as to make room, for another tab's work.
  if @store.has_failed and Storage.get(:unsent, key) is none { @store.set(@store.value) }
  note_failure()
  before
}

fn note_failure() {
  if not @store.has_failed {
    @failure = none
    return
  }

  latest = Storage.get(:unsent, key)
  @failure = Failure { first: if @failure is some(it) { it.first } else { latest }, latest }
}

fn hear_other_tab() {
  list_unread()
  note_failure()
}

// It's moved at the first change, so that until then it follows a tab that runs the first version.
fn move_earlier() {
  if @is_moved { return }
  @earlier.read_again()
  found = @earlier.found else return
  text = Storage.get(:local, key) else return
  if Storage.set(:unsent, key, text) or move_without_room(text) {
    _ = Storage.set(:local, key, none)
  } else {
    // The slot then holds it in memory, and the page says that it isn't saved.
    @store.set(found)
    note_failure()
  }
}

// With no room for both copies, the earlier one has to go first. Padding it beforehand shows that
// the browser will take a text of that size, under the longer key that it gives the new one.
fn move_without_room(text: Str) -> Bool {
  if not Storage.set(:local, key, text + " ".repeat(200)) { return false }
  _ = Storage.set(:local, key, none)
  if Storage.set(:unsent, key, text) { return true }
  _ = Storage.set(:local, key, text)
  false
}

// Takes an unreadable text out of the cockpit's place. The slot would do that too, but over any
// that it had set aside before. A key that's made from the text can't hold another one.
fn set_aside() -> Bool {
  text = Storage.get(:unsent, key) else return true
  is_done = Storage.set(:unsent, "{aside}/{fingerprint(text)}", text) and write_over_unreadable()
  list_unread()
  is_done
}

fn write_over_unreadable() -> Bool { Storage.set(:unsent, key, json.encode(@cockpit)) }

fn fingerprint(text: Str) -> Text { codec.hex(sha256.sha256(text.bytes)) }

data Unread { area: StorageArea, key: Text, text: Text }

// The latest comes first. The first version's texts stay where it left them.
fn find_unread() -> List<Unread> {
  catch_up()
  var places = List<(StorageArea, Text)>()
  if @store.is_unreadable { places.push((:unsent, key)) }
  for name in Storage.keys(:unsent).filter(it => it.starts_with(aside)) {
    places.push((:unsent, name))
  }

  if @earlier.is_unreadable { places.push((:local, key)) }
  places.push((:local, aside))

  var found = List<Unread>()
  for (area, name) in places {
    text = Storage.get(area, name) else continue
    if area == :local and Storage.get(:unsent, discard_note(text)) is not none { continue }
    found.push(Unread { area, key: name, text })
  }

  found
}

fn list_unread() { @unread = Set.of(find_unread().map(it => it.text)).keys() }

// A crash can undo a removal from :local, so that's also noted under this key in :unsent.
fn discard_note(text: Str) -> Text { "{key}.discarded/{fingerprint(text)}" }

// Removes each copy of this text, and no other. Returns false if the browser refused.
pub fn discard(text: Str) -> Bool {
  for it in find_unread().filter(it => it.text == text) {
    _ = if (it.area, it.key) == (:unsent, key) {
      write_over_unreadable()
    } else {
      Storage.set(it.area, it.key, none)
    }

    if it.area == :local { _ = Storage.set(:unsent, discard_note(text), "") }
  }

  list_unread()
  not @unread.has(text)
}
