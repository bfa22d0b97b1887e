// Keeps each saved text that can't be read, until the builder discards it.
import codec
import json
import page { StorageArea }
import sha256
import ./slots { cockpit_key }

// A slot sets a text aside under this key, and this file under longer ones that start with it.
const aside_key = "cockpit.unread"

// The latest comes first.
pub var texts: List<Text> = []

pub fn look_again() { @texts = Set.of(find_copies().map(it => it.text)).keys() }

data StoredText { area: StorageArea, key: Text, text: Text }

// The first version's texts stay where it left them, in :local.
fn find_copies() -> List<StoredText> {
  slots.catch_up()
  var places = List<(StorageArea, Text)>()
  if slots.current.is_unreadable { places.push((:unsent, cockpit_key)) }
  for key in Storage.keys(:unsent).filter(it => it.starts_with(aside_key)) {
    places.push((:unsent, key))
  }

  if slots.earlier.is_unreadable { places.push((:local, cockpit_key)) }
  places.push((:local, aside_key))

  var found = List<StoredText>()
  for (area, key) in places {
    text = Storage.get(area, key) else continue
    if area == :local and Storage.get(:unsent, discarded_key(text)) is not none { continue }
    found.push(StoredText { area, key, text })
  }

  found
}

// Takes an unreadable text out of the cockpit's place, and returns false if the browser refused.
// The slot would do that too, but over any that it had set aside before. A key that's made from the
// text can't hold another one.
pub fn set_aside() -> Bool {
  text = slots.current_text() else return true
  is_done = Storage.set(:unsent, "{aside_key}/{fingerprint(text)}", text) and write_shown_over_it()
  look_again()
  is_done
}

// Removes each copy of this text, and no other. Returns false if the browser refused.
pub fn discard(text: Str) -> Bool {
  for it in find_copies().filter(it => it.text == text) {
    _ = if (it.area, it.key) == (:unsent, cockpit_key) {
      write_shown_over_it()
    } else {
      Storage.set(it.area, it.key, none)
    }

    if it.area == :local { _ = Storage.set(:unsent, discarded_key(text), "") }
  }

  look_again()
  not @texts.has(text)
}

fn write_shown_over_it() -> Bool { Storage.set(:unsent, cockpit_key, json.encode(slots.shown)) }

// A crash can undo a removal from :local, so that's also noted under this key in :unsent.
fn discarded_key(text: Str) -> Text { "{cockpit_key}.discarded/{fingerprint(text)}" }

fn fingerprint(text: Str) -> Text { codec.hex(sha256.sha256(text.bytes)) }
