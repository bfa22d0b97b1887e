// The names that people give to panels, controls, boards and connectors.
import unicode
import ./promises

// A longer name wouldn't fit on a wire's label.
pub const longest_name = 32

pub type Name = Text
  where not it.is_blank() and it.char_count() <= longest_name, "A name has from 1 to 32 characters."

// Returns the name with one plain space between its words, which is how it will look on a label.
// It's none if that's blank or too long.
pub fn read(typed: Str) -> Name? { Name.of(unicode.words(unicode.trim(typed)).join(" ")) }

// Returns the first name that could be mistaken for an earlier one.
pub fn first_repeated(names: [Text]) -> Text? {
  claim (result is none) == promises.all_read_differently(names)

  var seen = Set<Text>()
  for at, name in names {
    invariant every key: Text {
      seen.has(key) == any earlier in 0..at { unicode.name_key(names[earlier]) == key }
    }

    key = unicode.name_key(name)
    if seen.has(key) { return name }
    seen.add(key)
  }

  none
}

// Whether it could be mistaken for one of `taken`.
pub fn is_among(name: Str, taken: [Text]) -> Bool {
  key = unicode.name_key(name)
  taken.any(other => unicode.name_key(other) == key)
}

// Returns the first of "J1", "J2" and so on that isn't among `taken`, if `stem` is "J".
pub fn unused(stem: Str, taken: [Text]) -> Name {
  var number = 1
  while is_among("{stem}{number}", taken) { number += 1 }

  "{stem}{number}"
}

expect unused("J", ["j1", "J3"]) == "J2"
expect read("  GEAR ") == "GEAR"
expect read("  ") is none and read("x".repeat(33)) is none
expect first_repeated(["Gear", "Flaps", "GEAR"]) == "GEAR"
expect first_repeated(["Gear 1", "Gear 2"]) is none
