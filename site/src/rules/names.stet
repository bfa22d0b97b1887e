// The names that people give to panels, controls, boards and connectors.
import unicode
import ./promises

// A longer name wouldn't fit on a wire's label.
pub const longest_name = 32

pub type Name = Text
  where not it.is_blank() and it.char_count() <= longest_name, "A name has from 1 to 32 characters."

// Drops zero-width spaces and soft hyphens, which come along with pasted text.
pub fn without_unseen(text: Str) -> Text { text.replace("\u{200b}", "").replace("\u{ad}", "") }

// How the text looks on a label, with one plain space between its words.
pub fn as_printed(text: Str) -> Text { unicode.words(unicode.trim(without_unseen(text))).join(" ") }

// It's none if the name would be blank or too long.
pub fn read(typed: Str) -> Name? { Name.of(as_printed(typed)) }

// The same, for a field that started out as `was`. If that's untouched it stays as it is, since a
// file may have two names that would become one.
pub fn read_edited(typed: Str, was: Name?) -> Name? {
  if was == typed { was } else { read(typed) }
}

// Returns the first name that could be mistaken for an earlier one.
pub fn first_repeated(names: [Text]) -> Text? {
  claim (result is none) == promises.all_read_differently(names)

  var seen = Set<Text>()
  for at, name in names {
    invariant every key: Text {
      seen.has(key) == any earlier in 0..at { unicode.name_key(names[earlier]) == key }
    }

    key = unicode.name_key(name)
    if seen.has(key) { return name }
    seen.add(key)
  }

  none
}

// Whether it could be mistaken for one of `taken`.
pub fn is_among(name: Str, taken: [Text]) -> Bool {
  key = unicode.name_key(name)
  taken.any(other => unicode.name_key(other) == key)
}

// Returns the first of "J1", "J2" and so on that isn't among `taken`, if `stem` is "J".
pub fn unused(stem: Str, taken: [Text]) -> Name {
  var number = 1
  while is_among("{stem}{number}", taken) { number += 1 }

  "{stem}{number}"
}

// Gives each stem in turn the lowest number that's free, as in "Wren 24 #1".
pub fn numbered(stems: [Text], taken: [Text]) -> List<Name> {
  claim result.size == stems.size

  var keys = Set.of(taken.map(name => unicode.name_key(name)))
  var latest = Map<Text, Int>(), given = List<Name>()
  for stem in stems {
    edit number = latest.get_or_insert(stem, 1)
    while keys.has(unicode.name_key(with_number(stem, number))) { number += 1 }

    name = with_number(stem, number)
    keys.add(unicode.name_key(name))
    given.push(name)
  }

  given
}

// If it's too long, the stem loses whole letters, so that none is parted from its accent.
fn with_number(stem: Str, number: Int) -> Name {
  var start = ""
  for letter in unicode.graphemes(stem) {
    if "{start}{letter} #{number}".char_count() > longest_name { break }
    start.add(letter)
  }

  read("{start} #{number}") else panic("it was cut to fit")
}

expect unused("J", ["j1", "J3"]) == "J2"
expect read("  GEAR ") == "GEAR"
expect read("  ") is none and read("x".repeat(33)) is none
expect first_repeated(["Gear", "Flaps", "GEAR"]) == "GEAR"
expect first_repeated(["Gear 1", "Gear 2"]) is none
expect numbered(["A", "A", "B", "A"], ["a #1", "A #3"]) == ["A #2", "A #4", "B #1", "A #5"]

test "a stem is shortened only as far as its number needs" {
  long = "x".repeat(28)
  expect numbered(List.filled(10, "{long}y"), [])[8..] == ["{long}y #9", "{long} #10"]
  expect numbered(["{long}yA", "{long}yB"], []) == ["{long}y #1", "{long}y #2"]
  expect numbered(["{long} end", "{long}e\u{301}"], []) == ["{long} #1", "{long} #2"]
}
