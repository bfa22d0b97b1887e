import random

// Each is typed with and without characters that can't be seen.
const typings: List<Text> = [
  "IDENT",
  " GEAR  DOWN ",
  "",
  "CB 9..11",
  "BATT\n\n \nCB 3..1",
  "BATT\n\nL1..2",
  "e\u{301}",
  "x".repeat(32),
  "x".repeat(33),
]

fn outcome(typed: Str) -> (List<Name>, Mistake?) {
  (read(typed), none) catch mistake { ([], mistake) }
}

test "zero-width spaces and soft hyphens change nothing, wherever in a name they are" (seed: u32) {
  var rng = random.new(seed)
  for plain in typings {
    var pasted = ""
    for letter in "{plain} ".chars {
      while rng.below(3) == 0 {
        pasted.add(if rng.below(2) == 0 { "\u{200b}" } else { "\u{ad}" })
      }

      pasted.push_char(letter)
    }

    expect names.read(pasted) == names.read(plain) and outcome(pasted) == outcome(plain)
  }
}
