// Reads many names at once, as they're typed or pasted from a spreadsheet's column.
import unicode
import ../rules/names { Name }

// This stops a slip such as "CB 1..10000" from filling a panel.
pub const most_at_once = 200

pub type Mistake = no_names | too_many | too_long(Text) | backward_range(Text)

// Each line is a name, except that one such as "CB 1..3" stands for CB 1, CB 2 and CB 3.
pub fn read(typed: Str) -> List<Name> {
  var found = List<Name>()
  for line in names.without_unseen(typed).lines() {
    if line.is_blank() { continue }
    for each in expand(unicode.trim(line)) {
      found.push(names.read(each) else fail Mistake.too_long(each))
    }

    if found.size > most_at_once { fail Mistake.too_many }
  }

  if found.is_empty() { fail Mistake.no_names }
  found
}

fn expand(line: Str) -> List<Text> {
  (before, some(after)) = line.cut_text("..") else return [line]
  var digits_at = before.size
  while digits_at > 0 and before[digits_at - 1].is_digit() { digits_at -= 1 }
  first = before[digits_at..].parse_digits(10) else return [line]
  last = after.parse_digits(10) else return [line]
  if last < first { fail Mistake.backward_range(line) }
  if last - first >= most_at_once { fail Mistake.too_many }
  width = before.size - digits_at
  List.filled_by(last - first + 1, step => "{before[..digits_at]}{(first + step).zero_pad(width)}")
}

expect read(" BATT \n\nCB 9..11\nL08..10")
  == ["BATT", "CB 9", "CB 10", "CB 11", "L08", "L09", "L10"]

expect read("WAIT...\n1..x\nÉ1..2") == ["WAIT...", "1..x", "É1", "É2"]
expect read(" \n") fails Mistake.no_names
expect read("CB 3..1") fails Mistake.backward_range("CB 3..1")
expect read("CB 1..200").size == 200
expect read("CB 1..200\nONE MORE") fails Mistake.too_many
expect read("CB 0..999999999999") fails Mistake.too_many
expect read("x".repeat(33)) fails Mistake.too_long(_)
expect read("CB\t1..2\u{a0}") == ["CB 1", "CB 2"]
