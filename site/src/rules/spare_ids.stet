// A file's ids can be as high as numbers go, so there isn't always a next one.

// Returns the id at this position among those from 0 up that aren't `taken`.
pub fn nth(taken: [Int], position: Int) -> Int {
  var found = position
  for id in Set.of(taken).keys().sorted() {
    if 0 <= id <= found { found += 1 }
  }

  found
}

expect List.filled_by(4, at => nth([3, -1, 0, 3, 4, Int.max_value()], at)) == [1, 2, 5, 6]
