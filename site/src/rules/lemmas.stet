// Facts about lists that several proofs use.

// Two lists repeat nothing when they're joined, just if neither does and they share nothing.
pub proof fn join_is_distinct<T: Exact>(a: [T], b: [T]) {
  claim (a + b).all_distinct(it => it)
    == (a.all_distinct(it => it) and b.all_distinct(it => it) and every x in a { not b.has(x) })
}

// The same, for any number of pieces.
pub proof fn pieces_are_distinct<T: Exact, U: Exact>(xs: [T], piece: fn(T) -> List<U>) {
  claim xs.flat_map(piece).all_distinct(it => it) == every later in 0..xs.size {
    piece(xs[later]).all_distinct(it => it) and every earlier in 0..later {
      every it in piece(xs[earlier]) { not piece(xs[later]).has(it) }
    }
  }

  if xs.size > 0 {
    rest = xs[..xs.size - 1]
    pieces_are_distinct(rest, piece)
    prove xs.flat_map(piece) == rest.flat_map(piece) + piece(xs[xs.size - 1])
    join_is_distinct(rest.flat_map(piece), piece(xs[xs.size - 1]))
  }
}
