// Why a search for pieces needn't try arranging them: a row can keep matching pieces apart exactly
// when no more than half of it, rounded up, match each other. Nothing here is built.
import ../carton { Order, meets }
import ../chocolate { Chocolate, Quality }

pub spec fn having(pieces: [Chocolate], quality: Quality) -> Int {
  pieces.count(piece => piece.has(quality))
}

// How many of the pieces can't lie beside `other`.
pub spec fn matching(order: Order, pieces: [Chocolate], other: Chocolate) -> Int {
  pieces.count(piece => order.separates(piece, other))
}

spec fn is_mixed(order: Order, pieces: [Chocolate]) -> Bool {
  every other: Chocolate { 2 * matching(order, pieces, other) <= pieces.size + 1 }
}

// Whether these are the right pieces for an order, however they lie.
pub spec fn is_assortment(order: Order, pieces: [Chocolate]) -> Bool {
  pieces.size == order.size
    and (every want in order.wants { having(pieces, want.quality) >= want.count })
    and (every piece in pieces { not order.bans(piece) })
    and is_mixed(order, pieces)
}

spec fn is_kept_apart(order: Order, row: [Chocolate]) -> Bool {
  every i in 1..row.size { not order.separates(row[i - 1], row[i]) }
}

pub spec fn boxed(row: [Chocolate]) -> [Chocolate?] { row.map(piece => some(piece)) }

pub proof fn a_finished_box_is_an_assortment(order: Order, row: [Chocolate]) {
  require meets(boxed(row), order)
  claim is_assortment(order, row)

  prove every other: Chocolate { 2 * matching(order, row, other) <= row.size + 1 } by {
    at_most_half_match(order, row, other)
  }
}

pub proof fn an_assortment_can_be_arranged(order: Order, pieces: [Chocolate]) {
  require is_assortment(order, pieces)
  claim is_permutation(arranged(order, pieces, none), pieces)
  claim meets(boxed(arranged(order, pieces, none)), order)

  row = arranged(order, pieces, none)
  arranging_works(order, pieces, none)
  boxing_keeps_the_rules(order, row)
}

proof fn boxing_keeps_the_rules(order: Order, row: [Chocolate]) {
  claim meets(boxed(row), order)
    == (row.size == order.size
      and (every want in order.wants { having(row, want.quality) >= want.count })
      and (every piece in row { not order.bans(piece) })
      and is_kept_apart(order, row))
}

proof fn at_most_half_match(order: Order, row: [Chocolate], other: Chocolate) {
  require is_kept_apart(order, row)
  claim 2 * matching(order, row, other) <= row.size + 1
  decreases row.size

  if row.size >= 2 { at_most_half_match(order, row[..row.size - 2], other) }
}

// The piece to lay next: one of a majority that all match, or else any that can follow `previous`.
spec fn next_to_lay(order: Order, pieces: [Chocolate], previous: Chocolate?) -> Int {
  claim pieces.size == 0 or 0 <= result < pieces.size

  pieces.find_where(piece => 2 * matching(order, pieces, piece) > pieces.size)
    else pieces.find_where(piece => not clashes(order, previous, piece))
    else 0
}

spec fn clashes(order: Order, previous: Chocolate?, piece: Chocolate) -> Bool {
  previous is some(other) and order.separates(piece, other)
}

pub spec fn arranged(order: Order, pieces: [Chocolate], previous: Chocolate?) -> [Chocolate] {
  decreases pieces.size

  if pieces.size == 0 { return [] }
  at = next_to_lay(order, pieces, previous)
  [pieces[at]] + arranged(order, pieces.without(at), pieces[at])
}

spec fn can_follow(order: Order, pieces: [Chocolate], previous: Chocolate?) -> Bool {
  is_mixed(order, pieces)
    and if previous is some(other) { 2 * matching(order, pieces, other) <= pieces.size }
}

proof fn arranging_works(order: Order, pieces: [Chocolate], previous: Chocolate?) {
  require can_follow(order, pieces, previous)
  claim is_permutation(arranged(order, pieces, previous), pieces)
  claim is_kept_apart(order, arranged(order, pieces, previous))
  claim pieces.size == 0 or not clashes(order, previous, arranged(order, pieces, previous)[0])
  decreases pieces.size

  if pieces.size > 0 {
    at = next_to_lay(order, pieces, previous)
    the_rest_can_follow(order, pieces, previous)
    arranging_works(order, pieces.without(at), pieces[at])
  }
}

proof fn the_rest_can_follow(order: Order, pieces: [Chocolate], previous: Chocolate?) {
  require can_follow(order, pieces, previous), pieces.size > 0

  spec at = next_to_lay(order, pieces, previous)
  claim not clashes(order, previous, pieces[at])
  claim can_follow(order, pieces.without(at), pieces[at])

  laid = pieces[at]
  prove every other: Chocolate {
    matching(order, pieces.without(at), other)
      == matching(order, pieces, other) - Int(order.separates(laid, other))
  }

  if previous is some(other) { compare_matches(order, pieces, laid, other) }

  prove every other: Chocolate {
    2 * matching(order, pieces.without(at), other) <= pieces.size
  }
}

// Two pieces match all the same others, or none of the same.
proof fn compare_matches(order: Order, pieces: [Chocolate], one: Chocolate, other: Chocolate) {
  claim if order.separates(one, other) {
    matching(order, pieces, one) == matching(order, pieces, other)
  } else {
    matching(order, pieces, one) + matching(order, pieces, other) <= pieces.size
  }
}
