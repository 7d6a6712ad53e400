part of board

pub proof fn no_piece_is_suggested_twice(board: Board, one: Size, other: Size) {
  require one != other
  claim every position in board.suggestions(one) { not board.suggestions(other).has(position) }
}

pub proof fn only_hopes_are_real_and_none_is_missed(
  line: Line,
  board: Board,
  at: Size,
  position: Size,
) {
  require board == Board(line)
  claim board.hoping_for(position).has(at) == hopes_for(line, at, position)

  prove board.hoping_for(position).has(at)
    == any row in board.rows { row.at == at and row.hopes.has(position) }
}

spec fn supply(offers: [Offer], kind: Chocolate) -> Int {
  offers.count(offer => offer.piece == kind)
}

// Whether the offers are just what's at the station and on these trays, each with its position.
spec fn lists(offers: [Offer], station: Station, trays: [Chocolate?]) -> Bool {
  every kind: Chocolate {
    supply(offers, kind) == (station.carton.slots + [station.hand] + trays).count_of(some(kind))
      and every position: Size {
        offers.count(offer => offer.piece == kind and offer.position == some(position))
          == Int(position < trays.size and trays[position] == some(kind))
      }
  }
}

spec fn lie_within(offers: [Offer], end: Int) -> Bool {
  every offer in offers {
    if offer.position is some(position) { position < end }
  }
}

proof fn count_places(places: [Chocolate?], kind: Chocolate) {
  claim places.filter_map(place => place).count_of(kind) == places.count_of(some(kind))
}

proof fn offers_stand_for_places(offers: [Offer], station: Station, trays: [Chocolate?]) {
  spec places = station.carton.slots + [station.hand] + trays

  require every kind: Chocolate { supply(offers, kind) == places.count_of(some(kind)) }

  claim can_be_filled(station.carton.order, pieces_of(offers)) == can_finish(station, trays)

  pieces = places.filter_map(place => place)
  prove every kind: Chocolate { pieces_of(offers).count_of(kind) == pieces.count_of(kind) } by {
    count_places(places, kind)
  }
}

// Leaving out the offer at a position is the same as emptying its tray.
proof fn doing_without(offers: [Offer], station: Station, trays: [Chocolate?], position: Size) {
  require lists(offers, station, trays)

  spec others = offers.filter(offer => offer.position != some(position))
  claim can_be_filled(station.carton.order, pieces_of(others)) == can_finish(
    station,
    if position < trays.size { trays.with_item_at(position, none) } else { trays },
  )

  prove every kind: Chocolate {
    supply(others, kind)
      == supply(offers, kind)
        - offers.count(offer => offer.piece == kind and offer.position == some(position))
  }

  offers_stand_for_places(
    others,
    station,
    if position < trays.size { trays.with_item_at(position, none) } else { trays },
  )
}

proof fn an_unused_piece_is_not_missed(
  order: Order,
  found: [Offer],
  offers: [Offer],
  position: Size,
) {
  require is_drawn_from(found, offers), arrangement.is_assortment(order, pieces_of(found))

  spec others = offers.filter(offer => offer.position != some(position))
  claim positions_of(found).has(position) or can_be_filled(order, pieces_of(others))

  if not positions_of(found).has(position) {
    // The same assortment is still on offer.
    prove is_drawn_from(found, others)
    assortment.an_assortment_fills_it(order, found, others)
  }
}

proof fn some_offers_are_enough(offers: [Offer], station: Station, trays: [Chocolate?]) {
  spec places = station.carton.slots + [station.hand] + trays

  require every kind: Chocolate { supply(offers, kind) <= places.count_of(some(kind)) }

  claim if can_be_filled(station.carton.order, pieces_of(offers)) { can_finish(station, trays) }

  pieces = places.filter_map(place => place)
  prove every kind: Chocolate { pieces_of(offers).count_of(kind) <= pieces.count_of(kind) } by {
    count_places(places, kind)
  }
}

spec fn suggests_only_hopes(board: Board, rows: [Row]) -> Bool {
  every position, taker in board.suggested_to {
    if taker is some(at) {
      any row in rows { row.at == at and row.hopes.has(position) }
    }
  }
}

spec fn suggests_every_hope(board: Board, rows: [Row]) -> Bool {
  every row in rows {
    every position, taker in board.suggested_to { taker is not none or not row.hopes.has(position) }
  }
}

spec fn keeps_suggestions(before: Board, after: Board) -> Bool {
  after.suggested_to.size == before.suggested_to.size
    and every position, taker in before.suggested_to {
      taker is none or after.suggested_to[position] == taker
    }
}

spec fn adds_nothing_given_up(before: Board, after: Board, line: Line) -> Bool {
  every position, taker in after.suggested_to {
    before.suggested_to.get(position) == some(taker)
      or line.given_up_by.get(position) != some(taker)
  }
}

proof fn hopes_go_to_the_hopeful(line: Line, rows: [Row], board: Board) {
  require every row in rows { is_true(row, line) }
  require every at: Size { rows.count(row => row.at == at) == Int(has_packer(line, at)) }
  require suggests_only_hopes(board, rows), suggests_every_hope(board, rows)
  claim every at: Size {
    every position, taker in board.suggested_to {
      if hopes_for(line, at, position) { taker is some(other) and hopes_for(line, other, position) }
    }
  }
}

proof fn the_rows_show_who_hopes(line: Line, rows: [Row], board: Board) {
  require every row in rows { is_true(row, line) }
  require every at: Size { rows.count(row => row.at == at) == Int(has_packer(line, at)) }
  require every at: Size {
    every position, taker in board.suggested_to {
      if hopes_for(line, at, position) { taker is some(other) and hopes_for(line, other, position) }
    }
  }

  claim gives_hopes_to_the_hopeful(rows, board.suggested_to)

  // Whoever a piece is suggested to has a row of their own.
  prove every at: Size {
    if has_packer(line, at) {
      any row in rows { row.at == at }
    }
  } by {
    count_range(rows, row => row.at == at)
  }
}

// Suggesting more pieces takes nothing from a packer who had enough.
proof fn promises_last(before: Board, after: Board, line: Line) {
  require keeps_suggestions(before, after)
  claim every row: Row {
    if keeps_its_promise(before, row, line) { keeps_its_promise(after, row, line) }
  } by {
    if has_packer(line, row.at) {
      trays = coming_to(line, row.at)
      more_trays_never_hurt(
        line.stations[row.at],
        share_of(before, row.at, trays),
        share_of(after, row.at, trays),
      )
    }
  }
}

proof fn more_trays_never_hurt(station: Station, fewer: [Chocolate?], more: [Chocolate?]) {
  require fewer.size == more.size,
    every position, tray in fewer { tray is none or more[position] == tray }
  claim if can_finish(station, fewer) { can_finish(station, more) }

  own = station.carton.slots + [station.hand]
  less = (own + fewer).filter_map(place => place)
  all = (own + more).filter_map(place => place)
  prove every kind: Chocolate { less.count_of(kind) <= all.count_of(kind) } by {
    count_places(own + fewer, kind)
    prove fewer.count_of(some(kind)) <= more.count_of(some(kind))
  }
}

proof fn only_the_needy_have_hopes(line: Line) {
  claim every at: Size {
    every position: Size {
      if hopes_for(line, at, position) { not can_finish(line.stations[at], []) }
    }
  }
}

spec fn is_shared_out(board: Board, at: Size, offer: Offer) -> Bool {
  if offer.position is some(position) { board.suggested_to.get(position) == some(some(at)) }
}

proof fn a_plan_is_enough(
  board: Board,
  at: Size,
  plan: [Offer],
  offers: [Offer],
  station: Station,
  trays: [Chocolate?],
) {
  require lists(offers, station, trays), is_drawn_from(plan, offers)
  require arrangement.is_assortment(station.carton.order, pieces_of(plan))
  require every offer in plan { is_shared_out(board, at, offer) }
  claim can_finish(station, share_of(board, at, trays))

  share = offers.filter(offer => is_shared_out(board, at, offer))
  assortment.an_assortment_fills_it(station.carton.order, plan, share)
  prove every kind: Chocolate {
    supply(share, kind)
      <= (station.carton.slots + [station.hand] + share_of(board, at, trays)).count_of(some(kind))
  } by {
    count_share(board, at, offers, station, trays, kind, trays.size)
    prove supply(share, kind) <= offers.count(
      offer => offer.piece == kind and not is_withheld(board, at, offer, trays.size)
    )
  }

  some_offers_are_enough(share, station, share_of(board, at, trays))
}

spec fn is_withheld(board: Board, at: Size, offer: Offer, end: Int) -> Bool {
  offer.position is some(position) and position < end and not is_shared_out(board, at, offer)
}

// Withholds the trays that are suggested to others or to nobody, one position at a time.
proof fn count_share(
  board: Board,
  at: Size,
  offers: [Offer],
  station: Station,
  trays: [Chocolate?],
  kind: Chocolate,
  end: Size,
) {
  require lists(offers, station, trays), end <= trays.size
  claim offers.count(offer => offer.piece == kind and not is_withheld(board, at, offer, end))
    == supply(offers, kind)
      - trays[..end].count_of(some(kind))
      + share_of(board, at, trays)[..end].count_of(some(kind))
  decreases end

  if end > 0 {
    last: Size = end - 1
    count_share(board, at, offers, station, trays, kind, last)
    prove offers.count(offer => offer.piece == kind and not is_withheld(board, at, offer, end))
      == offers.count(offer => offer.piece == kind and not is_withheld(board, at, offer, last))
        - if board.suggested_to.get(last) == some(some(at)) {
          0
        } else {
          offers.count(offer => offer.piece == kind and offer.position == some(last))
        }
  }
}
