part of board

spec fn supply(offers: [Offer], kind: Chocolate) -> Int {
  offers.count(offer => offer.piece == kind)
}

// Whether the offers are just what's at the station and on these trays, each with its position.
spec fn lists(offers: [Offer], station: Station, trays: [Chocolate?]) -> Bool {
  every kind: Chocolate {
    supply(offers, kind) == (station.carton.slots + [station.hand] + trays).count_of(some(kind))
      and every position: Size {
        offers.count(offer => offer.piece == kind and offer.position == some(position))
          == Int(position < trays.size and trays[position] == some(kind))
      }
  }
}

proof fn more_never_hurts(order: Order, fewer: [Chocolate], more: [Chocolate]) {
  require every kind: Chocolate { fewer.count_of(kind) <= more.count_of(kind) }
  claim if can_be_filled(order, fewer) { can_be_filled(order, more) }

  prove every row: List<Chocolate> {
    if is_drawn_from(row, fewer) { is_drawn_from(row, more) }
  }
}

proof fn count_places(places: [Chocolate?], kind: Chocolate) {
  claim places.filter_map(place => place).count_of(kind) == places.count_of(some(kind))
}

proof fn offers_stand_for_places(offers: [Offer], station: Station, trays: [Chocolate?]) {
  spec places = station.carton.slots + [station.hand] + trays

  require every kind: Chocolate { supply(offers, kind) == places.count_of(some(kind)) }

  claim can_be_filled(station.carton.order, pieces_of(offers)) == can_finish(station, trays)

  pieces = places.filter_map(place => place)
  prove every kind: Chocolate { pieces_of(offers).count_of(kind) == pieces.count_of(kind) } by {
    count_places(places, kind)
  }

  more_never_hurts(station.carton.order, pieces, pieces_of(offers))
  more_never_hurts(station.carton.order, pieces_of(offers), pieces)
}

proof fn doing_without(offers: [Offer], station: Station, trays: [Chocolate?], position: Size) {
  require lists(offers, station, trays)

  spec others = offers.filter(offer => offer.position != some(position))
  claim can_be_filled(station.carton.order, pieces_of(others)) == can_finish(
    station,
    if position < trays.size { trays.with_item_at(position, none) } else { trays },
  )

  prove every kind: Chocolate {
    supply(others, kind)
      == supply(offers, kind)
        - offers.count(offer => offer.piece == kind and offer.position == some(position))
  }

  offers_stand_for_places(
    others,
    station,
    if position < trays.size { trays.with_item_at(position, none) } else { trays },
  )
}

proof fn an_unused_piece_is_not_missed(
  order: Order,
  found: [Offer],
  offers: [Offer],
  position: Size,
) {
  require is_drawn_from(found, offers), arrangement.is_assortment(order, pieces_of(found))

  spec others = offers.filter(offer => offer.position != some(position))
  claim positions_of(found).has(position) or can_be_filled(order, pieces_of(others))

  if not positions_of(found).has(position) {
    prove every offer in found { offer.position != some(position) }
    prove is_drawn_from(found, others)
    assortment.an_assortment_fills_it(order, found, others)
  }
}

proof fn some_offers_are_enough(offers: [Offer], station: Station, trays: [Chocolate?]) {
  spec places = station.carton.slots + [station.hand] + trays

  require every kind: Chocolate { supply(offers, kind) <= places.count_of(some(kind)) }

  claim if can_be_filled(station.carton.order, pieces_of(offers)) { can_finish(station, trays) }

  pieces = places.filter_map(place => place)
  prove every kind: Chocolate { pieces_of(offers).count_of(kind) <= pieces.count_of(kind) } by {
    count_places(places, kind)
  }

  more_never_hurts(station.carton.order, pieces_of(offers), pieces)
}

spec fn suggests_only_hopes(board: Board, rows: [Row]) -> Bool {
  every position, taker in board.suggested_to {
    if taker is some(at) {
      any row in rows { row.at == at and row.hopes.has(position) }
    }
  }
}

spec fn suggests_every_hope(board: Board, rows: [Row]) -> Bool {
  every row in rows {
    every position, taker in board.suggested_to { taker is not none or not row.hopes.has(position) }
  }
}

spec fn keeps_suggestions(before: Board, after: Board) -> Bool {
  after.suggested_to.size == before.suggested_to.size
    and every position, taker in before.suggested_to {
      taker is none or after.suggested_to[position] == taker
    }
}

proof fn hopes_go_to_the_hopeful(line: Line, rows: [Row], board: Board) {
  require every row in rows { is_true(row, line) }
  require every at: Size { rows.count(row => row.at == at) == Int(has_packer(line, at)) }
  require suggests_only_hopes(board, rows), suggests_every_hope(board, rows)
  claim every at: Size {
    every position, taker in board.suggested_to {
      if hopes_for(line, at, position) { taker is some(other) and hopes_for(line, other, position) }
    }
  } by {
    count_range(rows, row => row.at == at)
  }
}
