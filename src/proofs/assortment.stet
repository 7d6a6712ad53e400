part of assortment

// Whether the chosen pieces break no rule so far.
spec fn is_a_start(order: Order, chosen: [Offer]) -> Bool {
  (every offer in chosen { not order.bans(offer.piece) }) and every other: Chocolate {
    2 * matching(order, pieces_of(chosen), other) <= order.size + 1
  }
}

proof fn adding_keeps_a_start(order: Order, chosen: [Offer], offer: Offer) {
  require is_a_start(order, chosen), can_add(order, chosen, offer.piece)
  claim is_a_start(order, chosen + [offer])
}

// Whether `extra` is on offer, and makes the chosen pieces up to an assortment.
spec fn completes(order: Order, chosen: [Offer], offers: [Offer], extra: [Chocolate]) -> Bool {
  is_drawn_from(extra, pieces_of(offers)) and is_assortment(order, pieces_of(chosen) + extra)
}

spec fn can_complete(order: Order, chosen: [Offer], offers: [Offer]) -> Bool {
  any extra: List<Chocolate> { completes(order, chosen, offers, extra) }
}

pub proof fn an_assortment_fills_it(order: Order, found: [Offer], offers: [Offer]) {
  require is_drawn_from(found, offers), is_assortment(order, pieces_of(found))
  claim can_be_filled(order, pieces_of(offers))

  row = arranged(order, pieces_of(found), none)
  arrangement.an_assortment_can_be_arranged(order, pieces_of(found))
  prove every kind in row { row.count_of(kind) <= pieces_of(offers).count_of(kind) } by {
    bag.part_has_no_more(found, offers, offer => offer.piece == kind)
  }
}

proof fn count_kind(offers: [Offer], kind: Chocolate) {
  claim pieces_of(offers).count_of(kind) == offers.count(offer => offer.piece == kind)
}

proof fn a_finished_box_completes_an_empty_one(order: Order, offers: [Offer]) {
  claim if can_be_filled(order, pieces_of(offers)) { can_complete(order, [], offers) }

  prove every row: List<Chocolate> {
    if is_drawn_from(row, pieces_of(offers)) and meets(boxed(row), order) {
      completes(order, [], offers, row)
    }
  } by {
    arrangement.a_finished_box_is_an_assortment(order, row)
  }
}

proof fn only_what_can_be_added_helps(order: Order, chosen: [Offer], offers: [Offer]) {
  spec left = offers.filter(offer => can_add(order, chosen, offer.piece))
  claim if can_complete(order, chosen, offers) { can_complete(order, chosen, left) }

  prove every extra: List<Chocolate> {
    if completes(order, chosen, offers, extra) { completes(order, chosen, left, extra) }
  } by {
    prove every kind in extra { extra.count_of(kind) <= pieces_of(left).count_of(kind) } by {
      any_of_it_can_be_added(order, chosen, extra, kind)
      count_kind(offers, kind)
    }
  }
}

proof fn any_of_it_can_be_added(
  order: Order,
  chosen: [Offer],
  extra: [Chocolate],
  piece: Chocolate,
) {
  require is_assortment(order, pieces_of(chosen) + extra), extra.has(piece)
  claim can_add(order, chosen, piece)
}

proof fn no_live_end_is_cut_off(order: Order, chosen: [Offer], left: [Offer]) {
  claim if can_complete(order, chosen, left) { might_be_enough(order, chosen, left) }

  prove every extra: List<Chocolate> {
    if completes(order, chosen, left, extra) { might_be_enough(order, chosen, left) }
  } by {
    bag.part_has_no_more(extra, pieces_of(left), _ => true)
    prove every want in order.wants {
      lack(want, chosen) <= extra.size
        and lack(want, chosen) <= left.count(offer => offer.piece.has(want.quality))
    } by {
      bag.part_has_no_more(extra, pieces_of(left), piece => piece.has(want.quality))
    }
  }
}

// If the first offer leads nowhere, then nor does any that it could stand in for.
proof fn nothing_worse_helps(order: Order, chosen: [Offer], unmet: [Want], offers: [Offer]) {
  require unmet == order.wants.filter(want => lack(want, chosen) > 0)
  require offers.size > 0, can_add(order, chosen, offers[0].piece)
  require not can_complete(order, chosen + [offers[0]], offers[1..])

  spec tried = offers[0].piece
  spec left = offers[1..].filter(offer => not is_as_good(order, unmet, tried, offer.piece))
  claim if can_complete(order, chosen, offers) { can_complete(order, chosen, left) }

  prove every extra: List<Chocolate> {
    if completes(order, chosen, offers, extra) { completes(order, chosen, left, extra) }
  } by {
    if extra.find(tried) is some(at) { stand_in(order, chosen, unmet, offers, extra, at) }

    // If it had a piece like the first offer, then the first offer would have led somewhere.
    prove not extra.has(tried)
    prove every at, kind in extra { extra.count_of(kind) <= pieces_of(left).count_of(kind) } by {
      if is_as_good(order, unmet, tried, kind) { stand_in(order, chosen, unmet, offers, extra, at) }
      count_kind(offers, kind)
      count_kind(left, kind)
    }
  }
}

// The first offer takes the place of `extra[at]`.
proof fn stand_in(
  order: Order,
  chosen: [Offer],
  unmet: [Want],
  offers: [Offer],
  extra: [Chocolate],
  at: Int,
) {
  require unmet == order.wants.filter(want => lack(want, chosen) > 0)
  require offers.size > 0, can_add(order, chosen, offers[0].piece)
  require completes(order, chosen, offers, extra), 0 <= at < extra.size
  require is_as_good(order, unmet, offers[0].piece, extra[at])
  require extra[at] == offers[0].piece or not extra.has(offers[0].piece)
  claim can_complete(order, chosen + [offers[0]], offers[1..])

  rest = extra.without(at)
  before = pieces_of(chosen) + extra
  after = pieces_of(chosen + [offers[0]]) + rest
  prove every kind in rest { rest.count_of(kind) <= pieces_of(offers[1..]).count_of(kind) }

  prove every want in order.wants { having(after, want.quality) >= want.count } by {
    bag.count_without(extra, at, piece => piece.has(want.quality))
  }

  prove every other: Chocolate {
    matching(order, after, other) == matching(order, before, other)
  }

  // So the rest of `extra` completes the box once the first offer is in it.
  prove completes(order, chosen + [offers[0]], offers[1..], rest)
}
