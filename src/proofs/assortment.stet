part of assortment

// Whether the chosen pieces break no rule so far.
spec fn is_a_start(order: Order, chosen: [Offer]) -> Bool {
  (every offer in chosen { not order.bans(offer.piece) }) and every other: Chocolate {
    2 * matching(order, pieces_of(chosen), other) <= order.size + 1
  }
}

proof fn adding_keeps_a_start(order: Order, chosen: [Offer], offer: Offer) {
  require is_a_start(order, chosen), can_add(order, chosen, offer.piece)
  claim is_a_start(order, chosen + [offer])

  prove every other: Chocolate {
    2 * matching(order, pieces_of(chosen + [offer]), other) <= order.size + 1
  } by {
    arrangement.compare_matches(order, pieces_of(chosen), offer.piece, other)
  }
}

proof fn a_full_start_is_an_assortment(order: Order, chosen: [Offer]) {
  require is_a_start(order, chosen), chosen.size == order.size
  require every want in order.wants { lack(want, chosen) == 0 }
  claim is_assortment(order, pieces_of(chosen))
}
