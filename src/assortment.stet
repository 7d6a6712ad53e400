// Finds pieces that would fill an order. Arranging them is left to the packer: a row can keep
// matching pieces apart exactly when no more than half of it, rounded up, match each other.
import ./carton { Order, Want, meets }
import ./chocolate { Chocolate }
import ./proofs/arrangement { arranged, boxed, having, is_assortment, matching }
import ./proofs/bag { is_drawn_from }

part proofs/assortment

// A piece that a packer could use, and where it is on the belt unless they have it already.
pub data Offer { piece: Chocolate, position: Size? }

pub spec fn pieces_of(offers: [Offer]) -> [Chocolate] { offers.map(offer => offer.piece) }

// Whether some of these pieces, laid in some row, make a box that can ship.
pub spec fn can_be_filled(order: Order, pieces: [Chocolate]) -> Bool {
  any row: List<Chocolate> { is_drawn_from(row, pieces) and meets(boxed(row), order) }
}

// Earlier offers are preferred.
pub fn find(order: Order, offers: [Offer]) -> List<Offer>? {
  claim (result is not none) == can_be_filled(order, pieces_of(offers))
  claim if result is some(found) {
    is_drawn_from(found, offers) and is_assortment(order, pieces_of(found))
  }

  proof a_finished_box_completes_an_empty_one(order, offers)
  found = try complete(order, [], offers)
  proof an_assortment_fills_it(order, found, offers)
  found
}

// The offers that a packer has already.
pub fn at_hand(offers: [Offer]) -> List<Offer> { offers.filter(offer => offer.position is none) }

// Uses the belt only if what's at hand isn't enough. Left to itself, `find` would give up any
// number of later pieces to keep the first.
pub fn find_at_hand_first(order: Order, offers: [Offer]) -> List<Offer>? {
  claim (result is not none) == can_be_filled(order, pieces_of(offers))
  claim if result is some(found) {
    is_drawn_from(found, offers) and is_assortment(order, pieces_of(found))
  }

  claim if can_be_filled(order, pieces_of(at_hand(offers))) {
    result is some(found) and every offer in found { offer.position is none }
  }

  found = find(order, at_hand(offers)) else return find(order, offers)
  proof an_assortment_fills_it(order, found, offers)
  found
}

fn complete(order: Order, chosen: [Offer], offers: [Offer]) -> List<Offer>? {
  proved require is_a_start(order, chosen)
  claim if result is some(found) {
    is_assortment(order, pieces_of(found)) and every offer: Offer {
      found.count_of(offer) <= chosen.count_of(offer) + offers.count_of(offer)
    }
  }

  claim if result is none { not can_complete(order, chosen, offers) }
  claim terminates
  decreases offers.size

  unmet = order.wants.filter(want => lack(want, chosen) > 0)
  if chosen.size == order.size and unmet.is_empty() { return copy chosen }

  var left = offers.filter(offer => can_add(order, chosen, offer.piece))
  proof only_what_can_be_added_helps(order, chosen, offers)
  while not left.is_empty() and might_be_enough(order, chosen, left) {
    invariant every offer in left { can_add(order, chosen, offer.piece) }
    invariant every offer: Offer { left.count_of(offer) <= offers.count_of(offer) }

    invariant if can_complete(order, chosen, offers) { can_complete(order, chosen, left) }

    spec untried = left
    tried = left.remove(0)
    proof adding_keeps_a_start(order, chosen, tried)

    // allow(deep-input): each level fills a slot, and a box has six at most.
    if complete(order, chosen + [tried], left) is some(found) { return found }

    // A piece that's no better than this one would fail in the same way.
    left.retain(offer => not is_as_good(order, unmet, tried.piece, offer.piece))
    proof nothing_worse_helps(order, chosen, unmet, untried)
  }

  proof no_live_end_is_cut_off(order, chosen, left)
  none
}

// Which of their own pieces a packer should hold on to. They're the ones that do most for the
// order, but if it can be filled from these offers, then just those that are used in filling it.
pub fn worth_keeping(order: Order, offers: [Offer]) -> List<Offer> {
  claim every offer in result { offer.position is none }

  var left = at_hand(offers), best = List<Offer>()
  while left.find_max_by(offer => wants_helped(order, best, offer.piece)) is some(index) {
    next = left.remove(index)
    if fits_a_start(order, best, next.piece) { best.push(next) }
  }

  found = find(order, best + unused(offers, best)) else return best
  at_hand(found)
}

// For when `find` has no answer. Adds to `settled` the pieces that the packer already has and can
// use, and each other one that has something that the box still lacks.
pub fn make_a_start(order: Order, settled: [Offer], offers: [Offer]) -> List<Offer> {
  claim every offer in result { settled.has(offer) or offers.has(offer) }

  var chosen = copy settled
  for offer in unused(offers, settled) {
    is_wanted = offer.position is none or wants_helped(order, chosen, offer.piece) > 0
    if is_wanted and fits_a_start(order, chosen, offer.piece) { chosen.push(offer) }
  }

  chosen
}

// What's left of the offers. A packer may have two pieces alike, and a plan use just one.
pub fn unused(offers: [Offer], plan: [Offer]) -> List<Offer> {
  claim every offer in result { offers.has(offer) }

  var left = copy offers
  for offer in plan {
    if left.find(offer) is some(index) { _ = left.remove(index) }
  }

  left
}

fn wants_helped(order: Order, chosen: [Offer], piece: Chocolate) -> Int {
  order.wants.count(want => lack(want, chosen) > 0 and piece.has(want.quality))
}

// Whether the piece can be added, and leave room for what's lacking.
fn fits_a_start(order: Order, chosen: [Offer], piece: Chocolate) -> Bool {
  room = order.size - chosen.size
  can_add(order, chosen, piece)
    and order.wants.all(want => lack(want, chosen) < room or piece.has(want.quality))
}

fn lack(want: Want, chosen: [Offer]) -> Int {
  max(want.count - chosen.count(offer => offer.piece.has(want.quality)), 0)
}

fn can_add(order: Order, chosen: [Offer], piece: Chocolate) -> Bool {
  chosen.size < order.size
    and not order.bans(piece)
    and chosen.count(offer => order.separates(offer.piece, piece)) < order.size.ceil_div(2)
}

// A quick test that cuts off most dead ends.
fn might_be_enough(order: Order, chosen: [Offer], left: [Offer]) -> Bool {
  room = order.size - chosen.size
  left.size >= room and order.wants.all(want => {
    lack(want, chosen) <= min(room, left.count(offer => offer.piece.has(want.quality)))
  })
}

// Whether `piece` could stand in for `other` in any assortment.
fn is_as_good(order: Order, unmet: [Want], piece: Chocolate, other: Chocolate) -> Bool {
  (order.apart is none or order.separates(piece, other))
    and unmet.all(want => piece.has(want.quality) or not other.has(want.quality))
}
