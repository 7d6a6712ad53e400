// The shared board works out who can still finish, which pieces they can't finish without, and who
// should take what. It only advises: anyone may take anything that they can reach.
import ./assortment { Offer, can_be_filled, pieces_of }
import ./carton { Order }
import ./chocolate { Chocolate }
import ./line { Line, Station, reach, reach_end }
import ./proofs/arrangement
import ./proofs/bag { is_drawn_from }

part proofs/board

pub type Outlook =
  | can_finish  // with the pieces that the board suggests
  | contested   // could finish, but only with a piece that they gave up or that's someone else's
  | waiting     // can't finish with what's on its way

pub data Row {
  at: Size,
  outlook: Outlook,
  hopes: List<Size> = [],            // the belt positions of this packer's only hopes
  to_give_up: List<Chocolate> = [],  // what they have that the suggestion doesn't use
}

pub type Board {
  pub readonly rows: List<Row>,            // one for each packer, starting at the kitchen
  pub readonly suggested_to: List<Size?>,  // the one station, if any, for each belt position
}
  claim gives_hopes_to_the_hopeful(@rows, @suggested_to)

// Whether each only hope in these rows is suggested to a packer whose only hope it is.
spec fn gives_hopes_to_the_hopeful(rows: [Row], suggested_to: [Size?]) -> Bool {
  every row in rows {
    every position, taker in suggested_to {
      if row.hopes.has(position) {
        any other in rows { taker == some(other.at) and other.hopes.has(position) }
      }
    }
  }
}

// The trays that aren't yet past a station.
spec fn coming_to(line: Line, at: Size) -> [Chocolate?] { line.belt.first_items(reach * (at + 2)) }

// Whether a packer could ship from what's in their box, in their hand and on these trays.
spec fn can_finish(station: Station, trays: [Chocolate?]) -> Bool {
  places = station.carton.slots + [station.hand] + trays
  can_be_filled(station.carton.order, places.filter_map(place => place))
}

spec fn is_only_hope(station: Station, trays: [Chocolate?], position: Size) -> Bool {
  position < trays.size
    and can_finish(station, trays)
    and not can_finish(station, trays.with_item_at(position, none))
}

spec fn has_packer(line: Line, at: Size) -> Bool {
  at < line.stations.size and line.stations[at].packer is not none
}

spec fn hopes_for(line: Line, at: Size, position: Size) -> Bool {
  has_packer(line, at) and is_only_hope(line.stations[at], coming_to(line, at), position)
}

// Whether a row of the board tells the truth about its station.
spec fn is_true(row: Row, line: Line) -> Bool {
  has_packer(line, row.at)
    and (row.outlook is :waiting) != can_finish(line.stations[row.at], coming_to(line, row.at))
    and every position: Size { row.hopes.has(position) == hopes_for(line, row.at, position) }
}

// The trays, with all emptied but those that are suggested to this station.
spec fn share_of(board: Board, at: Size, trays: [Chocolate?]) -> [Chocolate?] {
  range_list(0, trays.size).map(position => {
    if board.suggested_to.get(position) == some(some(at)) { trays[position] } else { none }
  })
}

// Whether a packer who's told that the suggestion is enough can finish with nothing else.
spec fn keeps_its_promise(board: Board, row: Row, line: Line) -> Bool {
  if row.outlook is :can_finish and has_packer(line, row.at) {
    can_finish(line.stations[row.at], share_of(board, row.at, coming_to(line, row.at)))
  }
}

// Whether a piece that a packer gave up is suggested to them only if it's their only hope.
spec fn respects_what_was_given_up(board: Board, line: Line) -> Bool {
  every position, taker in board.suggested_to {
    if taker is some(at) and line.given_up_by.get(position) == some(taker) {
      hopes_for(line, at, position)
    }
  }
}

// Whether nothing on the belt is suggested to a packer whose box and hand are enough to finish.
spec fn suggests_only_to_the_needy(board: Board, line: Line) -> Bool {
  every taker in board.suggested_to {
    if taker is some(at) and line.stations.get(at) is some(station) { not can_finish(station, []) }
  }
}

// Whether a packer whose box and hand are enough to finish is found to have enough.
spec fn credits_whats_at_hand(row: Row, line: Line) -> Bool {
  if line.stations.get(row.at) is some(station) and can_finish(station, []) {
    row.outlook is :can_finish
  }
}

pub fn Board.new(line: Line) -> Board {
  claim never panics except ["deep recursion"]  // The search goes one level down for each slot.
  claim terminates
  claim result.suggested_to.size == line.belt.size
  claim every row in result.rows { is_true(row, line) }
  claim every row in result.rows { keeps_its_promise(result, row, line) }
  claim respects_what_was_given_up(result, line)
  claim suggests_only_to_the_needy(result, line)
  claim every row in result.rows { credits_whats_at_hand(row, line) }
  claim every at: Size {
    result.rows.count(row => row.at == at) == Int(has_packer(line, at))
  }

  // An only hope is always suggested, and never to a packer who could do without it.
  claim every at: Size {
    every position, taker in result.suggested_to {
      if hopes_for(line, at, position) { taker is some(other) and hopes_for(line, other, position) }
    }
  }

  var board = Board { rows: [], suggested_to: List.filled(line.belt.size, none) }
  var rows = List<Row>()
  for at, station in line.stations {
    if station.packer is not none { rows.push(assess(line, at)) }
  }

  board.set_hopes_aside(rows)
  spec set_aside = board
  proof hopes_go_to_the_hopeful(line, rows, set_aside)
  proof only_the_needy_have_hopes(line)

  // Whole boxes come next, and those who can't finish share what's left.
  for done, edit row in rows {
    invariant every each_row in rows { keeps_its_promise(board, each_row, line) }
    invariant every index in 0..done { credits_whats_at_hand(rows[index], line) }

    spec before = board
    board.plan_whole_box(line, edit row)
    proof promises_last(before, board, line)
  }

  for edit row in rows {
    invariant every each_row in rows { credits_whats_at_hand(each_row, line) }

    spec before = board
    if row.outlook is not :can_finish { board.plan_a_start(line, edit row) }
    proof promises_last(before, board, line)
  }

  proof the_rows_show_who_hopes(line, rows, board)
  board.rows = rows
  board
}

// The belt positions that are suggested to a station, in the order in which they'll pass it.
pub fn Board.suggestions(self, at: Size) -> List<Size> {
  claim every position in result {
    position < @suggested_to.size and @suggested_to[position] == some(at)
  }

  claim every position, station in @suggested_to { station != some(at) or result.has(position) }

  var positions = List<Size>()
  for position, station in reverse @suggested_to {
    if station == some(at) { positions.push(position) }
  }

  positions
}

// The stations whose only hope is at this position.
pub fn Board.hoping_for(self, position: Size) -> List<Size> {
  @rows.filter(row => row.hopes.has(position)).map(row => row.at)
}

// The board gives a packer no advice while their box is ready.
pub fn has_advice_for(line: Line, at: Size) -> Bool { not line.stations[at].carton.is_ready() }

// Whether a packer is advised to give up the piece that they hold.
pub fn Board.advises_giving_up_hand(self, line: Line, at: Size) -> Bool {
  piece = line.stations[at].hand else return false
  has_advice_for(line, at) and @rows.any(row => row.at == at and row.to_give_up.has(piece))
}

// All that a packer could still use: their box, their hand, and then the belt, soonest first.
fn offers_to(line: Line, at: Size) -> List<Offer> {
  proved require at < line.stations.size
  claim never panics
  claim lists(result, line.stations[at], coming_to(line, at)) and lie_within(result, line.belt.size)
  claim every kind: Chocolate {
    supply(assortment.at_hand(result), kind)
      == (line.stations[at].carton.slots + [line.stations[at].hand]).count_of(some(kind))
  }

  station = line.stations[at]
  var offers = List<Offer>()
  places = station.carton.slots + [station.hand]
  for i, place in places {
    invariant every offer in offers { offer.position is none }
    invariant every kind: Chocolate { supply(offers, kind) == places[..i].count_of(some(kind)) }

    if place is some(piece) { offers.push(Offer { piece, position: none }) }
  }

  for position in reverse 0..reach_end(at) {
    invariant every kind: Chocolate {
      supply(offers, kind)
        == places.count_of(some(kind)) + line.belt[position..reach_end(at)].count_of(some(kind))
    }

    invariant every kind: Chocolate {
      every other: Size {
        offers.count(offer => offer.piece == kind and offer.position == some(other))
          == Int(position <= other < reach_end(at) and line.belt[other] == some(kind))
      }
    }

    if line.belt[position] is some(piece) { offers.push(Offer { piece, position }) }
  }

  offers
}

// How a packer would stand with the belt to themselves. An only hope is in every assortment that
// fills the order, so it's enough to try doing without each piece of one.
fn assess(line: Line, at: Size) -> Row {
  proved require has_packer(line, at)
  claim result.at == at and is_true(result, line) and result.outlook is not :can_finish

  order = line.stations[at].carton.order
  offers = offers_to(line, at)
  spec station = line.stations[at]
  spec trays = coming_to(line, at)
  proof offers_stand_for_places(offers, station, trays)
  found = assortment.find(order, offers) else return Row { at, outlook: :waiting }
  hopes = positions_of(found).filter(position => {
    assortment.find(order, offers.filter(offer => offer.position != some(position))) is none
  })

  prove every position: Size {
    hopes.has(position) == is_only_hope(station, trays, position)
  } by {
    doing_without(offers, station, trays, position)
    an_unused_piece_is_not_missed(order, found, offers, position)
  }

  Row { at, outlook: :contested, hopes }
}

fn positions_of(offers: [Offer]) -> List<Size> { offers.filter_map(offer => offer.position) }

// Only hopes are set aside before anything else, and first for those who can have all of theirs.
fn Board.set_hopes_aside(edit self, rows: [Row]) {
  proved require suggests_only_hopes(self, rows)
  proved require every row in rows {
    every position in row.hopes { position < @suggested_to.size }
  }

  claim never panics
  claim suggests_only_hopes(self, rows) and keeps_suggestions(old self, self)
  claim suggests_every_hope(self, rows)

  for row in rows {
    if row.hopes.all(position => @suggested_to[position] is none) { @suggest(row.at, row.hopes) }
  }

  for row in rows { @suggest(row.at, row.hopes) }
}

// A piece that's already suggested to someone stays theirs.
fn Board.suggest(edit self, at: Size, positions: [Size]) {
  proved require every position in positions { position < @suggested_to.size }
  claim never panics
  claim @suggested_to.size == old @suggested_to.size
  claim every position, taker in old @suggested_to {
    @suggested_to[position]
      == if taker is none and positions.has(position) { some(at) } else { taker }
  }

  for position in positions {
    if @suggested_to[position] is none { @suggested_to[position] = at }
  }
}

// The offers to a station, less those that are suggested to another and those that it gave up. It
// keeps any only hope that's been set aside for it.
fn Board.open_offers(self, line: Line, at: Size) -> List<Offer> {
  proved require at < line.stations.size, @suggested_to.size == line.belt.size
  claim never panics
  claim every kind: Chocolate { supply(result, kind) <= supply(offers_to(line, at), kind) }
  claim every kind: Chocolate {
    supply(assortment.at_hand(result), kind)
      == supply(assortment.at_hand(offers_to(line, at)), kind)
  }

  offers_to(line, at).filter(offer => {
    position = offer.position else return true
    if @suggested_to[position] is some(taker) {
      taker == at
    } else {
      line.given_up_by[position] != at
    }
  })
}

fn Board.taker(self, offer: Offer) -> Size? { @suggested_to[try offer.position] }

fn Board.plan_whole_box(edit self, line: Line, edit row: Row) {
  proved require is_true(row, line), keeps_its_promise(self, row, line)
  proved require @suggested_to.size == line.belt.size
  claim never panics except ["deep recursion"]
  claim keeps_its_promise(self, row, line)
  claim is_true(row, line) and row.at == old row.at
  claim keeps_suggestions(old self, self) and adds_nothing_given_up(old self, self, line)
  claim credits_whats_at_hand(row, line)
  claim if suggests_only_to_the_needy(old self, line) { suggests_only_to_the_needy(self, line) }

  offers = @open_offers(line, row.at)
  proof offers_stand_for_places(assortment.at_hand(offers), line.stations[row.at], [])
  plan = assortment.find_at_hand_first(line.stations[row.at].carton.order, offers) else return
  proof some_offers_are_enough(offers, line.stations[row.at], coming_to(line, row.at))
  @suggest(row.at, positions_of(plan))
  proof a_plan_is_enough(
    self,
    row.at,
    plan,
    offers_to(line, row.at),
    line.stations[row.at],
    coming_to(line, row.at),
  )
  row.to_give_up = left_over(offers, plan)
  row.outlook = :can_finish
}

fn Board.plan_a_start(edit self, line: Line, edit row: Row) {
  proved require row.at < line.stations.size, @suggested_to.size == line.belt.size
  proved require not can_finish(line.stations[row.at], [])
  claim never panics except ["deep recursion"]
  claim keeps_suggestions(old self, self) and adds_nothing_given_up(old self, self, line)
  claim if suggests_only_to_the_needy(old self, line) { suggests_only_to_the_needy(self, line) }

  order = line.stations[row.at].carton.order
  offers = @open_offers(line, row.at)
  kept = assortment.worth_keeping(order, offers_to(line, row.at))
  set_aside = offers.filter(offer => @taker(offer) is not none)
  plan = assortment.make_a_start(order, kept + set_aside, offers)
  @suggest(row.at, positions_of(plan))
  row.to_give_up = left_over(offers, plan)
}

fn left_over(offers: [Offer], plan: [Offer]) -> List<Chocolate> {
  assortment.unused(assortment.at_hand(offers), plan).map(offer => offer.piece)
}
