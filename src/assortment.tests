import ./carton { Carton }
import ./chocolate { Coat, Filling, Shape }
import ./kitchen { Kitchen }
import ./samples { can_fill, can_finish_box, places, spec_order }

fn on_belt(pieces: [Chocolate]) -> List<Offer> {
  List.filled_by(pieces.size, position => Offer { piece: pieces[position], position })
}

fn offers_of(text: Str) -> List<Offer> { on_belt(places(text).filter_map(place => place)) }

fn agrees_with_model(order: Order, pieces: [Chocolate]) -> Bool {
  offers = on_belt(pieces)
  found = find(order, offers) else return not can_fill(order, pieces)
  found.size == order.size
    and offers.count(offer => found.has(offer)) == order.size
    and can_fill(order, found.map(offer => offer.piece))
}

test "the earliest pieces that work are chosen" {
  offers =
    offers_of("dark nut star, milk mint star, white mint heart, dark mint star, dark mint round")
  expect find(spec_order, offers) == some([offers[1], offers[3], offers[4]])
}

test "three hearts can't be kept apart" {
  expect find(spec_order, offers_of("dark mint heart, dark cherry heart, milk mint heart")) is none
}

test "a start takes only what's lacking" {
  offers = offers_of("milk mint star, dark nut star, dark mint star")
  expect make_a_start(spec_order, [], offers) == [offers[2]]
}

test "any order gets the same answer as from trying every row" (
  order: Order,
  pieces: [Chocolate; 6],
) {
  expect agrees_with_model(order, pieces)
}

test "so do the kitchen's orders" {
  var kitchen = Kitchen(each(0..200))
  order = kitchen.make_order()
  expect agrees_with_model(order, List.filled_by(8, _ => kitchen.make_chocolate()))
}

test "the quicker model agrees with trying every row" (order: Order, pieces: [Chocolate; 6]) {
  expect can_finish_box(Carton(order), pieces) == can_fill(order, pieces)
}

test "the kitchen never sets an order that can't be filled" {
  var pantry = List<Chocolate>(), kitchen = Kitchen(1)
  for coat in Coat.all {
    for filling in Filling.all {
      for shape in Shape.all { pantry.grow_by(3, Chocolate { coat, filling, shape }) }
    }
  }

  offers = on_belt(pantry)
  for _ in 0..3000 { expect find(kitchen.make_order(), offers) is not none }
}
