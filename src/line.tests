import ./samples { places, spec_order }

const truffle = Chocolate { coat: :dark, filling: :toffee, shape: :round }
const praline = Chocolate { coat: :milk, filling: :nut, shape: :heart }

test "a piece rides the whole belt on one tray, and then falls on the floor" {
  var line = Line(List.filled(2, spec_order))
  line.step(truffle)
  number = line.tray_number(0)
  for position in 0..15 {
    expect line.belt[position] == truffle and line.tray_number(position) == number
    expect line.floor.count == 0
    line.step(praline)
  }

  expect not line.belt.has(truffle)
  expect line.made.count == 16 and line.floor.count == 1
}

test "no two trays share a number, even on the longest belt" {
  var line = Line(List.filled(19, spec_order))
  for _ in 0..150 {
    line.step(truffle)
    numbers = List.filled_by(line.belt.size, position => line.tray_number(position))
    expect Set.of(numbers).size == line.belt.size
  }
}

// Two staffed stations, with a truffle on every tray. The first reaches trays 10 to 6.
fn truffle_line() -> Line {
  var line = Line(List.filled(2, spec_order))
  for _ in 0..15 { line.step(truffle) }
  for guest in 0..2 { _ = line.join(Packer { guest, name: "p{guest}" }, none) }
  line
}

test "a packer reaches their own five trays and no others" {
  var line = truffle_line()
  number = each(0..17)
  if 6 <= number <= 10 {
    expect line.pick_up(0, number) == 15 - number
    expect line.stations[0].hand == truffle and line.belt[15 - number] is none
  } else {
    expect line.pick_up(0, number) fails :out_of_reach
  }
}

test "a hand holds one piece, which can be eaten or dropped once" {
  var line = truffle_line()
  _ = line.pick_up(0, 10)
  expect line.pick_up(0, 9) fails :hand_full
  expect line.eat(0) == truffle
  expect line.drop(0) fails :hand_empty
  expect line.pick_up(0, 10) fails :tray_empty
  expect (line.eaten.count, line.floor.count) == (1, 0)
  _ = line.pick_up(0, 9)
  expect line.drop(0) == truffle
  expect line.eat(0) fails :hand_empty
  expect (line.eaten.count, line.floor.count) == (1, 1)
}

test "a piece goes back only on an empty tray in reach" {
  var line = truffle_line()
  _ = line.pick_up(0, 6)
  expect line.put_back(0) == 9 and line.belt[9] == truffle
  expect line.put_back(0) fails :hand_empty
  _ = line.pick_up(0, 6)
  line.step(praline)
  expect line.put_back(0) fails :no_empty_tray
}

test "a packer who leaves drops what they hold" {
  var line = truffle_line()
  _ = line.pick_up(0, 10)
  line.leave(0)
  expect line.stations[0].hand is none and line.floor.count == 1
}

test "pieces go into a box, around it and out again" {
  var line = truffle_line()
  expect line.put(0, none) fails :hand_empty
  _ = line.pick_up(0, 10)
  expect line.put(0, 3) fails :no_such_slot
  line.put(0, none)
  line.swap_slots(0, 0, 2)
  expect line.stations[0].carton.slots == [none, none, truffle]
  expect line.swap_slots(0, 3, 0) fails :no_such_slot
  expect line.lift(0, 0) fails :slot_empty
  expect line.lift(0, 3) fails :no_such_slot
  line.lift(0, 2)
  expect line.stations[0].hand == truffle and line.stations[0].carton.empty_slots() == 3
}

test "a box stays at its station for the next packer" {
  var line = truffle_line()
  _ = line.pick_up(0, 10)
  line.put(0, 1)
  line.leave(0)
  expect line.join(Packer { guest: 7, name: "cy" }, none) == 0
  expect line.stations[0].carton.slots == [none, truffle, none]
}

// Brings each piece down the belt, and packs it at the first station.
fn Line.pack_all(edit self, text: Str) {
  for slot, place in places(text) {
    piece = place else continue
    for _ in 0..=reach { @step(piece) }
    _ = @pick_up(0, @tray_number(reach))
    @put(0, slot)
  }
}

fn Line.ship_one(edit self) {
  @pack_all("dark mint heart, milk mint star, dark cherry heart")
  @ship(0, spec_order)
}

test "the right pieces ship only once they're in the right order" {
  var line = truffle_line()
  line.pack_all("dark mint heart, dark cherry heart, milk mint star")
  expect line.ship(0, Order { size: 2 }) fails :not_ready
  line.swap_slots(0, 1, 2)
  line.ship(0, Order { size: 2 })
  expect (line.boxes_shipped, line.shipped.count, line.speed) == (1, 3, 17)
  expect line.stations[0].carton.slots == [none, none]
}

test "the belt has a top speed, and starts over when the last packer leaves" {
  var line = truffle_line()
  for _ in 0..150 { line.ship_one() }
  line.leave(0)
  expect line.step_time() == 200ms
  line.leave(1)
  expect line.step_time() == 4s
}

test "the belt eases after each 60 steps with nothing shipped" {
  var line = truffle_line()
  for _ in 0..4 { line.ship_one() }
  for speed in [23, 19, 17, 16, 15, 15] {
    for _ in 0..60 {
      expect line.speed == speed
      line.step(truffle)
    }
  }
}

test "packers rotate with their hands and boxes, past a free station and the box that's left there" {
  var line = Line(List.filled_by(5, at => Order { size: at + 1 }))
  for step in 0..30 {
    line.step(if step % 2 == 0 { truffle } else { praline })
  }

  for at in 1..5 {
    _ = line.join(Packer { guest: at, name: "p{at}" }, at)
    _ = line.pick_up(at, line.tray_number(reach_start(at)))
    line.put(at, none)
    _ = line.pick_up(at, line.tray_number(reach_start(at) + 1))
  }

  line.leave(2)
  before = line
  line.rotate()
  expect line.stations == [0, 3, 2, 4, 1].map(at => before.stations[at])
  expect line.belt == before.belt
}

test "a packer who's alone has nowhere to rotate to" {
  var line = truffle_line()
  line.leave(each(0, 1))
  before = line
  line.rotate()
  expect line.stations == before.stations
}
