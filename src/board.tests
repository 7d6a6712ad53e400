import random
import ./carton { Carton, Order, Want }
import ./kitchen { Kitchen }
import ./line { reach, reach_start }
import ./samples { can_fill, can_finish_box, line_with, spec_order, staffed, wanting }

fn board_for(orders: [Order], belt: Str) -> Board { Board(line_with(orders, belt)) }

test "an only hope is kept from someone upstream who has a choice" {
  orders = [wanting([:coat(:dark)]), wanting([:filling(:mint)])]
  board = board_for(orders, "dark nut star, dark mint star")
  expect board.rows
    == [Row { at: 0, outlook: :can_finish }, Row { at: 1, outlook: :can_finish, hopes: [1] }]
  expect board.suggestions(0) == [0] and board.suggestions(1) == [1]
}

test "the only hope of two people is suggested to the one it reaches first" {
  board = board_for(List.filled(2, wanting([:coat(:dark)])), "dark nut star")
  expect board.rows == [
    Row { at: 0, outlook: :can_finish, hopes: [0] },
    Row { at: 1, outlook: :contested, hopes: [0] },
  ]
  expect board.suggestions(0) == [0] and board.suggestions(1) == []
}

test "someone who has lost one only hope doesn't keep another from a packer who can finish" {
  orders = [
    wanting([:coat(:dark)]),
    wanting([:coat(:dark), :coat(:white)]),
    wanting([:coat(:white)]),
  ]
  board = board_for(orders, "dark nut star, white nut star")
  expect board.rows.map(row => row.outlook) == [:can_finish, :contested, :can_finish]
}

test "a packer who has a choice is suggested the piece that will pass first" {
  board = board_for([wanting([:coat(:dark)])], "dark nut star, dark nut star")
  expect board.rows[0].hopes == [] and board.suggestions(0) == [1]
}

test "a packer is told to give up a piece that's no use, and not one that their box lacks" {
  wants: List<Want> = [
    Want { count: 2, quality: :coat(:white) },
    Want { count: 1, quality: :filling(:toffee) },
  ]
  var line = line_with(
    [wanting([:filling(:mint)]), Order { size: 3, wants }],
    "{each("white", "dark")} mint star, white nut star, {"dark nut star, ".repeat(8)}"
      + "milk mint square, milk toffee round",
  )
  for tray in [2, 1] {
    _ = line.pick_up(1, tray)
    line.put(1, none)
  }

  expect Board(line).rows[1].to_give_up.map(piece => piece.name()) == ["milk mint square"]
}

test "of two pieces that suit no want, a packer keeps the one that can lie between the others" {
  var line = line_with(
    [Order { size: 2, wants: spec_order.wants }, spec_order],
    "dark mint star, dark mint star, {"milk nut star, ".repeat(8)} milk mint star, milk mint heart",
  )
  for tray in [2, 1] {
    _ = line.pick_up(1, tray)
    line.put(1, none)
  }

  row = Board(line).rows[1]
  expect row.outlook is :contested
    and row.to_give_up.map(piece => piece.name()) == ["milk mint star"]
}

// Three packers grab and eat at random, which leaves the belt sparse enough for the slow model.
fn busy_line(seed: Int) -> Line {
  var kitchen = Kitchen(seed), rng = random.stream(seed, 1), orders = List<Order>()
  while orders.size < 3 {
    order = kitchen.make_order()
    if order.size <= 4 { orders.push(order) }
  }

  var line = staffed(orders)
  for _ in 0..rng.between(5, 30) {
    line.step(kitchen.make_chocolate())
    at = rng.below(3)
    if line.stations[at].hand is not none { _ = line.eat(at) }
    _ = line.pick_up(at, line.tray_number(reach_start(at) + rng.below(reach))) catch _ { continue }
    line.put(at, rng.below(3))
  }

  line
}

// What a packer has, and the pieces at these positions.
fn pieces_with(line: Line, at: Size, positions: [Size]) -> List<Chocolate> {
  station = line.stations[at]
  (
    station.carton.slots + [station.hand] + positions.map(position => line.belt[position])
  ).filter_map(place => place)
}

// The longest line, with boxes of every size. The first packer eats most of what comes, so that the
// rest have only hopes. Some have begun a box, and some have left.
fn long_line(seed: Int) -> Line {
  var kitchen = Kitchen(seed), rng = random.stream(seed, 1)
  var line = staffed(List.filled_by(19, _ => kitchen.make_order()))
  for _ in 0..200 {
    line.step(kitchen.make_chocolate())
    if line.belt[reach] is not none and rng.chance(0.8) {
      _ = line.pick_up(0, line.tray_number(reach))
      _ = line.eat(0)
    }

    at = rng.between(1, 18)
    _ = line.pick_up(at, line.tray_number(reach_start(at) + rng.below(reach))) catch _ { continue }
    if rng.chance(0.8) { line.put(at, rng.below(3)) }
  }

  for _ in 0..3 { line.leave(rng.below(19)) }
  line
}

fn by_every_row(order: Order, pieces: [Chocolate]) -> Bool { can_fill(order, pieces) }

fn by_every_likely_row(order: Order, pieces: [Chocolate]) -> Bool {
  can_finish_box(Carton(order), pieces)
}

fn expect_exact_hopes(line: Line, model: fn(Order, [Chocolate]) -> Bool) {
  rows = Board(line).rows
  stations = List.filled_by(line.stations.size, at => Size(at))
  expect rows.map(row => row.at) == stations.filter(at => line.stations[at].packer is not none)
  for row in rows {
    order = line.stations[row.at].carton.order
    coming = List.filled_by(5 * row.at + 10, position => Size(position))
    is_possible = model(order, pieces_with(line, row.at, coming))
    expect is_possible == (row.outlook is not :waiting)
    expect row.hopes.sorted() == coming.filter(position => {
      is_possible
        and line.belt[position] is not none
        and not model(order, pieces_with(line, row.at, coming.filter(other => other != position)))
    })
  }
}

fn expect_sound_suggestions(line: Line) {
  board = Board(line)
  for row in board.rows {
    order = line.stations[row.at].carton.order
    positions = board.suggestions(row.at)
    for position in positions {
      expect position < 5 * row.at + 10 and line.belt[position] is not none
      expect row.hopes.has(position) or not board.rows.any(other => other.hopes.has(position))
    }

    pieces = kept_by(line, row) + positions.filter_map(position => line.belt[position])
    expect pieces.size <= order.size
    expect can_fill(order, pieces) == (row.outlook is :can_finish)

    // Nobody is told that the rest is spoken for while what's unclaimed would do.
    coming = List.filled_by(5 * row.at + 10, position => Size(position))
    unclaimed = coming.filter(position => board.suggested_to[position] is none)
    expect by_every_likely_row(order, pieces_with(line, row.at, positions + unclaimed))
      == (row.outlook is :can_finish)
    expect row.hopes.all(position => board.suggested_to[position] is not none)
  }
}

test "the only hopes are exactly those that trying every row finds" {
  expect_exact_hopes(busy_line(each(0..150)), by_every_row)
}

test "so are those of every station on the longest line, for every size of box" {
  expect_exact_hopes(long_line(each(0..40)), by_every_likely_row)
}

test "suggestions can be followed, and finish each box that the board says they will" {
  expect_sound_suggestions(busy_line(each(0..500)))
}

test "so can the suggestions on the longest line" {
  expect_sound_suggestions(long_line(each(0..40)))
}

// Four packers have filled their boxes and hands with whatever came.
fn careless_line(seed: Int) -> Line {
  var kitchen = Kitchen(seed)
  var line = staffed(List.filled_by(4, _ => kitchen.make_order()))
  for _ in 0..60 {
    line.step(kitchen.make_chocolate())
    for at in 0..4 {
      _ = line.pick_up(at, line.tray_number(reach_start(at))) catch _ { continue }
      if line.stations[at].carton.empty_slots() > 0 { line.put(at, none) }
    }
  }

  line
}

// What a packer has once they've given up what the board says to.
fn kept_by(line: Line, row: Row) -> List<Chocolate> {
  var pieces = pieces_with(line, row.at, [])
  for piece in row.to_give_up {
    _ = pieces.remove(pieces.find(piece) else panic("no such piece"))
  }

  pieces
}

test "giving up what the board says never leaves a packer unable to finish" {
  line = careless_line(each(0..500))
  for row in Board(line).rows {
    order = line.stations[row.at].carton.order
    coming = line.belt[..5 * row.at + 10].filter_map(tray => tray)
    expect by_every_likely_row(order, kept_by(line, row) + coming)
      == by_every_likely_row(order, pieces_with(line, row.at, []) + coming)
  }
}

test "a packer whose box and hand are enough is told only to give up what's left over" {
  var packers = 0
  for seed in 0..2000 {
    line = careless_line(seed)
    board = Board(line)
    for row in board.rows {
      order = line.stations[row.at].carton.order
      if not by_every_likely_row(order, pieces_with(line, row.at, [])) { continue }
      packers += 1
      expect row.outlook is :can_finish and board.suggestions(row.at) == []
      kept = kept_by(line, row)
      expect kept.size == order.size and can_fill(order, kept)
    }
  }

  expect packers >= 100
}

fn lacks(order: Order, pieces: [Chocolate]) -> Int {
  order.wants.sum(want => max(want.count - pieces.count(piece => piece.has(want.quality)), 0))
}

test "a packer who has to wait would lack no less by giving up a different piece" {
  line = careless_line(each(0..500))
  for row in Board(line).rows.filter(row => row.outlook is :waiting) {
    order = line.stations[row.at].carton.order
    kept = kept_by(line, row)
    for unwanted in row.to_give_up.filter(piece => not order.bans(piece)) {
      for i in 0..kept.size {
        instead = kept[..i] + [unwanted] + kept[i + 1..]
        can_be_arranged =
          2 * instead.count(piece => order.separates(piece, unwanted)) <= order.size + 1
        expect not can_be_arranged or lacks(order, instead) >= lacks(order, kept)
      }
    }
  }
}

test "the long lines have only hopes at every station and in every size of box, and each outlook" {
  var hopeful = Set<Int>(), sizes = Set<Int>(), outlooks = Set<Outlook>()
  for seed in 0..40 {
    line = long_line(seed)
    for row in Board(line).rows {
      if row.at >= 10 { outlooks.add(row.outlook) }
      if row.hopes.is_empty() { continue }
      hopeful.add(row.at)
      sizes.add(line.stations[row.at].carton.order.size)
    }
  }

  expect hopeful.size == 19 and sizes == Set.of([3, 4, 5, 6]) and outlooks.size == 3
}

test "a piece is a packer's only hope from the kitchen to the end of their reach, and not after" {
  var line = staffed(List.filled(19, wanting([:coat(:dark)])))
  line.step(Chocolate { coat: :dark, filling: :nut, shape: :star })
  for position in 0..100 {
    board = Board(line)
    ahead = List.filled_by(19, at => Size(at)).filter(at => position < 5 * at + 10)
    expect board.hoping_for(position) == ahead
    expect board.suggested_to[position] == ahead[0]
    line.step(Chocolate { coat: :milk, filling: :nut, shape: :star })
  }
}
