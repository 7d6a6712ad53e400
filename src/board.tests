import random
import ./carton { Order }
import ./kitchen { Kitchen }
import ./line { reach, reach_start }
import ./samples { can_fill, line_with, staffed, wanting }

fn board_for(orders: [Order], belt: Str) -> Board { Board(line_with(orders, belt)) }

test "an only hope is kept from someone upstream who has a choice" {
  orders = [wanting([:coat(:dark)]), wanting([:filling(:mint)])]
  board = board_for(orders, "dark nut star, dark mint star")
  expect board.rows
    == [Row { at: 0, outlook: :can_finish }, Row { at: 1, outlook: :can_finish, hopes: [1] }]
  expect board.suggestions(0) == [0] and board.suggestions(1) == [1]
}

test "the only hope of two people is suggested to the one it reaches first" {
  board = board_for(List.filled(2, wanting([:coat(:dark)])), "dark nut star")
  expect board.rows == [
    Row { at: 0, outlook: :can_finish, hopes: [0] },
    Row { at: 1, outlook: :contested, hopes: [0] },
  ]
  expect board.suggestions(0) == [0] and board.suggestions(1) == []
}

test "someone who has lost one only hope doesn't keep another from a packer who can finish" {
  orders = [
    wanting([:coat(:dark)]),
    wanting([:coat(:dark), :coat(:white)]),
    wanting([:coat(:white)]),
  ]
  board = board_for(orders, "dark nut star, white nut star")
  expect board.rows.map(row => row.outlook) == [:can_finish, :contested, :can_finish]
}

test "a packer who has a choice is suggested the piece that will pass first" {
  board = board_for([wanting([:coat(:dark)])], "dark nut star, dark nut star")
  expect board.rows[0].hopes == [] and board.suggestions(0) == [1]
}

// Three packers grab and eat at random, which leaves the belt sparse enough for the slow model.
fn busy_line(seed: Int) -> Line {
  var kitchen = Kitchen(seed), rng = random.stream(seed, 1), orders = List<Order>()
  while orders.size < 3 {
    order = kitchen.make_order()
    if order.size <= 4 { orders.push(order) }
  }

  var line = staffed(orders)
  for _ in 0..rng.between(5, 30) {
    line.step(kitchen.make_chocolate())
    at = rng.below(3)
    if line.stations[at].hand is not none { _ = line.eat(at) }
    _ = line.pick_up(at, line.tray_number(reach_start(at) + rng.below(reach))) catch _ { continue }
    line.put(at, rng.below(3))
  }

  line
}

// What a packer has, and the pieces at these positions.
fn pieces_with(line: Line, at: Size, positions: [Size]) -> List<Chocolate> {
  station = line.stations[at]
  (
    station.carton.slots + [station.hand] + positions.map(position => line.belt[position])
  ).filter_map(place => place)
}

test "the only hopes are exactly those that trying every row finds" {
  line = busy_line(each(0..150))
  for row in Board(line).rows {
    order = line.stations[row.at].carton.order
    coming = List.filled_by(5 * row.at + 10, position => Size(position))
    is_possible = can_fill(order, pieces_with(line, row.at, coming))
    expect is_possible == (row.outlook is not :waiting)
    expect row.hopes.sorted() == coming.filter(position => {
      is_possible
        and not can_fill(
          order,
          pieces_with(line, row.at, coming.filter(other => other != position)),
        )
    })
  }
}

test "suggestions can be followed, and finish each box that the board says they will" {
  line = busy_line(each(0..500))
  board = Board(line)
  for row in board.rows {
    order = line.stations[row.at].carton.order
    positions = board.suggestions(row.at)
    for position in positions {
      expect position < 5 * row.at + 10 and line.belt[position] is not none
      expect row.hopes.has(position) or not board.rows.any(other => other.hopes.has(position))
    }

    var pieces = pieces_with(line, row.at, positions)
    for spare in row.spares {
      _ = pieces.remove(pieces.find(spare) else panic("no such spare"))
    }

    expect pieces.size <= order.size
    expect can_fill(order, pieces) == (row.outlook is :can_finish)
  }
}
