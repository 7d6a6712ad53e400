const truffle = Chocolate { coat: :dark, filling: :toffee, shape: :round }
const praline = Chocolate { coat: :milk, filling: :nut, shape: :heart }

test "a piece rides the whole belt on one tray, and then falls on the floor" {
  var line = Line(2)
  line.step(truffle)
  number = line.tray_number(0)
  for position in 0..15 {
    expect line.belt[position] == truffle and line.tray_number(position) == number
    expect line.floor.count == 0
    line.step(praline)
  }

  expect not line.belt.has(truffle)
  expect line.made.count == 16 and line.floor.count == 1
}

test "no two trays share a number, even on the longest belt" {
  var line = Line(19)
  for _ in 0..150 {
    line.step(truffle)
    numbers = List.filled_by(line.belt.size, position => line.tray_number(position))
    expect Set.of(numbers).size == line.belt.size
  }
}
