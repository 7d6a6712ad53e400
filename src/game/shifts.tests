import ../samples { wanting }

test "a bell shows each packer their new station, and its alerts, even in quiet mode" {
  var game = game_with("white mint star")
  _ = game.enter(ann, "shift 2")
  game.advance()
  for guest in [ann, bob] { _ = game.enter(guest, "quiet") }
  game.advance()
  bell = "* The bell rings: round 2 of 2.\n"
  (ann_heard, bob_heard) = (game.hear(ann), game.hear(bob))
  expect ann_heard.starts_with("{bell}STATION 2: ann\n")
  expect ann_heard == bell + game.enter(ann, "look")
  alert = "! #01 white mint star, in your reach, is ann's only hope.\n"
  expect bob_heard == bell + game.enter(bob, "look") + alert
}

test "a shift resets the speed and moves no piece, and its bells leave the speed alone" {
  var game =
    game_with("white mint star, milk nut star, milk nut star, milk nut star, dark nut star")
  _ = game.enter(ann, "pack 5")
  expect game.enter(ann, "ship").contains("17 steps a minute")
  before = game.line
  _ = game.enter(bob, "shift 2")
  expect game.line.speed == 15
  expect game.line.belt == before.belt and game.line.stations == before.stations

  game.advance()
  for input in ["pack 1", "ship"] { _ = game.enter(bob, input) }
  for _ in 0..3 { game.advance() }
  expect game.shift is none and game.line.speed == 17
}

test "everyone works each taken station for the same number of steps" {
  taken: List<Size> = each([3], [0, 1], [1, 4, 18], List.filled_by(19, at => at))
  steps = each(1, 2, 3, 200)
  var game = Game(Line(List.filled(19, wanting([:coat(:dark)]))), Kitchen(0))
  for at in taken { _ = game.enter(game.guests.add(), "join p{at} {at + 1}") }
  _ = game.enter(0, "shift {steps}")
  var worked = Map<(GuestId, Size), Int>()
  while game.shift is not none {
    for guest in 0..taken.size { worked.increment((guest, game.station_of(guest))) }
    game.advance()
  }

  expect worked.size == taken.size * taken.size
  expect worked.all((turn, count) => taken.has(turn.1) and count == steps)
}

test "a latecomer moves at the bell, and coming and going don't change the number of rounds" {
  var game = game_with("dark nut star")
  _ = game.enter(ann, "shift 1")
  _ = game.enter(bob, "leave")
  latecomer = game.guests.add()
  _ = game.enter(latecomer, "join cy")
  game.advance()
  expect game.hear(latecomer).contains("* The bell rings: round 2 of 2.\nSTATION 1: cy\n")
  game.advance()
  expect game.enter(latecomer, "leave").contains("SHIFT OVER\n")

  expect game.enter(ann, "shift 1").ends_with("* ann starts a shift: 1 round of 1 step.\n")
  _ = game.enter(bob, "join bob")
  game.advance()
  expect game.hear(bob).contains("SHIFT OVER\n")
}

test "a shift ends when its last packer leaves or hangs up, and not before" {
  var game = game_with("dark nut star"), tx = Tx.for_test()
  _ = game.enter(ann, "shift")
  expect game.enter(ann, "leave") == "* ann leaves station 1.\n"
  if each(false, true) { _ = game.enter(bob, "leave") } else { game.disconnect(edit tx, bob) }
  expect game.hear(ann).starts_with("* bob leaves station 2.\nSHIFT OVER\n")
}
