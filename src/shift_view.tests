test "ties share a place, and are in order of name, ignoring case" {
  var scores = Scores(["dee", "Bob", "ann", "Cy", "eve"])
  for name in ["Bob", "ann"] { scores.ship(name, 4) }
  scores.ship("eve", 6)
  for name in ["eve", "eve", "eve", "Cy"] { scores.snatch(name) }
  expect final_standings(scores) == """
    SHIFT OVER
    1. ann: score 4 (shipped 1, spared 0, snatched 0)
    1. Bob: score 4 (shipped 1, spared 0, snatched 0)
    3. dee: score 0 (shipped 0, spared 0, snatched 0)
    3. eve: score 0 (shipped 1, spared 0, snatched 3)
    5. Cy: score -2 (shipped 0, spared 0, snatched 1)
    """
}

test "everyone is listed but a latecomer who has left with nothing counted" {
  var scores = Scores(["ann"])
  scores.leave("ann")
  for name in ["Ann", "idle", "even", "stays"] { scores.join(name) }
  scores.ship("even", 4)
  for _ in 0..2 { scores.snatch("even") }
  for name in ["Ann", "idle", "even"] { scores.leave(name) }
  expect final_standings(scores) == """
    SHIFT OVER
    1. Ann: score 0 (shipped 0, spared 0, snatched 0)
    1. even: score 0 (shipped 1, spared 0, snatched 2)
    1. stays: score 0 (shipped 0, spared 0, snatched 0)
    """
}
