test "two names are the same player's exactly when they differ only by case" {
  names = ["ann", "Ann", "ANN", "anna", "an", "ann1", "ann2", "bob"]
  (one, other) = (each(names), each(names))
  expect (player_named(one) == player_named(other)) == one.equals_no_case_ascii(other)
}
