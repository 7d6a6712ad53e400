test "a step that carries a neighbor's only hope into reach says so once, even in quiet mode" {
  var game = game_on("{"milk nut round, ".repeat(4)} dark nut star")
  is_quiet = each(false, true)
  if is_quiet { _ = game.enter(ann, "quiet") }
  game.advance()
  arrival = if is_quiet { "" } else { "> #01 dark nut star\n" }
  expect game.hear(ann) == "{arrival}! #01 dark nut star, in your reach, is bob's only hope.\n"
  game.advance()
  expect not game.hear(ann).contains("only hope")
}

test "an arriving tray is marked for the packer that it's suggested to, and for no other" {
  var game = game_with("{"milk nut round, ".repeat(4)} dark nut star")
  game.advance()
  expect game.hear(bob).starts_with("> #01 dark nut star  <- for you\n")
  expect game.hear(ann) == "> #06 milk nut round\n"
}
