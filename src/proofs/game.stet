part of game

pub proof fn a_packers_guest_is_bound_to_their_player(game: Game, at: Size, packer: Packer) {
  require game.shift is not none, game.line.stations.get(at)?.packer == some(packer)
  claim binds_guest_to_player(game, packer.guest, packer.player())
}

proof fn a_suggestion_is_no_snatch(game: Game, at: Size, position: Size) {
  require position < game.line.belt.size, game.board.suggestions(at).has(position)
  claim not is_snatch(game.line, game.board, at, game.line.tray_number(position))
}
