part of game

pub proof fn a_packer_plays_as_their_name(game: Game, at: Size, packer: Packer) {
  require game.shift is not none, game.line.stations.get(at)?.packer == some(packer)
  claim plays_as(game, packer.guest, key_of(packer.name))
}

proof fn a_suggestion_is_no_snatch(game: Game, at: Size, position: Size) {
  require position < game.line.belt.size, game.board.suggestions(at).has(position)
  claim not is_snatch(game.line, game.board, at, game.line.tray_number(position))
}
