// Spares and snatches: what comes of letting an only hope by, and of taking one.
part of game

// Notes each only hope that the coming step will carry out of someone else's reach.
fn Game.note_spares(edit self) {
  claim every anyone: GuestId { keeps_guest_bound(old self, self, anyone) }
  claim @is_about_to_rotate() == (old self).is_about_to_rotate()
  claim every player: Player { gain(old self, self, player) == 0 }

  edit shift = @shift else return
  for at in @line.taken_stations() {
    position = reach_end(at) - 1
    for hopeful in @board.hoping_for(position) {
      if hopeful > at {
        shift.scores.let_by(@line.tray_number(position), @line.name_at(at), @line.name_at(hopeful))
      }
    }
  }
}

// Announces and scores a take. Taking someone else's only hope is allowed, but everyone hears.
fn Game.note_take(edit self, edit tx: Tx, at: Size, position: Size) {
  // The game's belt still has the piece, so its board still shows whose only hope that is.
  proved require @line.belt.get(position) is some(some(_))
  claim scores_a_take(old self, self, at, (old @line).tray_number(position))

  name = @line.name_at(at)
  news = "* {name} takes {view.tray_label(@line, position)}"
  hopefuls = @board.hoping_for(position)
  victims = hopefuls.filter(other => other != at)
  if not victims.is_empty() {
    owners = victims.map(victim => "{@line.name_at(victim)}'s").join(" and ")
    @guests.announce(edit tx, "{news}, which was {owners} only hope!")
  }

  edit shift = @shift else return
  if not hopefuls.is_empty() and not hopefuls.has(at) { shift.scores.snatch(name) }
  sparers = shift.scores.settle(@line.tray_number(position), name)
  if not sparers.is_empty() {
    @guests.announce(edit tx, "{news}, with thanks to {sparers.join(" and ")}.")
  }
}
