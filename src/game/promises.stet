// The terms in which the game's claims are written. Nothing here runs, and none of it may be merged
// with the code that it checks.
part of game

spec fn has_guest(station: Station, guest: GuestId) -> Bool {
  station.packer is some(packer) and packer.guest == guest
}

spec fn has_player(station: Station, player: Player) -> Bool {
  station.packer is some(packer) and packer.player() == player
}

spec fn has_player_at(line: Line, at: Size, player: Player) -> Bool {
  line.stations.get(at) is some(station) and has_player(station, player)
}

// Whether a guest left alone all but their own hand, box and stretch, put nobody else out, and
// neither made a piece nor unmade one.
spec fn keeps_to_own(before: Line, after: Line, guest: GuestId) -> Bool {
  identical(after.made, before.made)
    and after.stations.size == before.stations.size
    and after.belt.size == before.belt.size
    and (every at, station in before.stations {
      has_guest(station, guest)
        or (after.stations[at].hand == station.hand
          and after.stations[at].carton == station.carton
          and (station.packer is none or after.stations[at].packer == station.packer))
    })
    and every position, tray in before.belt {
      after.belt[position] == tray
        or (before.stations.get(position / reach - 1) is some(station)
          and has_guest(station, guest))
    }
}

// Whether nobody has come, gone or moved, and no shift has begun or ended.
spec fn keeps_staff(before: Game, after: Game) -> Bool {
  identical(after.shift?.absentees, before.shift?.absentees)
    and every at, station in before.line.stations {
      after.line.stations.get(at) is some(later)
        and later.packer == station.packer
        and later.kept_for == station.kept_for
    }
}

// Whether every piece that was in a box is still in the same slot.
spec fn keeps_boxed_pieces(before: Line, after: Line) -> Bool {
  every at, station in before.stations {
    every slot, piece in station.carton.slots {
      piece is none
        or (after.stations.get(at) is some(later) and later.carton.slots.get(slot) == some(piece))
    }
  }
}

// Whether each kept station has the same box and order as before, and is still kept with nobody at
// it, unless the shift is over or the player that it was kept for is back on the line.
spec fn honors_kept_stations(before: Line, after: Game) -> Bool {
  every at, station in before.stations {
    if station.kept_for is some(name) {
      after.line.stations.get(at) is some(later)
        and later.carton == station.carton
        and (later.packer is none or has_player(later, player_named(name)))
        and (later.kept_for == station.kept_for
          or after.shift is none
          or any other in after.line.stations { has_player(other, player_named(name)) })
    }
  }
}

// Whether a guest has a station in this shift, or has left one, as this player and no other.
spec fn binds_guest_to_player(game: Game, guest: GuestId, player: Player) -> Bool {
  shift = game.shift else return false
  (every station in game.line.stations {
    if has_guest(station, guest) { has_player(station, player) }
  })
    and ((any station in game.line.stations { has_guest(station, guest) })
      or (shift.absentees.get(guest) is some(name) and player_named(name) == player))
}

// Whether a guest is still the player that they were, unless the shift is over.
spec fn keeps_guest_bound(before: Game, after: Game, guest: GuestId) -> Bool {
  every player: Player {
    if binds_guest_to_player(before, guest, player) {
      after.shift is none or binds_guest_to_player(after, guest, player)
    }
  }
}

// Whether a round is on its last step, with more rounds to follow.
spec fn Game.is_about_to_rotate(self) -> Bool {
  @shift is some(shift) and shift.bell_in == 1 and shift.round < shift.rounds
}

spec fn rotates_on_time(before: Game, after: Line) -> Bool {
  if before.is_about_to_rotate() {
    has_rotated(before.line.stations, after.stations, before.line.taken_stations())
  } else {
    after.stations == before.line.stations or has_freed(before.line.stations, after.stations)
  }
}

// What a player gained from a change, if it was made in a shift and didn't end it.
spec fn gain(before: Game, after: Game, player: Player) -> Int {
  earlier = before.shift else return 0
  later = after.shift else return 0
  later.scores.points(player) - earlier.scores.points(player)
}

// Whether a tray in a packer's reach holds another packer's only hope, and not theirs too.
spec fn is_snatch(line: Line, board: Board, at: Size, tray: Int) -> Bool {
  any position, _ in line.belt {
    line.tray_number(position) == tray
      and board.hoping_for(position).any(other => other != at)
      and not board.hoping_for(position).has(at)
  }
}

// Whether a take cost the taker 2 exactly if it was a snatch, and paid 1 to each player who had let
// that piece by for them.
spec fn scores_a_take(before: Game, after: Game, at: Size, tray: Int) -> Bool {
  every player: Player {
    if before.shift is some(shift) and before.line.stations.get(at)?.packer is some(taker) {
      gain(before, after, player)
        == Int(shift.scores.is_owed(player, tray, taker.name))
          - 2 * Int(taker.player() == player and is_snatch(before.line, before.board, at, tray))
    }
  }
}
