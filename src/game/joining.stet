// Taking a station and leaving it. A shift holds a guest to one name, and may keep their station.
part of game

fn Game.join(edit self, edit tx: Tx, packer: Packer, wanted: Size?) {
  claim honors_kept_stations(old @line, self)
  claim every anyone: GuestId { keeps_guest_bound(old self, self, anyone) }

  if @shift is some(shift) and shift.absentees.get(packer.guest) is some(name) {
    if player_named(name) != packer.player() { fail Refusal.name_fixed(name) }
  }

  at = @line.join(packer, wanted)
  @board = Board(@line)
  if edit @shift is some(shift) {
    shift.scores.join(packer.name)
    shift.absentees.remove(packer.guest)
  }

  @guests.announce(edit tx, "* {packer.name} steps up to station {at + 1}.")
  @look(edit tx, packer.guest)
  @send_new_alerts(edit tx)
}

fn Game.leave(edit self, edit tx: Tx, guest: GuestId, at: Size) {
  proved require @line.station_of(guest) == some(at)
  claim honors_kept_stations(old @line, self)
  claim every anyone: GuestId { keeps_guest_bound(old self, self, anyone) }

  name = @line.name_at(at)
  @guests.announce(edit tx, "* {name} leaves station {at + 1}.")
  is_starter = @shift is some(shift) and shift.scores.is_starter(name)
  if edit @shift is some(shift) {
    shift.scores.leave(name)
    shift.absentees.put(guest, name)
  }

  has_begun_a_box = @line.stations[at].carton.filled_slots() > 0
  if is_starter and has_begun_a_box { @line.leave_and_keep(at) } else { @line.leave(at) }
  @board = Board(@line)
  @send_new_alerts(edit tx)
  if not @line.is_staffed() { @end_shift(edit tx) }
}
