// Starting a shift, ringing its bells and ending it.
part of game

fn Game.start_shift(edit self, edit tx: Tx, at: Size, round_length: RoundLength) {
  if @shift is not none { fail Refusal.shift_under_way }
  shift = Shift(@line.taken_stations().map(taken => @line.name_at(taken)), round_length)
  @guests.announce(edit tx, "* {@line.name_at(at)} starts a shift: {shift_view.length(shift)}.")
  @shift = shift
  @line.reset_speed()
  @board = Board(@line)
}

fn Game.ring_bell_if_due(edit self, edit tx: Tx) {
  claim honors_kept_stations(old @line, self)
  claim every anyone: GuestId { keeps_guest_bound(old self, self, anyone) }
  claim rotates_on_time(old self, @line)
  claim every player: Player { gain(old self, self, player) == 0 }

  edit shift = @shift else return
  bell = shift.step() else return
  if bell is :last { return @end_shift(edit tx) }

  @guests.announce(edit tx, "* The bell rings: {shift_view.round(shift)}.")
  @line.rotate()
  @board = Board(@line)
  for at, station in @line.stations {
    packer = station.packer else continue
    @guests.tell_news(edit tx, packer.guest, station_view.whole(@line, @board, at))
  }

  @send_new_alerts(edit tx)
}

fn Game.end_shift(edit self, edit tx: Tx) {
  claim @shift is none

  shift = @shift.take() else return
  @line.free_kept_stations()
  @board = Board(@line)
  standings = Frozen.of(shift_view.final_standings(shift.scores))
  @guests.announce_at_length(edit tx, standings)
  @last_standings = standings
}

fn Game.standings(self) -> Text {
  if @shift is some(shift) { return shift_view.standings(shift) }
  if @last_standings is some(standings) { standings.value } else { "No shift yet." }
}
