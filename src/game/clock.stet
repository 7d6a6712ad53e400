// The belt's clock, and what happens at each step.
part of game

// Keeps the belt moving until the server shuts down.
pub fn drive_belt() {
  while tasks.sleep(shared_state.read(Shared, state => state.line.step_time())) is :woke {
    tasks.isolated(
      () => shared_state.change(Shared, (state, tx) => state.step(edit tx))
    ) catch why {
      Log.line("the belt missed a step: {why}")
    }
  }
}

fn Game.step(edit self, edit tx: Tx) {
  claim honors_kept_stations(old @line, self)
  claim every anyone: GuestId { keeps_guest_bound(old self, self, anyone) }
  claim if (old @line).is_staffed() { rotates_on_time(old self, @line) }
  claim every player: Player { gain(old self, self, player) == 0 }

  if not @line.is_staffed() { return }
  @move_belt(edit tx)
  @ring_bell_if_due(edit tx)
}

fn Game.move_belt(edit self, edit tx: Tx) {
  claim every anyone: GuestId { keeps_guest_bound(old self, self, anyone) }
  claim @line.stations == old @line.stations
  claim @is_about_to_rotate() == (old self).is_about_to_rotate()
  claim every player: Player { gain(old self, self, player) == 0 }

  speed = @line.speed
  @note_spares()
  @line.step(@kitchen.make_chocolate())
  @board = Board(@line)
  if edit @shift is some(shift) { shift.scores.forget_tray(@line.tray_number(0)) }
  if @line.speed < speed {
    @guests.announce(edit tx, "* Nothing is shipping. The belt eases to {view.speed(@line)}.")
  }

  for at, station in @line.stations {
    packer = station.packer else continue
    if @guests.is_quiet(packer.guest) { continue }
    @guests.tell_news(edit tx, packer.guest, station_view.arrival(@line, @board, at))
  }

  @send_new_alerts(edit tx)
}
