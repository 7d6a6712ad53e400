// `fill`, which follows the board's suggestions for a packer.
part of game

// Each piece that's packed can change what the board suggests next.
fn Game.fill(edit self, edit tx: Tx, guest: GuestId) {
  claim honors_kept_stations(old @line, self)
  claim every anyone: GuestId { keeps_guest_bound(old self, self, anyone) }
  claim keeps_to_own(old @line, @line, guest)
  claim keeps_boxed_pieces(old @line, @line)
  claim every player: Player { gain(old self, self, player) >= 0 }

  // Each piece is suggested to this packer at the moment that it's taken.
  claim before Line.pick_up(line, at, tray) {
    line.station_of(guest) == some(at)
      and any position in Board(line).suggestions(at) { line.tray_number(position) == tray }
  }

  // It leaves nothing in the hand, and doesn't stop early.
  claim if succeeds and (old @line).station_of(guest) is some(at) {
    @line.stations[at].hand is none
      and (@line.stations[at].carton.empty_slots() == 0
        or every position in @board.suggestions(at) { position / reach != at + 1 })
  }

  at = @station_of(guest)
  if @line.stations[at].hand is not none { fail Refusal.hand_full }

  var labels = List<Text>()
  while @next_to_pack(at) is some(position) {
    invariant @line.stations[at].hand is none
    invariant keeps_to_station(old @line, @line, at) and keeps_staff(old self, self)
    invariant keeps_boxed_pieces(old @line, @line)

    // Only a snatch lowers a score, and following a fresh suggestion is never one.
    invariant every player: Player { gain(old self, self, player) >= 0 }

    proof a_suggestion_is_no_snatch(self, at, position)
    @make_move(edit tx, guest, at, :pack(@line.tray_number(position), none))
    labels.push(view.tray_label(@line, position))
  }

  if labels.is_empty() { fail Refusal.nothing_to_pack }
  @guests.tell(edit tx, guest, "Packed {labels.join(" ")}.")
  @guests.tell(edit tx, guest, station_view.bench(@line, @board, at))
  @send_new_alerts(edit tx)
}

// The position of the first suggested piece that a packer can reach, if their box has room for it.
fn Game.next_to_pack(self, at: Size) -> Size? {
  if @line.stations[at].carton.empty_slots() == 0 { return none }
  @board.suggestions(at).first_where(position => station_reaching(position) == at)
}
