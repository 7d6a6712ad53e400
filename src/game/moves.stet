// What a packer does with their hands, and shipping the box that comes of it.
part of game

fn Game.move(edit self, edit tx: Tx, guest: GuestId, move: Move) {
  claim honors_kept_stations(old @line, self)
  claim every anyone: GuestId { keeps_guest_bound(old self, self, anyone) }
  claim keeps_to_own(old @line, @line, guest)

  at = @station_of(guest)
  @make_move(edit tx, guest, at, move)
  @guests.tell(edit tx, guest, station_view.bench(@line, @board, at))
  @send_new_alerts(edit tx)
}

// A move can be refused partway, so it's made on a copy of the line. Until that replaces the
// game's, `@line` and `@board` are both as they were before the move.
fn Game.make_move(edit self, edit tx: Tx, guest: GuestId, at: Size, move: Move) {
  proved require at < @line.stations.size
  claim keeps_to_station(old @line, @line, at) and keeps_staff(old self, self)
  claim if fails { identical(self, old self) }
  claim if succeeds and move is :pack(_, none) {
    @line.stations[at].hand is none and keeps_boxed_pieces(old @line, @line)
  }

  claim if succeeds and move is :pick_up(tray) | :pack(tray, _) {
    scores_a_take(old self, self, at, tray)
  }

  var line = @line
  match move {
    :pick_up(tray) => @note_take(edit tx, at, line.pick_up(at, tray))
    :put(slot) => line.put(at, slot)
    :pack(tray, slot) => {
      position = line.pick_up(at, tray)
      line.put(at, slot)
      @note_take(edit tx, at, position)
    }
    :lift(slot) => line.lift(at, slot)
    :swap_slots(one, other) => line.swap_slots(at, one, other)
    :put_back => {
      is_advised = @board.advises_giving_up_hand(@line, at)
      position = if is_advised { line.give_up(at) } else { line.put_back(at) }
      @guests.tell(edit tx, guest, "It rides on as {view.tray(line, position)}.")
    }
    :eat(from) => {
      if from is some(slot) { line.lift(at, slot) }
      @guests.tell(edit tx, guest, "You eat the {line.eat(at).name()}. Nobody saw.")
    }
    :drop => @guests.tell(edit tx, guest, "The {line.drop(at).name()} rolls under the belt.")
  }

  @line = line
  @board = Board(@line)
}

fn Game.ship(edit self, edit tx: Tx, guest: GuestId) {
  claim honors_kept_stations(old @line, self)
  claim every anyone: GuestId { keeps_guest_bound(old self, self, anyone) }
  claim every player: Player {
    if @shift is not none and (old @line).station_of(guest) is some(at) {
      gain(old self, self, player)
        == if has_player_at(old @line, at, player) {
          @line.shipped.count - old @line.shipped.count
        } else {
          0
        }
    }
  }

  at = @station_of(guest)
  pieces = @line.stations[at].carton.filled_slots()
  @line.ship(at, @kitchen.make_order())
  @board = Board(@line)
  if edit @shift is some(shift) { shift.scores.ship(@line.name_at(at), pieces) }
  news = "* {@line.name_at(at)} ships box {@line.boxes_shipped}!"
  @guests.announce(edit tx, "{news} The belt is up to {view.speed(@line)}.")
  @look(edit tx, guest)
  @send_new_alerts(edit tx)
}
