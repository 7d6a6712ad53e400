// The state that all connections share. It runs each command on the line, and tells those whom it
// concerns. A change runs on a draft, so a command that's refused partway changes nothing.
// The work of each command is in a part, in game/.
import shared_state { SharedState, Tx, Visitor }
import tasks
import ./board { Board }
import ./board_view
import ./command { Command, Move }
import ./guests { Guests }
import ./kitchen { Kitchen }
import ./line {
  GuestId, Line, Packer, Station, StationCount, has_freed, has_rotated, keeps_to_station, reach,
  reach_end, station_reaching,
}
import ./players { Player, player_named }
import ./refusals { Refusal }
import ./shift { RoundLength, Shift }
import ./shift_view
import ./station_view { Alert }
import ./view
import ./wording

part game/alerts, game/clock, game/fill, game/joining, game/moves, game/scoring, game/shifts
part game/promises, proofs/game

pub shared port Shared = SharedState<Game>

pub type Game {
  line: Line,
  board: Board,              // worked out again after each change to the line
  alerts: List<Alert> = [],  // those that have been sent and still apply
  kitchen: Kitchen,
  shift: Shift? = none,
  last_standings: Frozen<Text>? = none,
  pub guests: Guests,
}
  claim @board == Board(@line)

fn Game.new(take line: Line, take kitchen: Kitchen) -> Game {
  Game { board: Board(line), line, kitchen, guests: Guests() }
}

fn Game.visit_tables(edit self, edit visitor: Visitor) {
  @guests.visit_tables(edit visitor)
  if edit @shift is some(shift) { shift.visit_tables(edit visitor) }
}

pub fn share(station_count: StationCount, seed: Int) -> SharedState<Game> {
  var kitchen = Kitchen(seed)
  var line = Line(List.filled_by(station_count, _ => kitchen.make_order()))

  // The belt starts full, so that the last station doesn't wait minutes for its first piece.
  tray_count = line.belt.size
  for _ in 0..tray_count { line.step(kitchen.make_chocolate()) }

  shared_state.new(Game(line, kitchen), Game.visit_tables)
}

pub fn Game.connect(edit self, edit tx: Tx) -> GuestId {
  guest = @guests.add()
  @guests.tell(edit tx, guest, wording.welcome)
  guest
}

pub fn Game.disconnect(edit self, edit tx: Tx, guest: GuestId) {
  claim keeps_to_own(old @line, @line, guest)
  claim honors_kept_stations(old @line, self)
  claim every other: GuestId { other == guest or keeps_guest_bound(old self, self, other) }
  claim every player: Player { gain(old self, self, player) == 0 }

  if @line.station_of(guest) is some(at) { @leave(edit tx, guest, at) }
  if edit @shift is some(shift) { shift.absentees.remove(guest) }
  @guests.remove(guest)
}

pub fn Game.run(edit self, edit tx: Tx, guest: GuestId, request: Command) {
  claim keeps_to_own(old @line, @line, guest)
  claim honors_kept_stations(old @line, self)
  claim every anyone: GuestId { keeps_guest_bound(old self, self, anyone) }
  claim if request is not (:ship | :fill | :move(:pick_up(_) | :pack(_, _))) {
    every player: Player { gain(old self, self, player) == 0 }
  }

  claim if request is :fill {
    every player: Player { gain(old self, self, player) >= 0 }
  }

  // Nothing that someone else does can lower a player's score.
  claim every player: Player {
    gain(old self, self, player) >= 0
      or ((old @line).station_of(guest) is some(at) and has_player_at(old @line, at, player))
  }

  match request {
    :join(name, wanted) => @join(edit tx, Packer { guest, name }, wanted)
    :leave => @leave(edit tx, guest, @station_of(guest))
    :look => @look(edit tx, guest)
    :board => @guests.tell(edit tx, guest, board_view.whole(@line, @board))
    :move(move) => @move(edit tx, guest, move)
    :fill => @fill(edit tx, guest)
    :ship => @ship(edit tx, guest)
    :shift(round_length) => @start_shift(edit tx, @station_of(guest), round_length)
    :score => @guests.tell(edit tx, guest, @standings())
    :say(speech) => @guests.announce(edit tx, "<{@line.name_at(@station_of(guest))}> {speech}")
    :quiet => @guests.toggle_quiet(edit tx, guest)
    :help => @guests.tell(edit tx, guest, wording.help)
    :quit => @guests.show_out(edit tx, guest)
  }
}

fn Game.station_of(self, guest: GuestId) -> Size {
  @line.station_of(guest) else fail Refusal.not_joined
}

fn Game.look(edit self, edit tx: Tx, guest: GuestId) {
  @guests.tell(edit tx, guest, station_view.whole(@line, @board, @station_of(guest)))
}
