// The state that all connections share. It runs each command on the line, and tells those whom it
// concerns. A change runs on a draft, so a command that's refused partway changes nothing.
import shared_state { SharedState, Tx, Visitor }
import tasks
import ./board { Board }
import ./board_view
import ./command { Command, Move }
import ./guests { Guests }
import ./kitchen { Kitchen }
import ./line {
  GuestId, Line, Packer, Station, StationCount, has_freed, has_rotated, keeps_to_station, reach,
  reach_end, station_reaching,
}
import ./players { Player, player_named }
import ./refusals { Refusal }
import ./shift { RoundLength, Shift }
import ./shift_view
import ./station_view { Alert }
import ./view
import ./wording

part game/promises, proofs/game

pub shared port Shared = SharedState<Game>

pub type Game {
  line: Line,
  board: Board,              // worked out again after each change to the line
  alerts: List<Alert> = [],  // those that have been sent and still apply
  kitchen: Kitchen,
  shift: Shift? = none,
  last_standings: Frozen<Text>? = none,
  pub guests: Guests,
}
  claim @board == Board(@line)

fn Game.new(take line: Line, take kitchen: Kitchen) -> Game {
  Game { board: Board(line), line, kitchen, guests: Guests() }
}

fn Game.visit_tables(edit self, edit visitor: Visitor) {
  @guests.visit_tables(edit visitor)
  if edit @shift is some(shift) { shift.visit_tables(edit visitor) }
}

pub fn share(station_count: StationCount, seed: Int) -> SharedState<Game> {
  var kitchen = Kitchen(seed)
  var line = Line(List.filled_by(station_count, _ => kitchen.make_order()))

  // The belt starts full, so that the last station doesn't wait minutes for its first piece.
  tray_count = line.belt.size
  for _ in 0..tray_count { line.step(kitchen.make_chocolate()) }

  shared_state.new(Game(line, kitchen), Game.visit_tables)
}

// Keeps the belt moving until the server shuts down.
pub fn drive_belt() {
  while tasks.sleep(shared_state.read(Shared, state => state.line.step_time())) is :woke {
    tasks.isolated(
      () => shared_state.change(Shared, (state, tx) => state.step(edit tx))
    ) catch why {
      Log.line("the belt missed a step: {why}")
    }
  }
}

fn Game.step(edit self, edit tx: Tx) {
  claim honors_kept_stations(old @line, self)
  claim every anyone: GuestId { keeps_guest_bound(old self, self, anyone) }
  claim if (old @line).is_staffed() { rotates_on_time(old self, @line) }
  claim every player: Player { gain(old self, self, player) == 0 }

  if not @line.is_staffed() { return }
  @move_belt(edit tx)
  @ring_bell_if_due(edit tx)
}

fn Game.move_belt(edit self, edit tx: Tx) {
  claim every anyone: GuestId { keeps_guest_bound(old self, self, anyone) }
  claim @line.stations == old @line.stations
  claim @is_about_to_rotate() == (old self).is_about_to_rotate()
  claim every player: Player { gain(old self, self, player) == 0 }

  speed = @line.speed
  @note_spares()
  @line.step(@kitchen.make_chocolate())
  @board = Board(@line)
  if edit @shift is some(shift) { shift.scores.forget_tray(@line.tray_number(0)) }
  if @line.speed < speed {
    @guests.announce(edit tx, "* Nothing is shipping. The belt eases to {view.speed(@line)}.")
  }

  for at, station in @line.stations {
    packer = station.packer else continue
    if @guests.is_quiet(packer.guest) { continue }
    @guests.tell_news(edit tx, packer.guest, station_view.arrival(@line, @board, at))
  }

  @send_new_alerts(edit tx)
}

// Notes each only hope that the coming step will carry out of someone else's reach.
fn Game.note_spares(edit self) {
  claim every anyone: GuestId { keeps_guest_bound(old self, self, anyone) }
  claim @is_about_to_rotate() == (old self).is_about_to_rotate()
  claim every player: Player { gain(old self, self, player) == 0 }

  edit shift = @shift else return
  for at in @line.taken_stations() {
    position = reach_end(at) - 1
    for hopeful in @board.hoping_for(position) {
      if hopeful > at {
        shift.scores.let_by(@line.tray_number(position), @line.name_at(at), @line.name_at(hopeful))
      }
    }
  }
}

fn Game.ring_bell_if_due(edit self, edit tx: Tx) {
  claim honors_kept_stations(old @line, self)
  claim every anyone: GuestId { keeps_guest_bound(old self, self, anyone) }
  claim rotates_on_time(old self, @line)
  claim every player: Player { gain(old self, self, player) == 0 }

  edit shift = @shift else return
  bell = shift.step() else return
  if bell is :last { return @end_shift(edit tx) }

  @guests.announce(edit tx, "* The bell rings: {shift_view.round(shift)}.")
  @line.rotate()
  @board = Board(@line)
  for at, station in @line.stations {
    packer = station.packer else continue
    @guests.tell_news(edit tx, packer.guest, station_view.whole(@line, @board, at))
  }

  @send_new_alerts(edit tx)
}

fn Game.start_shift(edit self, edit tx: Tx, at: Size, round_length: RoundLength) {
  if @shift is not none { fail Refusal.shift_under_way }
  shift = Shift(@line.taken_stations().map(taken => @line.name_at(taken)), round_length)
  @guests.announce(edit tx, "* {@line.name_at(at)} starts a shift: {shift_view.length(shift)}.")
  @shift = shift
  @line.reset_speed()
  @board = Board(@line)
}

fn Game.end_shift(edit self, edit tx: Tx) {
  claim @shift is none

  shift = @shift.take() else return
  @line.free_kept_stations()
  @board = Board(@line)
  standings = Frozen.of(shift_view.final_standings(shift.scores))
  @guests.announce_at_length(edit tx, standings)
  @last_standings = standings
}

fn Game.standings(self) -> Text {
  if @shift is some(shift) { return shift_view.standings(shift) }
  if @last_standings is some(standings) { standings.value } else { "No shift yet." }
}

pub fn Game.connect(edit self, edit tx: Tx) -> GuestId {
  guest = @guests.add()
  @guests.tell(edit tx, guest, wording.welcome)
  guest
}

pub fn Game.disconnect(edit self, edit tx: Tx, guest: GuestId) {
  claim keeps_to_own(old @line, @line, guest)
  claim honors_kept_stations(old @line, self)
  claim every other: GuestId { other == guest or keeps_guest_bound(old self, self, other) }
  claim every player: Player { gain(old self, self, player) == 0 }

  if @line.station_of(guest) is some(at) { @leave(edit tx, guest, at) }
  if edit @shift is some(shift) { shift.absentees.remove(guest) }
  @guests.remove(guest)
}

pub fn Game.run(edit self, edit tx: Tx, guest: GuestId, request: Command) {
  claim keeps_to_own(old @line, @line, guest)
  claim honors_kept_stations(old @line, self)
  claim every anyone: GuestId { keeps_guest_bound(old self, self, anyone) }
  claim if request is not (:ship | :fill | :move(:pick_up(_) | :pack(_, _))) {
    every player: Player { gain(old self, self, player) == 0 }
  }

  claim if request is :fill {
    every player: Player { gain(old self, self, player) >= 0 }
  }

  // Nothing that someone else does can lower a player's score.
  claim every player: Player {
    gain(old self, self, player) >= 0
      or ((old @line).station_of(guest) is some(at) and has_player_at(old @line, at, player))
  }

  match request {
    :join(name, wanted) => @join(edit tx, Packer { guest, name }, wanted)
    :leave => @leave(edit tx, guest, @station_of(guest))
    :look => @look(edit tx, guest)
    :board => @guests.tell(edit tx, guest, board_view.whole(@line, @board))
    :move(move) => @move(edit tx, guest, move)
    :fill => @fill(edit tx, guest)
    :ship => @ship(edit tx, guest)
    :shift(round_length) => @start_shift(edit tx, @station_of(guest), round_length)
    :score => @guests.tell(edit tx, guest, @standings())
    :say(speech) => @guests.announce(edit tx, "<{@line.name_at(@station_of(guest))}> {speech}")
    :quiet => @guests.toggle_quiet(edit tx, guest)
    :help => @guests.tell(edit tx, guest, wording.help)
    :quit => @guests.show_out(edit tx, guest)
  }
}

fn Game.station_of(self, guest: GuestId) -> Size {
  @line.station_of(guest) else fail Refusal.not_joined
}

fn Game.look(edit self, edit tx: Tx, guest: GuestId) {
  @guests.tell(edit tx, guest, station_view.whole(@line, @board, @station_of(guest)))
}

fn Game.join(edit self, edit tx: Tx, packer: Packer, wanted: Size?) {
  claim honors_kept_stations(old @line, self)
  claim every anyone: GuestId { keeps_guest_bound(old self, self, anyone) }

  if @shift is some(shift) and shift.absentees.get(packer.guest) is some(name) {
    if player_named(name) != packer.player() { fail Refusal.name_fixed(name) }
  }

  at = @line.join(packer, wanted)
  @board = Board(@line)
  if edit @shift is some(shift) {
    shift.scores.join(packer.name)
    shift.absentees.remove(packer.guest)
  }

  @guests.announce(edit tx, "* {packer.name} steps up to station {at + 1}.")
  @look(edit tx, packer.guest)
  @send_new_alerts(edit tx)
}

fn Game.leave(edit self, edit tx: Tx, guest: GuestId, at: Size) {
  proved require @line.station_of(guest) == some(at)
  claim honors_kept_stations(old @line, self)
  claim every anyone: GuestId { keeps_guest_bound(old self, self, anyone) }

  name = @line.name_at(at)
  @guests.announce(edit tx, "* {name} leaves station {at + 1}.")
  is_starter = @shift is some(shift) and shift.scores.is_starter(name)
  if edit @shift is some(shift) {
    shift.scores.leave(name)
    shift.absentees.put(guest, name)
  }

  has_begun_a_box = @line.stations[at].carton.filled_slots() > 0
  if is_starter and has_begun_a_box { @line.leave_and_keep(at) } else { @line.leave(at) }
  @board = Board(@line)
  @send_new_alerts(edit tx)
  if not @line.is_staffed() { @end_shift(edit tx) }
}

fn Game.move(edit self, edit tx: Tx, guest: GuestId, move: Move) {
  claim honors_kept_stations(old @line, self)
  claim every anyone: GuestId { keeps_guest_bound(old self, self, anyone) }
  claim keeps_to_own(old @line, @line, guest)

  at = @station_of(guest)
  @make_move(edit tx, guest, at, move)
  @guests.tell(edit tx, guest, station_view.bench(@line, @board, at))
  @send_new_alerts(edit tx)
}

// A move can be refused partway, so it's made on a copy of the line. Until that replaces the
// game's, `@line` and `@board` are both as they were before the move.
fn Game.make_move(edit self, edit tx: Tx, guest: GuestId, at: Size, move: Move) {
  proved require at < @line.stations.size
  claim keeps_to_station(old @line, @line, at) and keeps_staff(old self, self)
  claim if fails { identical(self, old self) }
  claim if succeeds and move is :pack(_, none) {
    @line.stations[at].hand is none and keeps_boxed_pieces(old @line, @line)
  }

  claim if succeeds and move is :pick_up(tray) | :pack(tray, _) {
    scores_a_take(old self, self, at, tray)
  }

  var line = @line
  match move {
    :pick_up(tray) => @note_take(edit tx, at, line.pick_up(at, tray))
    :put(slot) => line.put(at, slot)
    :pack(tray, slot) => {
      position = line.pick_up(at, tray)
      line.put(at, slot)
      @note_take(edit tx, at, position)
    }
    :lift(slot) => line.lift(at, slot)
    :swap_slots(one, other) => line.swap_slots(at, one, other)
    :put_back => {
      is_advised = @board.advises_giving_up_hand(@line, at)
      position = if is_advised { line.give_up(at) } else { line.put_back(at) }
      @guests.tell(edit tx, guest, "It rides on as {view.tray(line, position)}.")
    }
    :eat(from) => {
      if from is some(slot) { line.lift(at, slot) }
      @guests.tell(edit tx, guest, "You eat the {line.eat(at).name()}. Nobody saw.")
    }
    :drop => @guests.tell(edit tx, guest, "The {line.drop(at).name()} rolls under the belt.")
  }

  @line = line
  @board = Board(@line)
}

// Each piece that's packed can change what the board suggests next.
fn Game.fill(edit self, edit tx: Tx, guest: GuestId) {
  claim honors_kept_stations(old @line, self)
  claim every anyone: GuestId { keeps_guest_bound(old self, self, anyone) }
  claim keeps_to_own(old @line, @line, guest)
  claim keeps_boxed_pieces(old @line, @line)
  claim every player: Player { gain(old self, self, player) >= 0 }

  // Each piece is suggested to this packer at the moment that it's taken.
  claim before Line.pick_up(line, at, tray) {
    line.station_of(guest) == some(at)
      and any position in Board(line).suggestions(at) { line.tray_number(position) == tray }
  }

  // It leaves nothing in the hand, and doesn't stop early.
  claim if succeeds and (old @line).station_of(guest) is some(at) {
    @line.stations[at].hand is none
      and (@line.stations[at].carton.empty_slots() == 0
        or every position in @board.suggestions(at) { position / reach != at + 1 })
  }

  at = @station_of(guest)
  if @line.stations[at].hand is not none { fail Refusal.hand_full }

  var labels = List<Text>()
  while @next_to_pack(at) is some(position) {
    invariant @line.stations[at].hand is none
    invariant keeps_to_station(old @line, @line, at) and keeps_staff(old self, self)
    invariant keeps_boxed_pieces(old @line, @line)

    // Only a snatch lowers a score, and following a fresh suggestion is never one.
    invariant every player: Player { gain(old self, self, player) >= 0 }

    proof a_suggestion_is_no_snatch(self, at, position)
    @make_move(edit tx, guest, at, :pack(@line.tray_number(position), none))
    labels.push(view.tray_label(@line, position))
  }

  if labels.is_empty() { fail Refusal.nothing_to_pack }
  @guests.tell(edit tx, guest, "Packed {labels.join(" ")}.")
  @guests.tell(edit tx, guest, station_view.bench(@line, @board, at))
  @send_new_alerts(edit tx)
}

// The position of the first suggested piece that a packer can reach, if their box has room for it.
fn Game.next_to_pack(self, at: Size) -> Size? {
  if @line.stations[at].carton.empty_slots() == 0 { return none }
  @board.suggestions(at).first_where(position => station_reaching(position) == at)
}

// Announces and scores a take. Taking someone else's only hope is allowed, but everyone hears.
fn Game.note_take(edit self, edit tx: Tx, at: Size, position: Size) {
  // The game's belt still has the piece, so its board still shows whose only hope that is.
  proved require @line.belt.get(position) is some(some(_))
  claim scores_a_take(old self, self, at, (old @line).tray_number(position))

  name = @line.name_at(at)
  news = "* {name} takes {view.tray_label(@line, position)}"
  hopefuls = @board.hoping_for(position)
  victims = hopefuls.filter(other => other != at)
  if not victims.is_empty() {
    owners = victims.map(victim => "{@line.name_at(victim)}'s").join(" and ")
    @guests.announce(edit tx, "{news}, which was {owners} only hope!")
  }

  edit shift = @shift else return
  if not hopefuls.is_empty() and not hopefuls.has(at) { shift.scores.snatch(name) }
  sparers = shift.scores.settle(@line.tray_number(position), name)
  if not sparers.is_empty() {
    @guests.announce(edit tx, "{news}, with thanks to {sparers.join(" and ")}.")
  }
}

fn Game.ship(edit self, edit tx: Tx, guest: GuestId) {
  claim honors_kept_stations(old @line, self)
  claim every anyone: GuestId { keeps_guest_bound(old self, self, anyone) }
  claim every player: Player {
    if @shift is not none and (old @line).station_of(guest) is some(at) {
      gain(old self, self, player)
        == if has_player_at(old @line, at, player) {
          @line.shipped.count - old @line.shipped.count
        } else {
          0
        }
    }
  }

  at = @station_of(guest)
  pieces = @line.stations[at].carton.filled_slots()
  @line.ship(at, @kitchen.make_order())
  @board = Board(@line)
  if edit @shift is some(shift) { shift.scores.ship(@line.name_at(at), pieces) }
  news = "* {@line.name_at(at)} ships box {@line.boxes_shipped}!"
  @guests.announce(edit tx, "{news} The belt is up to {view.speed(@line)}.")
  @look(edit tx, guest)
  @send_new_alerts(edit tx)
}

fn Game.send_new_alerts(edit self, edit tx: Tx) {
  alerts = station_view.alerts(@line, @board)
  for alert in alerts {
    if not @alerts.has(alert) { @guests.tell_news(edit tx, alert.guest, alert.text) }
  }

  @alerts = alerts
}
