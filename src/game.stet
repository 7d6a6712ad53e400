// The state that all connections share. It runs each command on the line, and tells those whom it
// concerns. A change runs on a draft, so a command that's refused partway changes nothing.
import shared_state { SharedState, Tx, Visitor }
import tasks
import ./board { Board }
import ./board_view
import ./command { Command, Move }
import ./guests { Guests }
import ./kitchen { Kitchen }
import ./line { GuestId, Line, Packer, Refusal, StationCount }
import ./view
import ./wording

pub shared port Shared = SharedState<Game>

pub type Game { line: Line, kitchen: Kitchen, pub guests: Guests }

fn Game.visit_tables(edit self, edit visitor: Visitor) { @guests.visit_tables(edit visitor) }

pub fn share(station_count: StationCount, seed: Int) -> SharedState<Game> {
  var kitchen = Kitchen(seed)
  var line = Line(List.filled_by(station_count, _ => kitchen.make_order()))

  // The belt starts full, so that the last station doesn't wait minutes for its first piece.
  tray_count = line.belt.size
  for _ in 0..tray_count { line.step(kitchen.make_chocolate()) }

  shared_state.new(Game { line, kitchen, guests: Guests() }, Game.visit_tables)
}

// Keeps the belt moving until the server shuts down.
pub fn drive_belt() {
  while tasks.sleep(shared_state.read(Shared, state => state.line.step_time())) is :woke {
    tasks.isolated(
      () => shared_state.change(Shared, (state, tx) => state.step(edit tx))
    ) catch why {
      Log.line("the belt missed a step: {why}")
    }
  }
}

fn Game.step(edit self, edit tx: Tx) {
  if not @line.is_staffed() { return }
  speed = @line.speed
  @line.step(@kitchen.make_chocolate())
  if @line.speed < speed {
    @guests.announce(edit tx, "* Nothing is shipping. The belt eases to {view.speed(@line)}.")
  }

  for at, station in @line.stations {
    packer = station.packer else continue
    @guests.tell(edit tx, packer.guest, view.arrival(@line, at))
  }
}

pub fn Game.connect(edit self, edit tx: Tx) -> GuestId {
  guest = @guests.add()
  @guests.tell(edit tx, guest, wording.welcome)
  guest
}

pub fn Game.disconnect(edit self, edit tx: Tx, guest: GuestId) {
  if @line.station_of(guest) is some(at) { @leave(edit tx, at) }
  @guests.remove(guest)
}

pub fn Game.run(edit self, edit tx: Tx, guest: GuestId, request: Command) {
  match request {
    :join(name, wanted) => @join(edit tx, Packer { guest, name }, wanted)
    :leave => @leave(edit tx, @station_of(guest))
    :look => @guests.tell(edit tx, guest, view.station(@line, @station_of(guest)))
    :board => @guests.tell(edit tx, guest, board_view.whole(@line, Board(@line)))
    :move(move) => @move(edit tx, guest, move)
    :ship => @ship(edit tx, guest)
    :help => @guests.tell(edit tx, guest, wording.help)
    :quit => @guests.show_out(edit tx, guest)
  }
}

fn Game.station_of(self, guest: GuestId) -> Size {
  @line.station_of(guest) else fail Refusal.not_joined
}

fn Game.join(edit self, edit tx: Tx, packer: Packer, wanted: Size?) {
  at = @line.join(packer, wanted)
  @guests.announce(edit tx, "* {packer.name} steps up to station {at + 1}.")
  @guests.tell(edit tx, packer.guest, view.station(@line, at))
}

fn Game.leave(edit self, edit tx: Tx, at: Size) {
  @guests.announce(edit tx, "* {@line.name_at(at)} leaves station {at + 1}.")
  @line.leave(at)
}

fn Game.move(edit self, edit tx: Tx, guest: GuestId, move: Move) {
  at = @station_of(guest)
  reply: Text = match move {
    :pick_up(tray) => {
      _ = @line.pick_up(at, tray)
      view.hand(@line, at)
    }
    :put_back => {
      position = @line.put_back(at)
      "It rides on as {view.tray(@line, position)}."
    }
    :put(slot) => {
      @line.put(at, slot)
      view.bench(@line, at)
    }
    :pack(tray, slot) => {
      _ = @line.pick_up(at, tray)
      @line.put(at, slot)
      view.bench(@line, at)
    }
    :lift(slot) => {
      @line.lift(at, slot)
      view.bench(@line, at)
    }
    :swap_slots(one, other) => {
      @line.swap_slots(at, one, other)
      view.bench(@line, at)
    }
    :eat(from) => {
      if from is some(slot) { @line.lift(at, slot) }
      "You eat the {@line.eat(at).name()}. Nobody saw."
    }
    :drop => "The {@line.drop(at).name()} rolls under the belt."
  }

  @guests.tell(edit tx, guest, reply)
}

fn Game.ship(edit self, edit tx: Tx, guest: GuestId) {
  at = @station_of(guest)
  @line.ship(at, @kitchen.make_order())
  news = "* {@line.name_at(at)} ships box {@line.boxes_shipped}!"
  @guests.announce(edit tx, "{news} The belt is up to {view.speed(@line)}.")
  @guests.tell(edit tx, guest, view.station(@line, at))
}
