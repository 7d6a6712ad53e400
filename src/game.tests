// What the tests in game/ share, and then two tests of the whole game. Each rule's own tests are
// beside the part that has the rule.
import random
import ./carton { Order }
import ./command
import ./samples { line_with, wanting }

const ann = 0
const bob = 1
const cy = 2

fn Game.add_guests(edit self, count: Size) -> List<GuestId> {
  List.filled_by(count, _ => @guests.add())
}

// A game with a packer for each order: Ann, Bob and then Cy. `belt` lists the pieces from the
// kitchen on, and the seed decides those that follow.
fn staffed_game(orders: [Order], belt: Str, seed: Int = 0) -> Game {
  var game = Game(line_with(orders, belt), Kitchen(seed))
  _ = game.add_guests(orders.size)
  game
}

// Ann wants a mint and Bob a dark piece. The kitchen's next two pieces are neither.
fn game_on(belt: Str) -> Game {
  staffed_game([wanting([:filling(:mint)]), wanting([:coat(:dark)])], belt)
}

// `in_reach` is what Ann can reach, and milk nuts follow it.
fn game_with(in_reach: Str) -> Game { game_on("milk nut round, ".repeat(5) + in_reach) }

// The start of a long game. It has the kitchen's own orders, an empty belt and no packers yet.
fn long_game(seed: Int, stations: StationCount, guests: Size) -> (Game, List<GuestId>) {
  var kitchen = Kitchen(seed)
  var game = Game(Line(List.filled_by(stations, _ => kitchen.make_order())), kitchen)
  added = game.add_guests(guests)
  (game, added)
}

fn Game.hear(edit self, guest: GuestId) -> Text { @guests.take_outbox(guest).text }

fn Game.enter(edit self, guest: GuestId, input: Str) -> Text {
  var tx = Tx.for_test()
  @run(edit tx, guest, command.parse(input))
  @hear(guest)
}

// Hangs up, and returns a new connection.
fn Game.redial(edit self, guest: GuestId) -> GuestId {
  var tx = Tx.for_test()
  @disconnect(edit tx, guest)
  @guests.add()
}

fn Game.advance(edit self) {
  var tx = Tx.for_test()
  @step(edit tx)
}

fn Game.advance_by(edit self, steps: Size) {
  for _ in 0..steps { @advance() }
}

type Slot = Int where 0 <= it <= 6

type Action =
  | step
  | join
  | leave
  | fill
  | ship
  | look
  | board
  | shift
  | score
  | pack(offset: Slot)
  | move(Move)

fn Game.act(edit self, guest: GuestId, action: Action) {
  var tx = Tx.for_test()
  request: Command = match action {
    :step => return @step(edit tx)
    :join => :join("p{guest}", none)
    :leave => :leave
    :fill => :fill
    :ship => :ship
    :look => :look
    :board => :board
    :shift => :shift(1 + guest)
    :score => :score
    :pack(offset) => :move(:pack(@line.tray_number(5 * @station_of(guest) + 4 + offset), none))
    :move(move) => :move(move)
  }

  @run(edit tx, guest, request)
}

// Acts on a draft, as the server does, and keeps it unless the action is refused.
fn Game.try_to_act(edit self, guest: GuestId, action: Action) -> Bool {
  var draft = self
  draft.act(guest, action) catch _ { return false }
  self = draft
  true
}

// Packs what's suggested, more or less, so that boxes ship and only hopes come and go.
fn Game.likely_action(self, guest: GuestId, edit rng: random.Rng) -> Action {
  at = @line.station_of(guest) else return :join
  station = @line.stations[at]
  if rng.chance(0.02) { return :leave }
  if rng.chance(0.3) { return :step }
  if station.carton.is_ready() { return :ship }
  if station.hand is not none {
    return :move(if rng.chance(0.5) { :put_back } else { :drop })
  }

  if @board.suggested_to[5 * at + 5..5 * at + 10].find(at) is some(offset) {
    return :pack(1 + offset)
  }

  slot = rng.below(station.carton.order.size)
  match rng.below(20) {
    0 => :move(:eat(slot))
    1..=4 => :move(:pick_up(@line.tray_number(5 * at + 5 + rng.below(5))))
    else => :move(:swap_slots(slot, rng.below(3)))
  }
}

// Now and then, takes any only hope that's in reach.
fn Game.greedy_action(self, guest: GuestId, edit rng: random.Rng) -> Action {
  if @line.station_of(guest) is some(at) and rng.chance(0.1) {
    for position in 5 * at + 5..5 * at + 10 {
      if @hopefuls(position).size > 0 { return :move(:pick_up(@line.tray_number(position))) }
    }
  }

  @likely_action(guest, edit rng)
}

fn is_among(name: Str, names: [Text]) -> Bool {
  names.any(other => other.equals_no_case_ascii(name))
}

fn Game.names(self) -> List<Text> {
  @line.stations.filter_map(station => copy station.packer?.name)
}

fn Game.hopefuls(self, position: Size, from: Size = 0) -> List<Text> {
  @board.hoping_for(position).filter(at => at >= from).map(at => @line.name_at(at))
}

// What a packer should know about the only hopes in their reach, worked out from the board's rows.
fn Game.due_alerts(self, guest: GuestId) -> List<Text> {
  at = @line.station_of(guest) else return []
  var due = List<Text>()
  for position in 5 * at + 5..5 * at + 10 {
    hopefuls = @board.rows.filter(row => row.hopes.has(position)).map(row => row.at)
    if hopefuls.is_empty() { continue }
    owners = hopefuls.map(other => if other == at { "your" } else { "{@line.name_at(other)}'s" })
    taker = @board.suggested_to[position] else panic("an only hope is suggested to nobody")
    name = if taker == at { "you" } else { "station {taker + 1}" }
    note = if hopefuls.size > 1 { " (suggested to {name})" } else { "" }
    due.push(
      "! {view.tray(@line, position)}, in your reach, is {owners.join(" and ")} only hope{note}."
    )
  }

  due
}

type Actor = Int where 0 <= it <= 2

test "whatever players do, nothing panics and the board is up to date" (
  actions: List<(Actor, Action)>,
) {
  var game =
    game_with("white mint star, milk mint star, dark nut heart, milk nut star, dark mint star")
  _ = game.guests.add()
  for (guest, action) in actions {
    if not game.try_to_act(guest, action) { continue }
    expect game.board == Board(game.line)
    expect game.line.is_staffed() or game.alerts.is_empty()
    expect game.line.is_staffed() or game.shift is none
  }
}

test "however much a neighbor does meanwhile, a packer is answered, and their backlog is bounded" {
  var game = game_with("dark nut star")
  noise: List<Text> = each(["say {"x".repeat(500)}"], ["leave", "join ann"], ["return", "take 97"])
  _ = game.enter(ann, "take 1")
  for _ in 0..2000 {
    for input in noise { _ = game.enter(ann, input) }
  }

  heard = game.enter(bob, "look")
  expect heard.contains("STATION 2: bob\n") and heard.size < 65 << 10
}
