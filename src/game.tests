import random
import ./carton { Carton, Order, Want }
import ./command
import ./samples { line_with, wanting }

const ann = 0
const bob = 1

fn Game.add_guests(edit self, count: Size) -> List<GuestId> {
  List.filled_by(count, _ => @guests.add())
}

// A game with a packer for each order: Ann, Bob and then Cy. `belt` lists the pieces from the
// kitchen on, and the seed decides those that follow.
fn staffed_game(orders: [Order], belt: Str, seed: Int = 0) -> Game {
  var game = Game(line_with(orders, belt), Kitchen(seed))
  _ = game.add_guests(orders.size)
  game
}

// Ann wants a mint and Bob a dark piece. The kitchen's next two pieces are neither.
fn game_on(belt: Str) -> Game {
  staffed_game([wanting([:filling(:mint)]), wanting([:coat(:dark)])], belt)
}

// The start of a long game. It has the kitchen's own orders, an empty belt and no packers yet.
fn long_game(seed: Int, stations: StationCount, guests: Size) -> (Game, List<GuestId>) {
  var kitchen = Kitchen(seed)
  var game = Game(Line(List.filled_by(stations, _ => kitchen.make_order())), kitchen)
  added = game.add_guests(guests)
  (game, added)
}

// `in_reach` is what Ann can reach, and milk nuts follow it.
fn game_with(in_reach: Str) -> Game { game_on("milk nut round, ".repeat(5) + in_reach) }

fn Game.hear(edit self, guest: GuestId) -> Text { @guests.take_outbox(guest).text }

fn Game.enter(edit self, guest: GuestId, input: Str) -> Text {
  var tx = Tx.for_test()
  @run(edit tx, guest, command.parse(input))
  @hear(guest)
}

// Hangs up, and returns a new connection.
fn Game.redial(edit self, guest: GuestId) -> GuestId {
  var tx = Tx.for_test()
  @disconnect(edit tx, guest)
  @guests.add()
}

fn Game.advance(edit self) {
  var tx = Tx.for_test()
  @step(edit tx)
}

test "a station shows what's for its packer, and what a neighbor can't do without" {
  var game = game_with("white mint star, milk mint star, dark nut heart")
  expect game.enter(ann, "look") == """
    STATION 1: ann
    In reach:
      #03 white mint star      gone in 5
      #02 milk mint star       gone in 4  <- for you
      #01 dark nut heart       gone in 3  ! bob's only hope
      #00 -                    gone in 2
      #99 -                    gone in 1
    Order: 1 piece, 1+ mint
    Box: 1[ ]
      1 slot to fill; lacks 1 mint
    Suggested: pack #02 (enough to finish)

    """
}

test "taking one of two pieces makes the other an only hope, which is pointed out once" {
  var game = game_with("dark nut star, dark nut heart")
  alert = "! #01 dark nut heart, in your reach, is bob's only hope.\n"
  expect game.enter(ann, "take 2").ends_with(alert)
  expect not game.enter(ann, "eat").contains("only hope")
  expect game.hear(bob) == ""
}

test "a neighbor hears who took their only hope, and can finish again if it's returned" {
  var game = game_with("dark nut star")
  _ = game.enter(ann, "take 1")
  expect game.hear(bob) == "* ann takes #01, which was bob's only hope!\n"
  expect game.enter(bob, "look").ends_with("Suggested: wait (the rest isn't on its way yet)\n")
  expect game.enter(ann, "return").starts_with("It rides on as #97 dark nut star.\n")
  expect game.enter(bob, "look").ends_with("Suggested: pack #97 (enough to finish)\n")
}

test "someone who has left has no only hope" {
  var game = game_with("dark nut star")
  _ = game.enter(bob, "leave")
  expect not game.enter(ann, each("look", "board", "take 1")).contains("only hope")
}

test "a step that carries a neighbor's only hope into reach says so once, even in quiet mode" {
  var game = game_on("{"milk nut round, ".repeat(4)} dark nut star")
  is_quiet = each(false, true)
  if is_quiet { _ = game.enter(ann, "quiet") }
  game.advance()
  arrival = if is_quiet { "" } else { "> #01 dark nut star\n" }
  expect game.hear(ann) == "{arrival}! #01 dark nut star, in your reach, is bob's only hope.\n"
  game.advance()
  expect not game.hear(ann).contains("only hope")
}

test "a join points out the newcomer's only hope, and the only hopes in their reach" {
  var game = game_with("dark nut star")
  (guest, name) = each((ann, "ann"), (bob, "bob"))
  _ = game.enter(guest, "leave")
  _ = game.hear(ann)
  reply = game.enter(guest, "join {name}")
  heard = if guest == ann { reply } else { game.hear(ann) }
  expect heard.ends_with("! #01 dark nut star, in your reach, is bob's only hope.\n")
}

test "an arriving tray is marked for the packer that it's suggested to, and for no other" {
  var game = game_with("{"milk nut round, ".repeat(4)} dark nut star")
  game.advance()
  expect game.hear(bob).starts_with("> #01 dark nut star  <- for you\n")
  expect game.hear(ann) == "> #06 milk nut round\n"
}

type Slot = Int where 0 <= it <= 6

type Action =
  | step
  | join
  | leave
  | fill
  | ship
  | look
  | board
  | shift
  | score
  | pack(offset: Slot)
  | move(Move)

type Actor = Int where 0 <= it <= 2

fn Game.act(edit self, guest: GuestId, action: Action) {
  var tx = Tx.for_test()
  request: Command = match action {
    :step => return @step(edit tx)
    :join => :join("p{guest}", none)
    :leave => :leave
    :fill => :fill
    :ship => :ship
    :look => :look
    :board => :board
    :shift => :shift(1 + guest)
    :score => :score
    :pack(offset) => :move(:pack(@line.tray_number(5 * @station_of(guest) + 4 + offset), none))
    :move(move) => :move(move)
  }

  @run(edit tx, guest, request)
}

// Acts on a draft, as the server does, and keeps it unless the action is refused.
fn Game.try_to_act(edit self, guest: GuestId, action: Action) -> Bool {
  var draft = self
  draft.act(guest, action) catch _ { return false }
  self = draft
  true
}

test "whatever players do, nothing panics and the board is up to date" (
  actions: List<(Actor, Action)>,
) {
  var game =
    game_with("white mint star, milk mint star, dark nut heart, milk nut star, dark mint star")
  _ = game.guests.add()
  for (guest, action) in actions {
    if not game.try_to_act(guest, action) { continue }
    expect game.board == Board(game.line)
    expect game.line.is_staffed() or game.alerts.is_empty()
    expect game.line.is_staffed() or game.shift is none
  }
}

// What a packer should know about the only hopes in their reach, worked out from the board's rows.
fn Game.due_alerts(self, guest: GuestId) -> List<Text> {
  at = @line.station_of(guest) else return []
  var due = List<Text>()
  for position in 5 * at + 5..5 * at + 10 {
    hopefuls = @board.rows.filter(row => row.hopes.has(position)).map(row => row.at)
    if hopefuls.is_empty() { continue }
    owners = hopefuls.map(other => if other == at { "your" } else { "{@line.name_at(other)}'s" })
    taker = @board.suggested_to[position] else panic("an only hope is suggested to nobody")
    name = if taker == at { "you" } else { "station {taker + 1}" }
    note = if hopefuls.size > 1 { " (suggested to {name})" } else { "" }
    due.push(
      "! {view.tray(@line, position)}, in your reach, is {owners.join(" and ")} only hope{note}."
    )
  }

  due
}

fn Game.due_arrival(self, guest: GuestId) -> Text? {
  at = try @line.station_of(guest)
  mark = if @board.suggested_to[5 * at + 5] == at { "  <- for you" } else { "" }
  "> {view.tray(@line, 5 * at + 5)}{mark}"
}

// Packs what's suggested, more or less, so that boxes ship and only hopes come and go.
fn Game.likely_action(self, guest: GuestId, edit rng: random.Rng) -> Action {
  at = @line.station_of(guest) else return :join
  station = @line.stations[at]
  if rng.chance(0.02) { return :leave }
  if rng.chance(0.3) { return :step }
  if station.carton.is_ready() { return :ship }
  if station.hand is not none {
    return :move(if rng.chance(0.5) { :put_back } else { :drop })
  }

  if @board.suggested_to[5 * at + 5..5 * at + 10].find(at) is some(offset) {
    return :pack(1 + offset)
  }

  slot = rng.below(station.carton.order.size)
  match rng.below(20) {
    0 => :move(:eat(slot))
    1..=4 => :move(:pick_up(@line.tray_number(5 * at + 5 + rng.below(5))))
    else => :move(:swap_slots(slot, rng.below(3)))
  }
}

test "through a long game, packers hear of each arrival and each new only hope, and of no other" {
  seed = each(0..6)
  var (game, guests) = long_game(seed, stations: 6, guests: 6)
  var rng = random.stream(seed, 1), alert_count = 0
  for _ in 0..1200 {
    actor = rng.below(6)
    action = game.likely_action(actor, edit rng)
    known = guests.map(guest => game.due_alerts(guest))
    if not game.try_to_act(actor, action) { continue }
    expect game.board == Board(game.line)
    for guest in guests {
      heard = game.hear(guest).lines().map(row => Text(row))
      news = game.due_alerts(guest).filter(alert => not known[guest].has(alert))
      expect heard.filter(row => row.starts_with("! ")) == news
      expect heard.first_where(row => row.starts_with("> "))
        == if action is :step { game.due_arrival(guest) } else { none }
      alert_count += news.size
    }
  }

  expect alert_count >= 20 and game.line.boxes_shipped >= 5
}

test "a piece that's suggested to a packer named `you` isn't offered to the other hopeful too" {
  var game = game_with("dark mint star")
  _ = game.enter(ann, "leave")
  expect game.enter(ann, "join you").contains("(suggested to you)")
  expect not game.enter(bob, "board").contains("suggested to you")
}

test "however much a neighbor does meanwhile, a packer is answered, and their backlog is bounded" {
  var game = game_with("dark nut star")
  noise: List<Text> = each(["say {"x".repeat(500)}"], ["leave", "join ann"], ["return", "take 97"])
  _ = game.enter(ann, "take 1")
  for _ in 0..2000 {
    for input in noise { _ = game.enter(ann, input) }
  }

  heard = game.enter(bob, "look")
  expect heard.contains("STATION 2: bob\n") and heard.size < 65 << 10
}

test "a bell shows each packer their new station, and its alerts, even in quiet mode" {
  var game = game_with("white mint star")
  _ = game.enter(ann, "shift 2")
  game.advance()
  for guest in [ann, bob] { _ = game.enter(guest, "quiet") }
  game.advance()
  bell = "* The bell rings: round 2 of 2.\n"
  (ann_heard, bob_heard) = (game.hear(ann), game.hear(bob))
  expect ann_heard.starts_with("{bell}STATION 2: ann\n")
  expect ann_heard == bell + game.enter(ann, "look")
  alert = "! #01 white mint star, in your reach, is ann's only hope.\n"
  expect bob_heard == bell + game.enter(bob, "look") + alert
}

test "a shift resets the speed and moves no piece, and its bells leave the speed alone" {
  var game =
    game_with("white mint star, milk nut star, milk nut star, milk nut star, dark nut star")
  _ = game.enter(ann, "pack 5")
  expect game.enter(ann, "ship").contains("17 steps a minute")
  before = game.line
  _ = game.enter(bob, "shift 2")
  expect game.line.speed == 15
  expect game.line.belt == before.belt and game.line.stations == before.stations

  game.advance()
  for input in ["pack 1", "ship"] { _ = game.enter(bob, input) }
  for _ in 0..3 { game.advance() }
  expect game.shift is none and game.line.speed == 17
}

test "everyone works each taken station for the same number of steps" {
  taken: List<Size> = each([3], [0, 1], [1, 4, 18], List.filled_by(19, at => at))
  steps = each(1, 2, 3, 200)
  var game = Game(Line(List.filled(19, wanting([:coat(:dark)]))), Kitchen(0))
  for at in taken { _ = game.enter(game.guests.add(), "join p{at} {at + 1}") }
  _ = game.enter(0, "shift {steps}")
  var worked = Map<(GuestId, Size), Int>()
  while game.shift is not none {
    for guest in 0..taken.size { worked.increment((guest, game.station_of(guest))) }
    game.advance()
  }

  expect worked.size == taken.size * taken.size
  expect worked.all((turn, count) => taken.has(turn.1) and count == steps)
}

test "a latecomer moves at the bell, and coming and going don't change the number of rounds" {
  var game = game_with("dark nut star")
  _ = game.enter(ann, "shift 1")
  _ = game.enter(bob, "leave")
  latecomer = game.guests.add()
  _ = game.enter(latecomer, "join cy")
  game.advance()
  expect game.hear(latecomer).contains("* The bell rings: round 2 of 2.\nSTATION 1: cy\n")
  game.advance()
  expect game.enter(latecomer, "leave").contains("SHIFT OVER\n")

  expect game.enter(ann, "shift 1").ends_with("* ann starts a shift: 1 round of 1 step.\n")
  _ = game.enter(bob, "join bob")
  game.advance()
  expect game.hear(bob).contains("SHIFT OVER\n")
}

test "a shift ends when its last packer leaves or hangs up, and not before" {
  var game = game_with("dark nut star"), tx = Tx.for_test()
  _ = game.enter(ann, "shift")
  expect game.enter(ann, "leave") == "* ann leaves station 1.\n"
  if each(false, true) { _ = game.enter(bob, "leave") } else { game.disconnect(edit tx, bob) }
  expect game.hear(ann).starts_with("* bob leaves station 2.\nSHIFT OVER\n")
}

test "a box scores its pieces only during a shift, and each shift starts from 0" {
  var game = game_on("{"milk nut round, ".repeat(9)} white mint star, dark nut star")
  for input in ["pack 1", "ship"] { _ = game.enter(bob, input) }
  for input in ["pack 2", "shift 1", "ship"] { _ = game.enter(ann, input) }
  for _ in 0..2 { game.advance() }
  expect game.hear(bob).ends_with("""
    SHIFT OVER
    1. ann: score 1 (shipped 1, spared 0, snatched 0)
    2. bob: score 0 (shipped 0, spared 0, snatched 0)

    """)
  _ = game.enter(bob, "shift")
  expect game.enter(bob, "score").count("score 0 (shipped 0, spared 0, snatched 0)") == 2
}

test "taking an only hope that you share is announced, but isn't a snatch" {
  var game = game_with("dark mint star")
  _ = game.enter(ann, "shift")
  expect game.enter(ann, "take 1").contains("which was bob's only hope!")
  expect game.enter(ann, "score").contains("ann: score 0 (shipped 0, spared 0, snatched 0)")
}

const cy = 2
const seed_without_dark = 56  // None of this kitchen's first six pieces is dark.

// Ann, Bob and Cy have just begun a shift. #01 is about to leave Ann's reach, and is Cy's only
// hope.
fn game_with_hope_for_cy(shift: Str = "shift") -> Game {
  (mint, dark) = (wanting([:filling(:mint)]), wanting([:coat(:dark)]))
  belt = "{"milk nut round, ".repeat(9)} dark nut star"
  var game = staffed_game([mint, mint, dark], belt, seed_without_dark)
  _ = game.enter(ann, shift)
  game
}

fn Game.advance_by(edit self, steps: Size) {
  for _ in 0..steps { @advance() }
}

test "sparers are thanked in the order that they let it by, as last named, even if they've left" {
  var game = game_with_hope_for_cy()
  game.advance()
  (abe, cy_again) = (game.guests.add(), game.guests.add())
  _ = game.enter(bob, "leave")
  _ = game.enter(abe, "join abe 2")
  game.advance_by(5)
  for input in ["leave", "join ABE 2", "leave"] { _ = game.enter(abe, input) }
  _ = game.enter(cy, "leave")
  _ = game.enter(cy_again, "join CY 3")
  expect game.enter(cy_again, "take 1").contains("* CY takes #01, with thanks to ann and ABE.\n")
  expect game.enter(cy_again, "score") == """
    SHIFT: round 1 of 3, bell in 34
    1. ABE: score 1 (shipped 0, spared 1, snatched 0)
    1. ann: score 1 (shipped 0, spared 1, snatched 0)
    3. bob: score 0 (shipped 0, spared 0, snatched 0)
    3. CY: score 0 (shipped 0, spared 0, snatched 0)

    """
}

test "letting one piece by twice earns one spare" {
  var game = game_with_hope_for_cy()
  game.advance()
  for guest in [ann, bob] { _ = game.enter(guest, "leave") }
  _ = game.enter(ann, "join ann 2")
  game.advance_by(5)
  expect game.enter(cy, "take 1").contains("* cy takes #01, with thanks to ann.\n")
  expect game.enter(cy, "score").contains("ann: score 1 ")
}

test "a spare is lost if someone else takes the piece first, even to return it" {
  var game = game_with_hope_for_cy()
  game.advance_by(5)
  for input in ["take 1", "return"] { _ = game.enter(bob, input) }
  game.advance()
  expect game.enter(cy, "take 1").contains("* cy takes #01, with thanks to bob.\n")
}

test "a spare outlasts a bell, and one on a round's last step goes to who was there for it" {
  var game = game_with_hope_for_cy("shift 1")
  game.advance()
  expect game.enter(cy, "take 1").contains("* cy takes #01, with thanks to ann.\n")
}

test "a spare counts when it's no longer needed, and taking it can be a snatch too" {
  var game = game_with_hope_for_cy()
  game.advance()
  for guest in [bob, cy] { _ = game.enter(guest, "leave") }
  _ = game.enter(bob, "join bob 3")
  _ = game.enter(cy, "join cy 2")
  expect game.enter(cy, "take 1").starts_with(
    "* cy takes #01, which was bob's only hope!\n* cy takes #01, with thanks to ann.\n"
  )
  expect game.enter(cy, "score").contains("cy: score -2 ")
}

test "a spare doesn't carry over to the next shift" {
  var game = game_with_hope_for_cy("shift 1")
  game.advance_by(3)
  for guest in [ann, cy] { _ = game.enter(guest, "leave") }
  for input in ["join cy 2", "shift"] { _ = game.enter(cy, input) }
  expect not game.enter(cy, "take 1").contains("thanks")
}

test "a spare doesn't pass to a later piece that has the same tray number" {
  var game = game_with_hope_for_cy("shift 200")
  game.advance_by(106)
  expect not game.enter(cy, "take 1").contains("thanks")
}

// The slow model of a shift keeps a diary, and works out each answer from the whole of it. A tray
// is known by how many pieces had been made when it left the kitchen, which never repeats.
type Entry =
  | joined(name: Text)
  | shipped(name: Text, pieces: Int)
  | let_by(name: Text, tray: Int, hopefuls: List<Text>)
  | took(name: Text, tray: Int, hopefuls: List<Text>)

data Diary { starters: List<Text>, round_length: Int, steps: Int = 0, entries: List<Entry> = [] }

fn is_among(name: Str, names: [Text]) -> Bool {
  names.any(other => other.equals_no_case_ascii(name))
}

fn Game.names(self) -> List<Text> {
  @line.stations.filter_map(station => copy station.packer?.name)
}

fn Game.hopefuls(self, position: Size, from: Size = 0) -> List<Text> {
  @board.hoping_for(position).filter(at => at >= from).map(at => @line.name_at(at))
}

// `before` is the game just before a guest's action.
fn Diary.write(edit self, before: Game, guest: GuestId, action: Action) {
  line = before.line
  if action is :step {
    @steps += 1
    for row in before.board.rows {
      last = 5 * row.at + 9
      hopefuls = before.hopefuls(last, from: row.at + 1)
      @entries.push(:let_by(line.name_at(row.at), line.made.count - last, hopefuls))
    }
  }

  at = line.station_of(guest) else return
  name = line.name_at(at)
  position = match action {
    :ship => return @entries.push(:shipped(name, line.stations[at].carton.order.size))
    :pack(offset) => 5 * at + 4 + offset
    :move(:pick_up(number)) => (line.made.count - number).floor_mod(100)
    else => return
  }

  @entries.push(:took(name, line.made.count - position, before.hopefuls(position)))
}

// Who is thanked for this entry.
fn Diary.sparers(self, index: Size) -> List<Text> {
  :took(taker, tray, _) = @entries[index] else return []
  var sparers = List<Text>()
  for entry in @entries[..index] {
    if entry is :took(_, other, _) and other == tray { sparers.clear() }
    if entry is :let_by(name, other, hopefuls) and other == tray and is_among(taker, hopefuls) {
      sparers.push_unique(@last_typed(name))
    }
  }

  sparers
}

fn Diary.names(self) -> List<Text> {
  @starters + @entries.filter_map(entry => if entry is :joined(name) { copy name } else { none })
}

fn Diary.last_typed(self, name: Str) -> Text {
  @names().last_where(other => other.equals_no_case_ascii(name)) else panic("they never joined")
}

fn Diary.standings(self, present: [Text]) -> Text {
  thanked = List.filled_by(@entries.size, index => @sparers(index)).flat_map(names => names)
  var rows = List<(Int, Text, Text)>()
  for name in Set.of(@names().map(name => @last_typed(name))) {
    var boxes = List<Int>(), snatches = 0
    for entry in @entries {
      if entry is :shipped(who, pieces) and who.equals_no_case_ascii(name) { boxes.push(pieces) }
      if entry is :took(who, _, hopefuls) and who.equals_no_case_ascii(name) {
        if hopefuls.size > 0 and not is_among(who, hopefuls) { snatches += 1 }
      }
    }

    spares = thanked.count(other => other == name)
    if boxes.size + spares + snatches == 0 and not is_among(name, @starters + present) { continue }
    score = boxes.sum() + spares - 2 * snatches
    counts = "(shipped {boxes.size}, spared {spares}, snatched {snatches})"
    rows.push((-score, name.lower_ascii(), "{name}: score {score} {counts}"))
  }

  var text = if present.is_empty() or @steps == @starters.size * @round_length {
    "SHIFT OVER\n"
  } else {
    left = @round_length - @steps % @round_length
    "SHIFT: round {@steps / @round_length + 1} of {@starters.size}, bell in {left}\n"
  }

  for row in rows.sorted() {
    text.add("{1 + rows.count(other => other.0 < row.0)}. {row.2}\n")
  }

  text
}

// Now and then, takes any only hope that's in reach.
fn Game.greedy_action(self, guest: GuestId, edit rng: random.Rng) -> Action {
  if @line.station_of(guest) is some(at) and rng.chance(0.1) {
    for position in 5 * at + 5..5 * at + 10 {
      if @hopefuls(position).size > 0 { return :move(:pick_up(@line.tray_number(position))) }
    }
  }

  @likely_action(guest, edit rng)
}

test "through many shifts, the standings, thanks and bells are those of the slow model" {
  seed = each(0..4)
  var (game, guests) = long_game(seed, stations: 6, guests: 5)
  onlooker = game.guests.add()
  names: List<Text> = ["ann", "Ann", "bob", "BOB", "cy", "Cy", "Dee", "eve", "flo", "9"]
  var rng = random.stream(seed, 1), all_heard = ""
  for round_length in [30, 1, 7, 40, 2, 12, 25, 4, 18, 40] {
    for player, guest in guests {
      _ = game.enter(guest, "join {names[2 * player]}") catch _ { continue }
    }

    var diary = Diary { starters: game.names(), round_length }
    starter = guests.first_where(guest => game.line.station_of(guest) is not none)
    _ = game.enter(starter else panic("nobody joined"), "shift {round_length}")
    while game.shift is not none {
      for guest in guests + [onlooker] { _ = game.hear(guest) }

      // A player with no station calls again, so that they can join under any name.
      player = rng.below(guests.size)
      if game.line.station_of(guests[player]) is none {
        guests[player] = game.redial(guests[player])
      }

      actor = guests[player]
      action = game.greedy_action(actor, edit rng)
      before = game
      first_new = diary.entries.size
      if action is :join {
        name = names[rng.below(names.size)]
        _ = game.enter(actor, "join {name} {rng.between(1, 6)}") catch _ { continue }
        diary.entries.push(:joined(name))
      } else {
        if not game.try_to_act(actor, action) { continue }
        diary.write(before, actor, action)
      }

      heard = game.hear(onlooker)
      all_heard.add(heard)
      sparers = if diary.entries.size > first_new { diary.sparers(first_new) } else { [] }
      thanks = heard.lines().filter_map(row => row.cut_text("with thanks to ").1).join("")
      expect thanks == if sparers.is_empty() { "" } else { "{sparers.join(" and ")}." }

      standings = diary.standings(game.names())
      is_over = standings.starts_with("SHIFT OVER")
      expect game.enter(onlooker, "score") == standings and heard.ends_with(standings) == is_over

      has_rung = action is :step and diary.steps % round_length == 0 and not is_over
      expect heard.contains("* The bell rings") == has_rung
      for guest in guests {
        since_bell = game.hear(guest).cut_text("* The bell rings").1 else continue
        alerts = since_bell.lines().filter(row => row.starts_with("! ")).map(row => Text(row))
        expect alerts == game.due_alerts(guest)
      }
    }
  }

  for news in ["with thanks to", "ships box", "only hope!"] { expect all_heard.count(news) >= 3 }
}

test "fill doesn't reach for a piece that's on its way, and a full hand is refused first" {
  var game = game_on("white mint star, {"milk nut round, ".repeat(4)} milk nut star")
  expect game.enter(ann, "look").ends_with("Suggested: pack #06 (enough to finish)\n")
  expect game.enter(ann, "fill") fails :nothing_to_pack
  _ = game.enter(ann, "take 1")
  expect game.enter(ann, "fill") fails :hand_full
}

test "fill takes a shared only hope that's suggested to you, which is news but no snatch" {
  var game = game_with("dark mint star")
  _ = game.enter(ann, "shift")
  news = "* ann takes #01, which was bob's only hope!\n"
  expect game.enter(ann, "fill").starts_with("{news}Packed #01.\n")
  expect game.hear(bob).ends_with(news)
  expect game.enter(ann, "score").contains("ann: score 0 (shipped 0, spared 0, snatched 0)")
}

test "fill sends no alert for an only hope that came and went between its pieces" {
  mint = Want { count: 2, quality: :filling(:mint) }
  orders = [Order { size: 2, wants: [mint] }, wanting([:coat(:dark)])]
  belt = "{"milk nut round, ".repeat(5)} dark mint star, dark mint heart"
  var game = staffed_game(orders, belt)
  expect game.enter(ann, "fill") == """
    * ann takes #02, which was bob's only hope!
    Packed #01 #02.
    Box: 1[dark mint heart] 2[dark mint star]
      Ready! Type `ship`.

    """
}

// The slow model of `fill` is a packer who reads their station again before each `pack`. It returns
// the trays that they packed, and what they heard in reply.
fn Game.fill_by_hand(edit self, guest: GuestId) -> (List<Text>, Text) {
  var trays = List<Text>(), heard = ""
  loop {
    sight = @enter(guest, "look")
    listed = sight.cut_text("Suggested: pack ").1 else break
    labels = listed.words().filter(word => word.starts_with("#")).map(word => word.first_bytes(3))
    tray = labels.first_where(label => sight.contains("\n  {label} ")) else break
    if not sight.contains("[ ]") { break }
    heard.add(@enter(guest, "pack {tray}"))
    trays.push(tray)
  }

  (trays, heard)
}

// Makes a packer with an empty hand type `fill`, checks it against the slow model, and returns what
// they heard.
fn Game.check_fill(edit self, packer: GuestId, guests: [GuestId]) -> Text {
  for guest in guests { _ = @hear(guest) }
  before = self
  var model = copy self
  (trays, replies) = model.fill_by_hand(packer)
  if trays.is_empty() {
    expect @enter(packer, "fill") fails :nothing_to_pack
    return ""
  }

  reply = @enter(packer, "fill")
  expect @line.belt == model.line.belt and @line.stations == model.line.stations
  for guest in guests {
    by_hand = if guest == packer { replies } else { model.hear(guest) }
    var due = by_hand.lines().filter(row => row.starts_with("* ")).map(row => Text(row))
    if guest == packer {
      due.push("Packed {trays.join(" ")}.")
      due.push(station_view.bench(model.line, model.board, model.station_of(packer)))
    }

    due += model.due_alerts(guest).filter(alert => not before.due_alerts(guest).has(alert))
    heard = if guest == packer { reply } else { @hear(guest) }
    expect heard == due.map(row => "{row}\n").join("")
  }

  expect @standings() == model.standings()
  reply
}

// Plays a long game in which each `fill` is checked, and returns all the replies to them.
fn play_with_fill(seed: Int, is_scored: Bool) -> Text {
  var (game, guests) = long_game(seed, stations: 6, guests: 7)
  var rng = random.stream(seed, 1), replies = ""
  for _ in 0..2000 {
    actor = rng.below(guests.size)
    var action = game.greedy_action(actor, edit rng)
    if action is :pack(_) and is_scored and game.shift is none { action = :shift }
    if action is :pack(_) | :move(:swap_slots(_, _)) {
      // Packers dawdle, so that several pieces come into reach.
      if rng.chance(0.5) { replies.add(game.check_fill(actor, guests)) }
      if action is :pack(_) { continue }
    }

    _ = game.try_to_act(actor, action)
  }

  replies
}

test "through long games, fill does what reading the suggestion before each pack would" {
  is_scored = each(false, true)
  replies = List.filled_by(4, seed => play_with_fill(seed, is_scored)).join("")
  expect replies.lines().count(row => row.starts_with("Packed") and row.count("#") > 1) >= 40
  expect replies.contains("\n! ") and replies.contains("only hope!")
  expect replies.contains("with thanks to") == is_scored
}

data KeptBox { name: Text, at: Size, carton: Carton }

// The slow model of who may take which station, and under what name. It's empty between shifts.
data Roster {
  starters: List<Text> = [],
  kept: List<KeptBox> = [],
  last_seen_as: Map<GuestId, Text> = Map(),
}

// Checks that no packer has been seen under another name, however they came by their station.
fn Roster.call_the_roll(edit self, line: Line) {
  for station in line.stations {
    packer = station.packer else continue
    if @last_seen_as.get(packer.guest) is some(name) {
      expect name.lower_ascii() == packer.name.lower_ascii()
    }

    @last_seen_as[packer.guest] = packer.name
  }
}

fn Roster.free_stations(self, line: Line) -> List<Size> {
  List
    .filled_by(line.stations.size, at => Size(at))
    .filter(at => line.stations[at].packer is none and not @kept.any(box => box.at == at))
}

// The first line of the reply to a `join`.
fn Roster.due_reply(self, game: Game, guest: GuestId, name: Str, wanted: Size?) -> Text {
  if game.line.station_of(guest) is not none { return wording.refusal(:already_joined) }
  if @last_seen_as.get(guest) is some(known) and not known.equals_no_case_ascii(name) {
    return "You're {known} until this shift ends."
  }

  if is_among(name, game.names()) { return wording.refusal(:name_taken) }
  own = @kept.first_where(box => box.name.equals_no_case_ascii(name))?.at
  free = @free_stations(game.line)
  at = wanted else own else free.first() else return wording.refusal(:line_full)
  if own == at or free.has(at) { return "* {name} steps up to station {at + 1}." }
  if @kept.first_where(box => box.at == at) is some(box) {
    return "That station is kept for {box.name}."
  }

  wording.refusal(if at < game.line.stations.size { :station_taken } else { :no_such_station })
}

// Makes a guest ask to join, checks the reply, and returns it.
fn Roster.join(edit self, edit game: Game, guest: GuestId, name: Str, wanted: Size?) -> Text {
  due = @due_reply(game, guest, name, wanted)
  _ = game.hear(guest)
  input = if wanted is some(at) { "join {name} {at + 1}" } else { "join {name}" }
  reply = game.enter(guest, input) catch Refusal(refusal) {
    expect wording.refusal(refusal) == due
    return due
  }

  expect reply.starts_with(due)
  @kept.retain(box => not box.name.equals_no_case_ascii(name))
  due
}

// `line` is the line just before a guest leaves or hangs up.
fn Roster.note_departure(edit self, line: Line, guest: GuestId) {
  at = line.station_of(guest) else return
  box = KeptBox { name: line.name_at(at), at, carton: line.stations[at].carton }
  if is_among(box.name, @starters) and box.carton.slots.any(slot => slot is not none) {
    @kept.push(box)
  }
}

test "however packers come and go, their stations and names are those of the slow model" {
  seed = each(0..4)
  var (game, guests) = long_game(seed, stations: 4, guests: 6)
  var rng = random.stream(seed, 1), roster = Roster {}, replies = ""
  names: List<Text> = ["ann", "Ann", "bob", "BOB", "cy", "Cy", "Dee", "eve"]
  for _ in 0..3000 {
    actor = rng.below(guests.size)
    guest = guests[actor]
    match rng.below(10) {
      0..=3 => {
        wanted: Size? = if rng.chance(0.5) { rng.below(5) } else { none }
        replies.add(roster.join(edit game, guest, names[rng.below(names.size)], wanted))
      }
      4 => {
        roster.note_departure(game.line, guest)
        guests[actor] = game.redial(guest)
      }
      5 => {
        roster.note_departure(game.line, guest)
        game.act(guest, :leave) catch _ { continue }
      }
      6 => {
        _ = game.enter(guest, "shift {rng.between(1, 4)}") catch _ { continue }
        roster.starters = game.names()
      }
      7 => game.advance()
      else => game.act(guest, :fill) catch _ { continue }
    }

    if game.shift is none { roster = Roster {} } else { roster.call_the_roll(game.line) }
    for box in roster.kept {
      station = game.line.stations[box.at]
      expect station.packer is none and station.carton == box.carton
    }

    free = roster.free_stations(game.line).map(at => "{at + 1}").join(" ")
    expect game.enter(guests[actor], "board")
      .contains("Free stations: {if free == "" { "none" } else { free }}\n")
  }

  for reply in ["steps up", "is kept for", "Every station", "You're"] {
    expect replies.count(reply) >= 10
  }
}

test "a shift doesn't go on remembering a connection that has ended" {
  var game = game_with("dark nut star")
  for input in ["shift", each("look", "leave")] { _ = game.enter(ann, input) }
  _ = game.redial(ann)
  expect game.shift is some(shift) and shift.absentees.is_empty()
}

// A piece that the packer at a station returned when they were told to give it up. As in a Diary,
// its tray is known by a count that never repeats.
data GivenUpPiece { guest: GuestId, at: Size, tray: Int }

fn GivenUpPiece.position(self, line: Line) -> Size { line.made.count - @tray }

fn GivenUpPiece.still_counts(self, line: Line) -> Bool {
  line.station_of(@guest) == @at and line.belt.get(@position(line)) is some(some(_))
}

fn Game.is_told_to_give_up_hand(edit self, guest: GuestId) -> Bool {
  piece = @line.stations[@station_of(guest)].hand else return false
  @enter(guest, "look").contains("give up the {piece.name()}")
}

// Packs carelessly, and lifts out what the board says to give up.
fn Game.careless_action(self, guest: GuestId, edit rng: random.Rng) -> Action {
  row = @board.rows.first_where(row => @line.station_of(guest) == row.at) else return :join
  slots = @line.stations[row.at].carton.slots
  unwanted_slot = slots.find_where(slot => slot is some(piece) and row.to_give_up.has(piece))
  match rng.below(20) {
    0 if rng.chance(0.2) => :shift
    1..=3 => :pack(rng.between(1, 5))
    4..=11 if unwanted_slot is some(slot) => :move(:lift(slot))
    else => @likely_action(guest, edit rng)
  }
}

test "through long games, what a packer gave up is suggested to them only as their only hope" {
  var rng = random.new(1), fates = Map<Text, Int>()
  for seed in 0..40 {
    var (game, guests) = long_game(seed, stations: 5, guests: 1 + seed % 4)
    var given_up = List<GivenUpPiece>()
    for _ in 0..1000 {
      guest = guests[rng.below(guests.size)]
      var action = game.careless_action(guest, edit rng)

      // Eating from the box can leave a packer in need of what they gave up.
      has_given_up = given_up.any(piece => piece.guest == guest)
      if has_given_up and rng.chance(0.2) { action = :move(:eat(rng.below(4))) }
      is_advised = action is :move(:put_back) and game.is_told_to_give_up_hand(guest)
      belt_before = game.line.belt
      if not game.try_to_act(guest, action) { continue }
      if is_advised {
        at = game.station_of(guest)
        gap = belt_before[..5 * at + 10].find_last_where(tray => tray is none) else panic("no gap")
        given_up.push(GivenUpPiece { guest, at, tray: game.line.made.count - gap })
      }

      _ = game.hear(guest)
      given_up.retain(piece => piece.still_counts(game.line))
      expect game.line.given_up_by.count(giver => giver is not none) == given_up.size
      for piece in given_up {
        position = piece.position(game.line)
        expect game.line.given_up_by[position] == piece.at
        taker = game.board.suggested_to[position] else continue
        expect taker != piece.at or game.board.hoping_for(position).has(taker)
        fates.increment(if taker == piece.at { "an only hope" } else { "for another" })
      }
    }
  }

  expect fates.size == 2 and fates.all((_, count) => count >= 10)
}

// Ann wants a mint and a dark piece. She has boxed one of three mints, and given up #01.
fn game_with_given_up_piece() -> Game {
  belt = "dark nut star, {"milk nut round, ".repeat(6)}"
    + "milk mint round, milk mint star, milk mint heart"
  var game = staffed_game([wanting([:filling(:mint), :coat(:dark)])], belt)
  for input in ["pack 2", "take 1", "return"] { _ = game.enter(ann, input) }
  game
}

test "a piece that was given up is suggested once it's an only hope" {
  var game = game_with_given_up_piece()
  expect game.enter(ann, "eat 1").contains("Suggested: pack #03 #10 (enough to finish)\n")
  for input in ["take 3", "eat"] { _ = game.enter(ann, input) }
  expect game.enter(ann, "look").ends_with("Suggested: pack #01 #10 (enough to finish)\n")
}

test "a piece that was given up is suggested again once it's been taken, or its packer has left" {
  var game = game_with_given_up_piece()
  inputs: List<Text> = each(["eat 1", "take 1", "return"], ["eat 1", "leave", "join ann"])
  for input in inputs { _ = game.enter(ann, input) }
  expect game.enter(ann, "look").ends_with("Suggested: pack #01 #10 (enough to finish)\n")
}

test "if either of two pieces that were given up would do, neither is suggested" {
  var game = game_with_given_up_piece()
  for input in ["take 3", "return"] { _ = game.enter(ann, input) }
  expect game.enter(ann, "eat 1").contains("Suggested: pack #10 (the rest is spoken for)\n")
}

test "a packer whose box is ready gets no advice, so what they return isn't given up" {
  var game = game_with("milk mint star, milk mint heart")
  _ = game.enter(ann, "pack 2")
  expect not game.enter(ann, "take 1").contains("give up")
  _ = game.enter(ann, "return")
  expect game.line.given_up_by.all(giver => giver is none)
}
