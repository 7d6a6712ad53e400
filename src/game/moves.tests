// Giving up a piece. Examples come first, and then the slow model. src/line.tests has the other
// moves.
import random
import ../samples { wanting }

// Ann wants a mint and a dark piece. She has boxed one of three mints, and given up #01.
fn game_with_given_up_piece() -> Game {
  belt = "dark nut star, {"milk nut round, ".repeat(6)}"
    + "milk mint round, milk mint star, milk mint heart"
  var game = staffed_game([wanting([:filling(:mint), :coat(:dark)])], belt)
  for input in ["pack 2", "take 1", "return"] { _ = game.enter(ann, input) }
  game
}

test "a piece that was given up is suggested once it's an only hope" {
  var game = game_with_given_up_piece()
  expect game.enter(ann, "eat 1").contains("Suggested: pack #03 #10 (enough to finish)\n")
  for input in ["take 3", "eat"] { _ = game.enter(ann, input) }
  expect game.enter(ann, "look").ends_with("Suggested: pack #01 #10 (enough to finish)\n")
}

test "a piece that was given up is suggested again once it's been taken, or its packer has left" {
  var game = game_with_given_up_piece()
  inputs: List<Text> = each(["eat 1", "take 1", "return"], ["eat 1", "leave", "join ann"])
  for input in inputs { _ = game.enter(ann, input) }
  expect game.enter(ann, "look").ends_with("Suggested: pack #01 #10 (enough to finish)\n")
}

test "if either of two pieces that were given up would do, neither is suggested" {
  var game = game_with_given_up_piece()
  for input in ["take 3", "return"] { _ = game.enter(ann, input) }
  expect game.enter(ann, "eat 1").contains("Suggested: pack #10 (the rest is spoken for)\n")
}

test "a packer whose box is ready gets no advice, so what they return isn't given up" {
  var game = game_with("milk mint star, milk mint heart")
  _ = game.enter(ann, "pack 2")
  expect not game.enter(ann, "take 1").contains("give up")
  _ = game.enter(ann, "return")
  expect game.line.given_up_by.all(giver => giver is none)
}

// The slow model is a list of these: pieces that the packer at a station returned when they were
// told to give them up. A tray is known by how many pieces had been made when it left the kitchen.
data GivenUpPiece { guest: GuestId, at: Size, tray: Int }

fn GivenUpPiece.position(self, line: Line) -> Size { line.made.count - @tray }

fn GivenUpPiece.still_counts(self, line: Line) -> Bool {
  line.station_of(@guest) == @at and line.belt.get(@position(line)) is some(some(_))
}

fn Game.is_told_to_give_up_hand(edit self, guest: GuestId) -> Bool {
  piece = @line.stations[@station_of(guest)].hand else return false
  @enter(guest, "look").contains("give up the {piece.name()}")
}

// Packs carelessly, and lifts out what the board says to give up.
fn Game.careless_action(self, guest: GuestId, edit rng: random.Rng) -> Action {
  row = @board.rows.first_where(row => @line.station_of(guest) == row.at) else return :join
  slots = @line.stations[row.at].carton.slots
  unwanted_slot = slots.find_where(slot => slot is some(piece) and row.to_give_up.has(piece))
  match rng.below(20) {
    0 if rng.chance(0.2) => :shift
    1..=3 => :pack(rng.between(1, 5))
    4..=11 if unwanted_slot is some(slot) => :move(:lift(slot))
    else => @likely_action(guest, edit rng)
  }
}

test "through long games, what a packer gave up is suggested to them only as their only hope" {
  var rng = random.new(1), fates = Map<Text, Int>()
  for seed in 0..40 {
    var (game, guests) = long_game(seed, stations: 5, guests: 1 + seed % 4)
    var given_up = List<GivenUpPiece>()
    for _ in 0..1000 {
      guest = guests[rng.below(guests.size)]
      var action = game.careless_action(guest, edit rng)

      // Eating from the box can leave a packer in need of what they gave up.
      has_given_up = given_up.any(piece => piece.guest == guest)
      if has_given_up and rng.chance(0.2) { action = :move(:eat(rng.below(4))) }
      is_advised = action is :move(:put_back) and game.is_told_to_give_up_hand(guest)
      belt_before = game.line.belt
      if not game.try_to_act(guest, action) { continue }
      if is_advised {
        at = game.station_of(guest)
        gap = belt_before[..5 * at + 10].find_last_where(tray => tray is none) else panic("no gap")
        given_up.push(GivenUpPiece { guest, at, tray: game.line.made.count - gap })
      }

      _ = game.hear(guest)
      given_up.retain(piece => piece.still_counts(game.line))
      expect game.line.given_up_by.count(giver => giver is not none) == given_up.size
      for piece in given_up {
        position = piece.position(game.line)
        expect game.line.given_up_by[position] == piece.at
        taker = game.board.suggested_to[position] else continue
        expect taker != piece.at or game.board.hoping_for(position).has(taker)
        fates.increment(if taker == piece.at { "an only hope" } else { "for another" })
      }
    }
  }

  expect fates.size == 2 and fates.all((_, count) => count >= 10)
}
