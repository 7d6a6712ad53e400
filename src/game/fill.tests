// Examples come first, and then the slow model of `fill`.
import random
import ../carton { Order, Want }
import ../samples { wanting }

test "fill doesn't reach for a piece that's on its way, and a full hand is refused first" {
  var game = game_on("white mint star, {"milk nut round, ".repeat(4)} milk nut star")
  expect game.enter(ann, "look").ends_with("Suggested: pack #06 (enough to finish)\n")
  expect game.enter(ann, "fill") fails :nothing_to_pack
  _ = game.enter(ann, "take 1")
  expect game.enter(ann, "fill") fails :hand_full
}

test "fill takes a shared only hope that's suggested to you, which is news but no snatch" {
  var game = game_with("dark mint star")
  _ = game.enter(ann, "shift")
  news = "* ann takes #01, which was bob's only hope!\n"
  expect game.enter(ann, "fill").starts_with("{news}Packed #01.\n")
  expect game.hear(bob).ends_with(news)
  expect game.enter(ann, "score").contains("ann: score 0 (shipped 0, spared 0, snatched 0)")
}

test "fill sends no alert for an only hope that came and went between its pieces" {
  mint = Want { count: 2, quality: :filling(:mint) }
  orders = [Order { size: 2, wants: [mint] }, wanting([:coat(:dark)])]
  belt = "{"milk nut round, ".repeat(5)} dark mint star, dark mint heart"
  var game = staffed_game(orders, belt)
  expect game.enter(ann, "fill") == """
    * ann takes #02, which was bob's only hope!
    Packed #01 #02.
    Box: 1[dark mint heart] 2[dark mint star]
      Ready! Type `ship`.

    """
}

// The slow model of `fill` is a packer who reads their station again before each `pack`. It returns
// the trays that they packed, and what they heard in reply.
fn Game.fill_by_hand(edit self, guest: GuestId) -> (List<Text>, Text) {
  var trays = List<Text>(), heard = ""
  loop {
    sight = @enter(guest, "look")
    listed = sight.cut_text("Suggested: pack ").1 else break
    labels = listed.words().filter(word => word.starts_with("#")).map(word => word.first_bytes(3))
    tray = labels.first_where(label => sight.contains("\n  {label} ")) else break
    if not sight.contains("[ ]") { break }
    heard.add(@enter(guest, "pack {tray}"))
    trays.push(tray)
  }

  (trays, heard)
}

// Makes a packer with an empty hand type `fill`, checks it against the slow model, and returns what
// they heard.
fn Game.check_fill(edit self, packer: GuestId, guests: [GuestId]) -> Text {
  for guest in guests { _ = @hear(guest) }
  before = self
  var model = copy self
  (trays, replies) = model.fill_by_hand(packer)
  if trays.is_empty() {
    expect @enter(packer, "fill") fails :nothing_to_pack
    return ""
  }

  reply = @enter(packer, "fill")
  expect @line.belt == model.line.belt and @line.stations == model.line.stations
  for guest in guests {
    by_hand = if guest == packer { replies } else { model.hear(guest) }
    var due = by_hand.lines().filter(row => row.starts_with("* ")).map(row => Text(row))
    if guest == packer {
      due.push("Packed {trays.join(" ")}.")
      due.push(station_view.bench(model.line, model.board, model.station_of(packer)))
    }

    due += model.due_alerts(guest).filter(alert => not before.due_alerts(guest).has(alert))
    heard = if guest == packer { reply } else { @hear(guest) }
    expect heard == due.map(row => "{row}\n").join("")
  }

  expect @standings() == model.standings()
  reply
}

// Plays a long game in which each `fill` is checked, and returns all the replies to them.
fn play_with_fill(seed: Int, is_scored: Bool) -> Text {
  var (game, guests) = long_game(seed, stations: 6, guests: 7)
  var rng = random.stream(seed, 1), replies = ""
  for _ in 0..2000 {
    actor = rng.below(guests.size)
    var action = game.greedy_action(actor, edit rng)
    if action is :pack(_) and is_scored and game.shift is none { action = :shift }
    if action is :pack(_) | :move(:swap_slots(_, _)) {
      // Packers dawdle, so that several pieces come into reach.
      if rng.chance(0.5) { replies.add(game.check_fill(actor, guests)) }
      if action is :pack(_) { continue }
    }

    _ = game.try_to_act(actor, action)
  }

  replies
}

test "through long games, fill does what reading the suggestion before each pack would" {
  is_scored = each(false, true)
  replies = List.filled_by(4, seed => play_with_fill(seed, is_scored)).join("")
  expect replies.lines().count(row => row.starts_with("Packed") and row.count("#") > 1) >= 40
  expect replies.contains("\n! ") and replies.contains("only hope!")
  expect replies.contains("with thanks to") == is_scored
}
