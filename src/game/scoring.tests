// Examples come first, and then the slow model of a shift.
import random
import ../samples { wanting }

test "a neighbor hears who took their only hope, and can finish again if it's returned" {
  var game = game_with("dark nut star")
  _ = game.enter(ann, "take 1")
  expect game.hear(bob) == "* ann takes #01, which was bob's only hope!\n"
  expect game.enter(bob, "look").ends_with("Suggested: wait (the rest isn't on its way yet)\n")
  expect game.enter(ann, "return").starts_with("It rides on as #97 dark nut star.\n")
  expect game.enter(bob, "look").ends_with("Suggested: pack #97 (enough to finish)\n")
}

test "a box scores its pieces only during a shift, and each shift starts from 0" {
  var game = game_on("{"milk nut round, ".repeat(9)} white mint star, dark nut star")
  for input in ["pack 1", "ship"] { _ = game.enter(bob, input) }
  for input in ["pack 2", "shift 1", "ship"] { _ = game.enter(ann, input) }
  for _ in 0..2 { game.advance() }
  expect game.hear(bob).ends_with("""
    SHIFT OVER
    1. ann: score 1 (shipped 1, spared 0, snatched 0)
    2. bob: score 0 (shipped 0, spared 0, snatched 0)

    """)
  _ = game.enter(bob, "shift")
  expect game.enter(bob, "score").count("score 0 (shipped 0, spared 0, snatched 0)") == 2
}

test "taking an only hope that you share is announced, but isn't a snatch" {
  var game = game_with("dark mint star")
  _ = game.enter(ann, "shift")
  expect game.enter(ann, "take 1").contains("which was bob's only hope!")
  expect game.enter(ann, "score").contains("ann: score 0 (shipped 0, spared 0, snatched 0)")
}

const seed_without_dark = 56  // None of this kitchen's first six pieces is dark.

// Ann, Bob and Cy have just begun a shift. #01 is about to leave Ann's reach, and is Cy's only
// hope.
fn game_with_hope_for_cy(shift: Str = "shift") -> Game {
  (mint, dark) = (wanting([:filling(:mint)]), wanting([:coat(:dark)]))
  belt = "{"milk nut round, ".repeat(9)} dark nut star"
  var game = staffed_game([mint, mint, dark], belt, seed_without_dark)
  _ = game.enter(ann, shift)
  game
}

test "sparers are thanked in the order that they let it by, as last named, even if they've left" {
  var game = game_with_hope_for_cy()
  game.advance()
  (abe, cy_again) = (game.guests.add(), game.guests.add())
  _ = game.enter(bob, "leave")
  _ = game.enter(abe, "join abe 2")
  game.advance_by(5)
  for input in ["leave", "join ABE 2", "leave"] { _ = game.enter(abe, input) }
  _ = game.enter(cy, "leave")
  _ = game.enter(cy_again, "join CY 3")
  expect game.enter(cy_again, "take 1").contains("* CY takes #01, with thanks to ann and ABE.\n")
  expect game.enter(cy_again, "score") == """
    SHIFT: round 1 of 3, bell in 34
    1. ABE: score 1 (shipped 0, spared 1, snatched 0)
    1. ann: score 1 (shipped 0, spared 1, snatched 0)
    3. bob: score 0 (shipped 0, spared 0, snatched 0)
    3. CY: score 0 (shipped 0, spared 0, snatched 0)

    """
}

test "letting one piece by twice earns one spare" {
  var game = game_with_hope_for_cy()
  game.advance()
  for guest in [ann, bob] { _ = game.enter(guest, "leave") }
  _ = game.enter(ann, "join ann 2")
  game.advance_by(5)
  expect game.enter(cy, "take 1").contains("* cy takes #01, with thanks to ann.\n")
  expect game.enter(cy, "score").contains("ann: score 1 ")
}

test "a spare is lost if someone else takes the piece first, even to return it" {
  var game = game_with_hope_for_cy()
  game.advance_by(5)
  for input in ["take 1", "return"] { _ = game.enter(bob, input) }
  game.advance()
  expect game.enter(cy, "take 1").contains("* cy takes #01, with thanks to bob.\n")
}

test "a spare outlasts a bell, and one on a round's last step goes to who was there for it" {
  var game = game_with_hope_for_cy("shift 1")
  game.advance()
  expect game.enter(cy, "take 1").contains("* cy takes #01, with thanks to ann.\n")
}

test "a spare counts when it's no longer needed, and taking it can be a snatch too" {
  var game = game_with_hope_for_cy()
  game.advance()
  for guest in [bob, cy] { _ = game.enter(guest, "leave") }
  _ = game.enter(bob, "join bob 3")
  _ = game.enter(cy, "join cy 2")
  expect game.enter(cy, "take 1").starts_with(
    "* cy takes #01, which was bob's only hope!\n* cy takes #01, with thanks to ann.\n"
  )
  expect game.enter(cy, "score").contains("cy: score -2 ")
}

test "a spare doesn't carry over to the next shift" {
  var game = game_with_hope_for_cy("shift 1")
  game.advance_by(3)
  for guest in [ann, cy] { _ = game.enter(guest, "leave") }
  for input in ["join cy 2", "shift"] { _ = game.enter(cy, input) }
  expect not game.enter(cy, "take 1").contains("thanks")
}

test "a spare doesn't pass to a later piece that has the same tray number" {
  var game = game_with_hope_for_cy("shift 200")
  game.advance_by(106)
  expect not game.enter(cy, "take 1").contains("thanks")
}

// The slow model of a shift keeps a diary, and works out each answer from the whole of it. A tray
// is known by how many pieces had been made when it left the kitchen, which never repeats.
type Entry =
  | joined(name: Text)
  | shipped(name: Text, pieces: Int)
  | let_by(name: Text, tray: Int, hopefuls: List<Text>)
  | took(name: Text, tray: Int, hopefuls: List<Text>)

data Diary { starters: List<Text>, round_length: Int, steps: Int = 0, entries: List<Entry> = [] }

// `before` is the game just before a guest's action.
fn Diary.write(edit self, before: Game, guest: GuestId, action: Action) {
  line = before.line
  if action is :step {
    @steps += 1
    for row in before.board.rows {
      last = 5 * row.at + 9
      hopefuls = before.hopefuls(last, from: row.at + 1)
      @entries.push(:let_by(line.name_at(row.at), line.made.count - last, hopefuls))
    }
  }

  at = line.station_of(guest) else return
  name = line.name_at(at)
  position = match action {
    :ship => return @entries.push(:shipped(name, line.stations[at].carton.order.size))
    :pack(offset) => 5 * at + 4 + offset
    :move(:pick_up(number)) => (line.made.count - number).floor_mod(100)
    else => return
  }

  @entries.push(:took(name, line.made.count - position, before.hopefuls(position)))
}

// Who is thanked for this entry.
fn Diary.sparers(self, index: Size) -> List<Text> {
  :took(taker, tray, _) = @entries[index] else return []
  var sparers = List<Text>()
  for entry in @entries[..index] {
    if entry is :took(_, other, _) and other == tray { sparers.clear() }
    if entry is :let_by(name, other, hopefuls) and other == tray and is_among(taker, hopefuls) {
      sparers.push_unique(@last_typed(name))
    }
  }

  sparers
}

fn Diary.names(self) -> List<Text> {
  @starters + @entries.filter_map(entry => if entry is :joined(name) { copy name } else { none })
}

fn Diary.last_typed(self, name: Str) -> Text {
  @names().last_where(other => other.equals_no_case_ascii(name)) else panic("they never joined")
}

fn Diary.standings(self, present: [Text]) -> Text {
  thanked = List.filled_by(@entries.size, index => @sparers(index)).flat_map(names => names)
  var rows = List<(Int, Text, Text)>()
  for name in Set.of(@names().map(name => @last_typed(name))) {
    var boxes = List<Int>(), snatches = 0
    for entry in @entries {
      if entry is :shipped(who, pieces) and who.equals_no_case_ascii(name) { boxes.push(pieces) }
      if entry is :took(who, _, hopefuls) and who.equals_no_case_ascii(name) {
        if hopefuls.size > 0 and not is_among(who, hopefuls) { snatches += 1 }
      }
    }

    spares = thanked.count(other => other == name)
    if boxes.size + spares + snatches == 0 and not is_among(name, @starters + present) { continue }
    score = boxes.sum() + spares - 2 * snatches
    counts = "(shipped {boxes.size}, spared {spares}, snatched {snatches})"
    rows.push((-score, name.lower_ascii(), "{name}: score {score} {counts}"))
  }

  var text = if present.is_empty() or @steps == @starters.size * @round_length {
    "SHIFT OVER\n"
  } else {
    left = @round_length - @steps % @round_length
    "SHIFT: round {@steps / @round_length + 1} of {@starters.size}, bell in {left}\n"
  }

  for row in rows.sorted() {
    text.add("{1 + rows.count(other => other.0 < row.0)}. {row.2}\n")
  }

  text
}

test "through many shifts, the standings, thanks and bells are those of the slow model" {
  seed = each(0..4)
  var (game, guests) = long_game(seed, stations: 6, guests: 5)
  onlooker = game.guests.add()
  names: List<Text> = ["ann", "Ann", "bob", "BOB", "cy", "Cy", "Dee", "eve", "flo", "9"]
  var rng = random.stream(seed, 1), all_heard = ""
  for round_length in [30, 1, 7, 40, 2, 12, 25, 4, 18, 40] {
    for player, guest in guests {
      _ = game.enter(guest, "join {names[2 * player]}") catch _ { continue }
    }

    var diary = Diary { starters: game.names(), round_length }
    starter = guests.first_where(guest => game.line.station_of(guest) is not none)
    _ = game.enter(starter else panic("nobody joined"), "shift {round_length}")
    while game.shift is not none {
      for guest in guests + [onlooker] { _ = game.hear(guest) }

      // A player with no station calls again, so that they can join under any name.
      player = rng.below(guests.size)
      if game.line.station_of(guests[player]) is none {
        guests[player] = game.redial(guests[player])
      }

      actor = guests[player]
      action = game.greedy_action(actor, edit rng)
      before = game
      first_new = diary.entries.size
      if action is :join {
        name = names[rng.below(names.size)]
        _ = game.enter(actor, "join {name} {rng.between(1, 6)}") catch _ { continue }
        diary.entries.push(:joined(name))
      } else {
        if not game.try_to_act(actor, action) { continue }
        diary.write(before, actor, action)
      }

      heard = game.hear(onlooker)
      all_heard.add(heard)
      sparers = if diary.entries.size > first_new { diary.sparers(first_new) } else { [] }
      thanks = heard.lines().filter_map(row => row.cut_text("with thanks to ").1).join("")
      expect thanks == if sparers.is_empty() { "" } else { "{sparers.join(" and ")}." }

      standings = diary.standings(game.names())
      is_over = standings.starts_with("SHIFT OVER")
      expect game.enter(onlooker, "score") == standings and heard.ends_with(standings) == is_over

      has_rung = action is :step and diary.steps % round_length == 0 and not is_over
      expect heard.contains("* The bell rings") == has_rung
      for guest in guests {
        since_bell = game.hear(guest).cut_text("* The bell rings").1 else continue
        alerts = since_bell.lines().filter(row => row.starts_with("! ")).map(row => Text(row))
        expect alerts == game.due_alerts(guest)
      }
    }
  }

  for news in ["with thanks to", "ships box", "only hope!"] { expect all_heard.count(news) >= 3 }
}
