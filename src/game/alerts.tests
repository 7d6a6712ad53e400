import random

test "a station shows what's for its packer, and what a neighbor can't do without" {
  var game = game_with("white mint star, milk mint star, dark nut heart")
  expect game.enter(ann, "look") == """
    STATION 1: ann
    In reach:
      #03 white mint star      gone in 5
      #02 milk mint star       gone in 4  <- for you
      #01 dark nut heart       gone in 3  ! bob's only hope
      #00 -                    gone in 2
      #99 -                    gone in 1
    Order: 1 piece, 1+ mint
    Box: 1[ ]
      1 slot to fill; lacks 1 mint
    Suggested: pack #02 (enough to finish)

    """
}

test "taking one of two pieces makes the other an only hope, which is pointed out once" {
  var game = game_with("dark nut star, dark nut heart")
  alert = "! #01 dark nut heart, in your reach, is bob's only hope.\n"
  expect game.enter(ann, "take 2").ends_with(alert)
  expect not game.enter(ann, "eat").contains("only hope")
  expect game.hear(bob) == ""
}

test "someone who has left has no only hope" {
  var game = game_with("dark nut star")
  _ = game.enter(bob, "leave")
  expect not game.enter(ann, each("look", "board", "take 1")).contains("only hope")
}

test "a join points out the newcomer's only hope, and the only hopes in their reach" {
  var game = game_with("dark nut star")
  (guest, name) = each((ann, "ann"), (bob, "bob"))
  _ = game.enter(guest, "leave")
  _ = game.hear(ann)
  reply = game.enter(guest, "join {name}")
  heard = if guest == ann { reply } else { game.hear(ann) }
  expect heard.ends_with("! #01 dark nut star, in your reach, is bob's only hope.\n")
}

test "a piece that's suggested to a packer named `you` isn't offered to the other hopeful too" {
  var game = game_with("dark mint star")
  _ = game.enter(ann, "leave")
  expect game.enter(ann, "join you").contains("(suggested to you)")
  expect not game.enter(bob, "board").contains("suggested to you")
}

// What a packer should be told when a step brings a tray into reach.
fn Game.due_arrival(self, guest: GuestId) -> Text? {
  at = try @line.station_of(guest)
  mark = if @board.suggested_to[5 * at + 5] == at { "  <- for you" } else { "" }
  "> {view.tray(@line, 5 * at + 5)}{mark}"
}

test "through a long game, packers hear of each arrival and each new only hope, and of no other" {
  seed = each(0..6)
  var (game, guests) = long_game(seed, stations: 6, guests: 6)
  var rng = random.stream(seed, 1), alert_count = 0
  for _ in 0..1200 {
    actor = rng.below(6)
    action = game.likely_action(actor, edit rng)
    known = guests.map(guest => game.due_alerts(guest))
    if not game.try_to_act(actor, action) { continue }
    expect game.board == Board(game.line)
    for guest in guests {
      heard = game.hear(guest).lines().map(row => Text(row))
      news = game.due_alerts(guest).filter(alert => not known[guest].has(alert))
      expect heard.filter(row => row.starts_with("! ")) == news
      expect heard.first_where(row => row.starts_with("> "))
        == if action is :step { game.due_arrival(guest) } else { none }
      alert_count += news.size
    }
  }

  expect alert_count >= 20 and game.line.boxes_shipped >= 5
}
