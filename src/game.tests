import ./command
import ./samples { line_with, wanting }

const ann = 0
const bob = 1

// Ann wants a mint and Bob a dark piece. `in_reach` is what Ann can reach, and milk nuts follow it.
fn game_with(in_reach: Str) -> Game {
  orders = [wanting([:filling(:mint)]), wanting([:coat(:dark)])]
  var game = Game(line_with(orders, "milk nut round, ".repeat(5) + in_reach), Kitchen(1))
  for _ in orders { _ = game.guests.add() }
  game
}

fn Game.hear(edit self, guest: GuestId) -> Text { @guests.take_outbox(guest).text }

fn Game.enter(edit self, guest: GuestId, input: Str) -> Text {
  var tx = Tx.for_test()
  @run(edit tx, guest, command.parse(input))
  @hear(guest)
}

test "a station shows what's for its packer, and what a neighbor can't do without" {
  var game = game_with("white mint star, milk mint star, dark nut heart")
  expect game.enter(ann, "look") == """
    STATION 1: ann
    In reach:
      #03 white mint star      gone in 5
      #02 milk mint star       gone in 4  <- for you
      #01 dark nut heart       gone in 3  ! bob's only hope
      #00 -                    gone in 2
      #99 -                    gone in 1
    Order: 1 piece, 1+ mint
    Box: 1[ ]
      1 slot to fill; lacks 1 mint
    Suggested: pack #02 (enough to finish)

    """
}

test "taking one of two pieces makes the other an only hope, which is pointed out once" {
  var game = game_with("dark nut star, dark nut heart")
  alert = "! #01 dark nut heart, in your reach, is bob's only hope.\n"
  expect game.enter(ann, "take 2").ends_with(alert)
  expect not game.enter(ann, "eat").contains("only hope")
  expect game.hear(bob) == ""
}

test "a neighbor hears who took their only hope, and can finish again if it's returned" {
  var game = game_with("dark nut star")
  _ = game.enter(ann, "take 1")
  expect game.hear(bob) == "* ann takes #01, which was bob's only hope!\n"
  expect game.enter(bob, "look").ends_with("Suggested: wait (the rest isn't on its way yet)\n")
  expect game.enter(ann, "return").starts_with("It rides on as #97 dark nut star.\n")
  expect game.enter(bob, "look").ends_with("Suggested: pack #97 (enough to finish)\n")
}

test "someone who has left has no only hope" {
  var game = game_with("dark nut star")
  _ = game.enter(bob, "leave")
  expect not game.enter(ann, each("look", "board", "take 1")).contains("only hope")
}

type Slot = Int where 0 <= it <= 6
type Action = step | join | leave | ship | look | board | pack(offset: Slot) | move(Move)
type Player = Int where 0 <= it <= 2

fn Game.act(edit self, guest: Player, action: Action) {
  var tx = Tx.for_test()
  request: Command = match action {
    :step => return @step(edit tx)
    :join => :join("p{guest}", none)
    :leave => :leave
    :ship => :ship
    :look => :look
    :board => :board
    :pack(offset) => :move(:pack(@line.tray_number(5 * @station_of(guest) + 4 + offset), none))
    :move(move) => :move(move)
  }

  @run(edit tx, guest, request)
}

test "whatever players do, nothing panics and the board is up to date" (
  actions: List<(Player, Action)>,
) {
  var game =
    game_with("white mint star, milk mint star, dark nut heart, milk nut star, dark mint star")
  _ = game.guests.add()
  for (guest, action) in actions {
    var draft = game
    draft.act(guest, action) catch _ { continue }
    game = draft
    expect game.board == Board(game.line)
    expect game.line.is_staffed() or game.alerts.is_empty()
  }
}
