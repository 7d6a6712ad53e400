// These tests run the real main on a simulated network and clock.
import random
import tasks
import server/scenarios { checkpoint, close, send_sigterm, wait, write_bytes, write_bytes_until }

// Runs a scenario on a new server. Any packers have joined it in order, with an onlooker to watch
// them, and nobody has anything left to read.
fn with_server(stations: StationCount? = none, seed: Int = 1, packers: [Str] = [], scenario: fn()) {
  var settings: List<Text> = ["--listen", "127.0.0.1:8090", "--seed", "{seed}"]
  if stations is some(count) { settings += ["--stations", "{count}"] }
  scenarios.run(main, settings: settings, () => {
    for name in packers { _ = send(name, "join {name}") }
    for name in packers { _ = receive(name) }
    if not packers.is_empty() { _ = receive("onlooker") }
    scenario()
  })
}

// With seed 57, #36 is Bob's only hope, and about to leave Ann's reach.
fn with_ann_and_bob(seed: Int = 57, scenario: fn()) {
  with_server(seed: seed, packers: ["ann", "bob"], scenario)
}

const step = 4s  // at the belt's starting speed

// Sends a line on the named connection, and returns all that has arrived since the last call.
fn send(connection: Str, text: Str) -> Text {
  write_bytes(connection, "{text}\n", 1s).bytes().utf8_lossy()
}

fn receive(connection: Str) -> Text { write_bytes(connection, "", 100ms).bytes().utf8_lossy() }

// The advice in a reply.
fn suggestion_in(reply: Str) -> Str {
  (reply.cut_text("Suggested: ").1 else panic("nothing is suggested")).cut('\n').0
}

test "README.md's first box ships as shown, even if the belt steps twice first" with scenarios {
  steps = each(0, 1, 2)
  with_server(seed: 38293, () => {
    _ = receive("ann")
    expect send("ann", "join ann") == """
      * ann steps up to station 1.
      STATION 1: ann
      In reach:
        #40 milk nut square      gone in 5  <- for you
        #39 white toffee square  gone in 4  <- for you
        #38 milk nut square      gone in 3  <- for you
        #37 white nut round      gone in 2
        #36 white mint star      gone in 1
      Order: 3 pieces, 2+ milk, 2+ square, no mint, no matching fillings side by side
      Box: 1[ ] 2[ ] 3[ ]
        3 slots to fill; lacks 2 milk, 2 square
      Suggested: pack #38 #39 #40 (enough to finish)

      """
    wait(steps * step)
    expect receive("ann").count("> #") == steps
    expect send("ann", "fill") == """
      Packed #38 #39 #40.
      Box: 1[milk nut square] 2[white toffee square] 3[milk nut square]
        Ready! Type `ship`.

      """
    expect send("ann", "ship")
      .starts_with("* ann ships box 1! The belt is up to 17 steps a minute.\nSTATION 1: ann\n")
  })
}

test "players join and leave at will" with scenarios {
  with_server(stations: 3, () => {
    expect receive("ann").starts_with("DOWN THE CHOCOLATE BELT\n")
    expect send("ann", "leave") == "? You need a station first. Type `join NAME`.\n"
    expect send("ann", "join ann 2").starts_with("* ann steps up to station 2.\n")
    expect send("ann", "join anna").starts_with("? You have a station.")
    expect send("bob", "join ANN").ends_with("? Someone on the line has that name.\n")
    expect send("bob", "join bob 2") == "? Someone is at that station.\n"
    expect send("bob", "join bob 4") == "? The line isn't that long.\n"
    expect send("ann", "leave") == "* ann leaves station 2.\n"
    expect send("bob", "join bob 2\r").contains("* bob steps up to station 2.\n")
  })
}

test "players who join at once get a station each, until the line is full" with scenarios {
  with_server(stations: 3, () => {
    replies = simulate(only: [], () => tasks.map_index(4, i => send("p{i}", "join p{i}")))
    expect replies.count(reply => reply.contains("? Every station is taken.")) == 1
    for station in 1..=3 {
      expect [0, 1, 2, 3].count(i => replies[i].contains("p{i} steps up to station {station}")) == 1
    }
  })
}

test "a station is freed however its connection ends" with scenarios {
  with_server(stations: 3, () => {
    _ = send("ann", "join ann")
    wait(10m)
    _ = send("bob", "help")
    match each(0..4) {
      0 => close("ann")
      1 => expect send("ann", "quit").ends_with("Goodbye.\n")
      2 => expect send("ann", "x".repeat(600)).ends_with("That line is too long. Goodbye.\n")
      else => wait(6m)
    }

    expect receive("bob") == "* ann leaves station 1.\n"
  })
}

test "a typo is forgiven, but a web page can't play" with scenarios {
  with_server(stations: 3, () => {
    expect send("ann", "jion ann").ends_with("? That isn't a command. Try `help`.\n")
    expect write_bytes("page", "POST / HTTP/1.1\r\nHost: a\r\n\r\njoin page\n", 1s).is_closed()
    expect send("ann", "join ann").starts_with("* ann steps up to station 1.\n")
  })
}

test "a shutdown says goodbye, and doesn't wait for the players" with scenarios {
  with_server(stations: 3, () => {
    _ = send("ann", "join ann")
    since = checkpoint()
    send_sigterm()
    expect since.exit_codes() == [0]
    expect checkpoint().at - since.at < 1000
    expect receive("ann") == "The factory is closing. Goodbye.\n"
  })
}

test "the belt brings a tray every four seconds, and rests while the line is empty" with scenarios {
  with_server(stations: 3, () => {
    wait(1m)
    expect send("ann", "join ann").contains("In reach:\n  #15 ")
    wait(8s)
    arrivals = receive("ann")
    expect arrivals.lines().map(row => row.first_bytes(5)) == ["> #16", "> #17"]
    expect send("ann", "").contains("In reach:\n  #17 ")
  })
}

test "the board shows a ready box, and the belt eases 60 steps after it ships" with scenarios {
  with_ann_and_bob(seed: 123, () => {
    _ = send("ann", "fill")
    rows = send("ann", "board").lines().map(row => Text(row))
    expect rows[1].starts_with("1. ann: ") and rows[2] == "   ready to ship"
    expect rows[3].starts_with("2. bob: ")

    _ = send("ann", "ship")
    wait(4m)
    news = "* Nothing is shipping. The belt eases to 16 steps a minute.\n"
    expect receive("onlooker").ends_with("The belt is up to 17 steps a minute.\n{news}")
    for name in ["ann", "bob"] {
      // Each step brings one tray, and a step's news comes just before it.
      heard = receive(name)
      expect heard.count("Nothing is shipping") == 1 and heard.contains("{news}> #")
      expect heard.cut_text(news).0.count("> #") == 59
    }
  })
}

test "a piece taken upstream leaves an empty tray for the next station" with scenarios {
  with_server(stations: 3, () => {
    _ = send("ann", "join ann")
    _ = send("bob", "join bob")
    expect send("bob", "take 11") == "? That tray isn't in your reach.\n"
    expect send("ann", "take 11").contains("Hand: ")
    expect send("ann", "eat").starts_with("You eat the ")
    wait(4s)
    expect receive("bob").contains("> #11 -\n")
  })
}

test "the board counts a piece that's dropped and one that's eaten" with scenarios {
  with_ann_and_bob(() => {
    _ = send("ann", "t 37")
    expect send("ann", "drop").starts_with("The dark mint heart rolls under the belt.\n")
    _ = send("ann", "t 38")
    expect send("ann", "eat").starts_with("You eat the white toffee round. Nobody saw.\n")
    expect send("ann", "b")
      .ends_with("\n45 made = 43 on the belt + 0 held + 0 boxed + 1 eaten + 1 on the floor\n")
  })
}

test "a full box takes another piece only in exchange for one" with scenarios {
  with_ann_and_bob(() => {
    for tray in 36..=39 { _ = send("ann", "p {tray}") }
    expect send("ann", "p 40") == "? Your box is full. Name a slot to exchange with.\n"
    reply = send("ann", "p 40 1")
    expect reply.contains("Box: 1[milk mint square] ")
    expect reply.contains("\nHand: dark toffee round\n")
    expect send("ann", "r").starts_with("It rides on as #36 dark toffee round.\n")
  })
}

test "a piece stays in the hand if there's no empty tray to return it to" with scenarios {
  with_ann_and_bob(() => {
    _ = send("ann", "t 36")
    wait(step)
    expect receive("ann").count("> #") == 1
    expect send("ann", "r") == "? There's no empty tray in your reach.\n"
    expect send("ann", "l").contains("\nHand: dark toffee round\n")
  })
}

test "a pack that's refused leaves the piece on the belt" with scenarios {
  with_server(stations: 3, () => {
    _ = send("ann", "join ann")
    before = send("ann", "look")
    expect send("ann", "pack 11 9") == "? Your box doesn't have that slot.\n"
    expect send("ann", "look") == before
    expect not send("ann", "pack 11 2").contains("Hand:")
    expect send("ann", "pack 12 2").contains("Hand:")
    expect send("ann", "eat 2") == "? Your hand is full.\n"
  })
}

test "packers talk to everyone, and onlookers only listen" with scenarios {
  with_server(stations: 3, () => {
    _ = send("ann", "join ann")
    expect send("cy", "say hi").ends_with("? You need a station first. Type `join NAME`.\n")
    expect send("ann", "say Hands off #12") == "<ann> Hands off #12\n"
    expect receive("cy") == "<ann> Hands off #12\n"
  })
}

test "quiet turns arrivals off and on again" with scenarios {
  with_server(stations: 3, () => {
    _ = send("ann", "join ann\nquiet")
    wait(10s)
    expect not send("ann", "quiet").contains("> #")
    wait(4s)
    expect receive("ann").contains("> #")
  })
}

test "quiet says which way it has turned, and ? is short for help" with scenarios {
  with_ann_and_bob(() => {
    expect send("ann", "quiet") == "You won't see trays arrive. Press Enter to look.\n"
    expect send("ann", "quiet") == "You'll see each tray arrive.\n"
    help = send("ann", "help")
    expect help.starts_with("join NAME") and send("ann", "?") == help
  })
}

test "a flood is slowed, and holds nobody else up" with scenarios {
  with_server(stations: 3, () => {
    _ = receive("bob")
    _ = receive("ann")
    wait(5s)  // Ann saves up a whole burst.
    _ = write_bytes("ann", "join ann\n" + "say hi\n".repeat(300), 100ms)
    early = send("bob", "join bob")
    expect early.contains("STATION 2: bob") and early.count("<ann> hi") < 150
    wait(10s)
    expect early.count("<ann> hi") + receive("bob").count("<ann> hi") == 300
  })
}

test "a flood is no faster however it's split among connections, one after another" with scenarios {
  noise = each("say hi\nsay hi\n", "leave\njoin ann\n")
  calls = each(1, 3, 30, 150)
  with_server(stations: 3, () => {
    _ = receive("bob")
    since = checkpoint()
    for call in 0..calls {
      lines = "join ann\n{noise.repeat(150 / calls - 1)}quit\n"
      expect write_bytes_until("call {call}", lines, 20s, reply => reply.is_closed()).is_closed()
    }

    ms = checkpoint().at - since.at
    heard = receive("bob").lines().size
    expect heard == 300 and heard <= 100 + 20 * ms / 1000
  })
}

const long_speech = "say {"x".repeat(500)}\n"

// Sends these lines, and reads all that arrives for this long.
fn send_and_listen(connection: Str, lines: Str, span: Duration) -> Text {
  write_bytes_until(connection, lines, span, _ => false).bytes().utf8_lossy()
}

test "whatever a packer is typing, they hear all of the others' talk, and stay" with scenarios {
  // 140 whole lines are enough to be slowed.
  typing = each("", "x", "look\n", "swap 1 2\n", "ship\n", "typo\n").repeat(each(1, 140))
  with_server(stations: 3, () => {
    for i in 0..3 { _ = send("p{i}", "join p{i}") }
    wait(5s)
    heard = tasks.map_index(3, i => {
      if i == 0 { return send_and_listen("p0", typing, 3s) }
      wait(1s)
      send_and_listen("p{i}", long_speech.repeat(90), 2s)
    })

    expect heard[0].count("> xxx") == 180
    expect send("p1", "board").contains("Free stations: none\n")
  })
}

test "a packer whose link stalls for a moment isn't put out by the others' talk" with scenarios {
  with_server(stations: 3, () => {
    for i in 0..3 { _ = send("p{i}", "join p{i}") }
    wait(5s)
    _ = tasks.map_index(2, i => send_and_listen("p{i}", long_speech.repeat(160), 4s))
    _ = receive("p2")
    expect send("p2", "look").contains("STATION 3: p2\n")
  })
}

test "a packer who stops reading is dropped, and the others carry on" with scenarios {
  with_server(stations: 3, () => {
    _ = send("bob", "join bob")
    _ = send("ann", "join ann")
    for _ in 0..500 {
      expect send("ann", "say {"x".repeat(500)}").contains("<ann> x")
    }

    wait(1m)
    expect send("ann", "board").contains("Free stations: 1 3\n")
  })
}

// Does what the board suggests for five minutes, and tries to ship whether or not the box is ready.
fn follow_the_board(name: Str, seed: Int) -> Int {
  var rng = random.new(seed), boxes = 0
  _ = send(name, "join {name}\nquiet")
  for _ in 0..150 {
    sight = send(name, "look")
    var moves = "swap {rng.between(1, 6)} {rng.between(1, 3)}"
    for row in sight.lines() {
      if row.contains("<- for you") { moves = "pack {row.trim().first_bytes(3)}" }
    }

    if sight.cut_text("give up the ").1 is some(rest) {
      piece = rest.cut(',').0.cut('(').0.trim()
      moves = "eat {sight.cut_text("[{piece}]").0.last_bytes(1)}"
    }

    has_shipped = send(name, "ship").contains("* {name} ships box")
    expect has_shipped == sight.contains("Ready!")
    if has_shipped { boxes += 1 } else { _ = send(name, moves) }
    wait(1700ms)
  }

  boxes
}

test "packers who follow the board at the same time all ship boxes" with scenarios {
  with_server(stations: 3, () => {
    boxes = tasks.map_index(3, i => follow_the_board("p{i}", i))
    expect boxes.all(count => count > 0)

    speed = 15 + 2 * boxes.sum()
    expect send("p0", "board\nquiet")
      .contains("{boxes.sum()} boxes shipped, {speed} steps a minute")
    wait(1m)
    expect (receive("p0").count("> #") - speed).abs() <= 1
  })
}

const both_at_zero = """
  1. ann: score 0 (shipped 0, spared 0, snatched 0)
  1. bob: score 0 (shipped 0, spared 0, snatched 0)

  """

test "a packer starts a shift, unless one is under way" with scenarios {
  with_ann_and_bob(() => {
    expect send("onlooker", "score") == "No shift yet.\n"
    expect send("onlooker", "shift") == "? You need a station first. Type `join NAME`.\n"
    for steps in ["0", "201", "x"] {
      expect send("ann", "shift {steps}").starts_with("? That isn't a number you can use there.")
    }

    news = "* ann starts a shift: 2 rounds of 2 steps.\n"
    expect send("ann", "shift 2") == news and receive("bob") == news and receive("onlooker") == news
    expect send("bob", "shift") == "? A shift is already under way.\n"
    expect send("onlooker", "score") == "SHIFT: round 1 of 2, bell in 2\n{both_at_zero}"
  })
}

test "packers bring their hand and box at a bell, and stay put at the last" with scenarios {
  with_ann_and_bob(() => {
    for input in ["shift 2", "pack 40", "take 39"] { _ = send("ann", input) }
    wait(2 * step)
    bell = "* The bell rings: round 2 of 2.\n"
    expect receive("onlooker").ends_with(bell)
    (ann, bob) = (receive("ann"), receive("bob"))
    expect bob.contains("{bell}STATION 1: bob\nIn reach:\n  #42 ") and bob.contains("\n  #38 ")
    expect bob.contains("Order: 3 pieces") and bob.contains("Box: 1[ ] 2[ ] 3[ ]\n")
    expect ann.contains("{bell}STATION 2: ann\nIn reach:\n  #37 ") and ann.contains("\n  #33 ")
    expect ann.contains("Order: 4 pieces") and ann.contains("Box: 1[milk mint square] 2[ ] ")
    expect ann.contains("Hand: milk toffee star\n")

    wait(2 * step)
    for name in ["ann", "bob", "onlooker"] {
      heard = receive(name)
      expect heard.ends_with("SHIFT OVER\n{both_at_zero}")
      expect not heard.contains("bell") and not heard.contains("STATION")
    }

    expect send("bob", "look").starts_with("STATION 1: bob\n")
  })
}

test "bells move packers toward the kitchen, past the free stations" with scenarios {
  with_ann_and_bob(() => {
    _ = send("cy", "join cy 5")
    expect send("ann", "shift 1").ends_with("* ann starts a shift: 3 rounds of 1 step.\n")
    for names in [["bob", "cy", "ann"], ["cy", "ann", "bob"]] {
      wait(step)
      for i, station in [1, 2, 5] {
        expect receive(names[i]).contains("STATION {station}: {names[i]}\n")
      }
    }

    expect not receive("onlooker").contains("SHIFT OVER")
    wait(step)
    expect receive("onlooker").starts_with("SHIFT OVER\n")
  })
}

test "each snatch costs 2, unless it's refused, and returning it refunds nothing" with scenarios {
  with_ann_and_bob(() => {
    _ = send("ann", "shift")
    expect send("ann", "pack 36 9") == "? Your box doesn't have that slot.\n"
    expect send("ann", "score").ends_with(both_at_zero)
    for input in ["take 36", "return"] {
      _ = send("ann", input)
      expect send("ann", "score").ends_with("2. ann: score -2 (shipped 0, spared 0, snatched 1)\n")
    }

    _ = send("ann", "take 36")
    expect send("ann", "score") == """
      SHIFT: round 1 of 2, bell in 40
      1. bob: score 0 (shipped 0, spared 0, snatched 0)
      2. ann: score -4 (shipped 0, spared 0, snatched 2)

      """
  })
}

test "a score outlasts its connection, and the standings outlast their shift" with scenarios {
  with_ann_and_bob(() => {
    for input in ["shift", "take 36"] { _ = send("ann", input) }
    close("ann")
    expect send("ann again", "join ANN 4").contains("STATION 4: ANN\n")
    _ = send("cy", "join cy")
    for name in ["cy", "ann again"] { _ = send(name, "leave") }
    standings = """
      SHIFT OVER
      1. bob: score 0 (shipped 0, spared 0, snatched 0)
      2. ANN: score -2 (shipped 0, spared 0, snatched 1)

      """
    expect send("bob", "leave").ends_with(standings)
    for name in ["cy", "ann again", "onlooker"] { expect receive(name).ends_with(standings) }

    _ = send("cy", each("join cy", "join Ann"))
    expect send("cy", "score") == standings
  })
}

test "a spare and a shipped box both score" with scenarios {
  with_ann_and_bob(() => {
    _ = send("ann", "shift")
    for input in ["pack 35 1", "pack 33 2"] { _ = send("bob", input) }
    wait(step)
    thanks = "* bob takes #36, with thanks to ann.\n"
    expect send("bob", "pack 36 9").ends_with("? Your box doesn't have that slot.\n")
    expect send("bob", "pack 36 3").starts_with(thanks)
    for name in ["ann", "onlooker"] { expect receive(name).count(thanks) == 1 }
    _ = send("bob", "ship")
    expect send("bob", "score") == """
      SHIFT: round 1 of 2, bell in 39
      1. bob: score 3 (shipped 1, spared 0, snatched 0)
      2. ann: score 1 (shipped 0, spared 1, snatched 0)

      """
  })
}

test "a spare counts once, and only if the piece was let by in the shift" with scenarios {
  spares = each(0, 1)
  with_ann_and_bob(() => {
    if spares == 1 { _ = send("ann", "shift") }
    wait(step)
    if spares == 0 { _ = send("ann", "shift") }
    for input in ["take 36", "return", "take 36"] { expect not send("bob", input).contains("? ") }
    heard = send("ann", "score")
    expect heard.count("with thanks to ann") == spares
    expect heard.contains("ann: score {spares} (shipped 0, spared {spares}, snatched 0)\n")
  })
}

test "packers who ask for a shift at once start just one, and all hear which" with scenarios {
  with_server(stations: 3, () => {
    for i in 0..3 { _ = send("p{i}", "join p{i}") }
    replies = simulate(only: [], () => tasks.map_index(3, i => send("p{i}", "shift {i + 10}")))
    expect replies.count(reply => reply.contains("? A shift is already under way.")) == 2
    first = replies.find_where(reply => not reply.contains("? ")) else panic("all were refused")
    for i, reply in replies {
      heard = reply + receive("p{i}")
      expect heard.count("starts a shift") == 1
      expect heard.contains("* p{first} starts a shift: 3 rounds of {first + 10} steps.\n")
    }
  })
}

const nothing_to_pack = "? There's nothing to pack.\n"

const anns_filled_box = """
  Box: 1[white toffee round] 2[milk toffee star] 3[milk mint square] 4[ ]
    1 slot to fill; lacks 1 milk, 1 round; slots 1 and 2 match in filling
  Suggested: wait (the rest isn't on its way yet)

  """

test "fill packs what's suggested, and then has nothing to pack" with scenarios {
  with_ann_and_bob(() => {
    expect send("ann", "help").contains("\nfill (f) ")
    expect send("ann", "fill") == "Packed #38 #39 #40.\n{anns_filled_box}"
    expect send("ann", "fill") == nothing_to_pack
  })
}

test "fill packs around a piece that's already in the box" with scenarios {
  with_ann_and_bob(() => {
    _ = send("ann", "pack 39 2")
    expect send("ann", "f") == "Packed #38 #40.\n{anns_filled_box}"
  })
}

test "fill needs a station and an empty hand" with scenarios {
  with_ann_and_bob(() => {
    expect send("onlooker", "fill") == "? You need a station first. Type `join NAME`.\n"
    expect send("ann", "fill 38") == "? That isn't a command. Try `help`.\n"
    _ = send("ann", "take 37")
    expect send("ann", "fill") == "? Your hand is full.\n"
    expect send("ann", "return").contains("Box: 1[ ] 2[ ] 3[ ] 4[ ]\n")
    expect send("ann", "fill").starts_with("Packed #38 #39 #40.\n")
  })
}

test "fill stops at a full box, even if more is suggested" with scenarios {
  with_ann_and_bob(() => {
    for tray in 36..=38 { _ = send("ann", "pack {tray}") }
    expect send("ann", "fill").starts_with("""
      Packed #39.
      Box: 1[dark toffee round] 2[dark mint heart] 3[white toffee round] 4[milk toffee star]

      """)
    expect send("ann", "look").contains("#40 milk mint square     gone in 5  <- for you")
    expect send("ann", "fill") == nothing_to_pack
  })
}

test "a piece that fill packs earns its spare, and the thanks come first" with scenarios {
  with_ann_and_bob(() => {
    _ = send("ann", "shift")
    wait(step)
    for name in ["ann", "bob", "onlooker"] { _ = receive(name) }
    thanks = "* bob takes #36, with thanks to ann.\n"
    expect send("bob", "fill") == thanks + """
      Packed #33 #35 #36.
      Box: 1[dark cherry square] 2[milk toffee round] 3[dark toffee round]
        slots 2 and 3 match in filling
      Suggested: arrange what's at hand (enough to finish)

      """
    for name in ["ann", "onlooker"] { expect receive(name) == thanks }
    expect send("bob", "score").ends_with("""
      1. ann: score 1 (shipped 0, spared 1, snatched 0)
      2. bob: score 0 (shipped 0, spared 0, snatched 0)

      """)
  })
}

test "fill leaves a piece that becomes a neighbor's only hope partway through" with scenarios {
  with_ann_and_bob(seed: 153, () => {
    expect send("ann", "shift\nlook").contains("Suggested: pack #36 #37 #38 #40 (")
    reply = send("ann", "fill")
    expect reply.starts_with("Packed #36 #37 #40.\nBox: ")
    expect reply.ends_with("""
      Suggested: wait (the rest is spoken for)
      ! #38 milk mint heart, in your reach, is bob's only hope.

      """)
    expect send("ann", "score").ends_with(both_at_zero)
  })
}

test "fill doesn't ship the box that it finishes" with scenarios {
  with_ann_and_bob(seed: 123, () => {
    _ = send("ann", "shift")
    reply = send("ann", "fill")
    expect reply.starts_with("Packed #36 #37 #38 #39.\nBox: ")
    expect reply.ends_with("  Ready! Type `ship`.\n")
    expect send("ann", "board").starts_with("THE BOARD: 0 boxes shipped, 15 steps a minute\n")
    expect send("ann", "score").ends_with(both_at_zero)
    expect send("ann", "ship").contains("The belt is up to 17 steps a minute.")
    expect send("ann", "score").contains("1. ann: score 4 ")
  })
}

test "a neighbor who acts at the same time comes before a fill or after it" with scenarios {
  with_ann_and_bob(seed: 153, () => {
    wait(1s)  // Bob saves up enough for two lines at once.
    inputs = [("ann", "fill"), ("bob", "fill\nleave")]
    replies = simulate(only: [], () => tasks.map(inputs, ((name, input)) => send(name, input)))
    heard = replies[0] + receive("ann")
    departure = "* bob leaves station 2.\n"
    if heard.starts_with(departure) {
      expect heard.starts_with("{departure}Packed #36 #37 #38 #40.\n")
    } else {
      expect heard.starts_with("Packed #36 #37 #40.\n")
      expect heard.ends_with("is bob's only hope.\n{departure}")
    }
  })
}

const kept_for_ann = "? That station is kept for ann.\n"

test "a packer whose connection drops in a shift comes back to their box" with scenarios {
  with_server(seed: 123, packers: ["ann", "bob", "cy"], () => {
    for input in ["shift", "fill"] { _ = send("ann", input) }
    close("ann")
    expect receive("bob").ends_with("* ann leaves station 1.\n")
    expect send("bob", "board").contains("Free stations: 4 5 6 7 8\n")
    _ = send("bob", "leave")
    expect send("bob", "join bob 1") == kept_for_ann
    expect send("bob", "join bob").contains("STATION 2: bob\n")

    sight = send("ann again", "join ANN")
    expect sight.contains("STATION 1: ANN\n") and sight.contains("Ready!")
    _ = send("ann again", "ship")
    standings = send("ann again", "score")
    expect standings.contains("ANN: score 4 ") and standings.contains("bob: score 0 ")
  })
}

test "bells pass a kept station by, and it's free once the shift ends" with scenarios {
  with_server(seed: 123, packers: ["ann", "bob", "cy"], () => {
    for input in ["shift 1", "fill", "leave"] { _ = send("ann", input) }
    wait(step)
    expect receive("cy").contains("STATION 2: cy\n") and receive("bob").contains("STATION 3: bob\n")
    expect send("di", "join di 1").ends_with(kept_for_ann)
    wait(2 * step)
    expect receive("di").contains("SHIFT OVER\n")
    sight = send("di", "join di")
    expect sight.contains("STATION 1: di\n") and sight.contains("Ready!")
  })
}

test "joining elsewhere frees a kept station, and none is kept for a latecomer" with scenarios {
  with_server(seed: 123, packers: ["ann", "bob", "cy"], () => {
    for input in ["shift", "fill", "leave", "join ann 5"] { _ = send("ann", input) }
    sight = send("di", "join di")
    expect sight.contains("STATION 1: di\n") and sight.contains("Ready!")
    _ = send("di", "leave")
    expect send("di", "board").contains("Free stations: 1 4 6 7 8\n")
  })
}

test "a rival who races a packer's hang-up and return never gets their station" with scenarios {
  with_ann_and_bob(seed: 123, () => {
    for input in ["shift", "fill"] { _ = send("ann", input) }
    inputs = [("ann", "quit"), ("onlooker", "join di 1"), ("ann again", "join ann")]
    _ = simulate(only: [], () => tasks.map(inputs, ((name, input)) => send(name, input)))
    _ = send("ann again", "join ann")  // Her first try may have come before the hang-up.
    sight = send("ann again", "look")
    expect sight.contains("STATION 1: ann\n") and sight.contains("Ready!")
    expect not receive("bob").contains("di steps up")
  })
}

test "a connection that has played in a shift can't join it under another name" with scenarios {
  with_server(seed: 57, packers: ["ann", "bob", "cy"], () => {
    for input in ["shift", "leave"] { _ = send("ann", input) }
    expect send("ann", "board").contains("Free stations: 1 4 5 6 7 8\n")
    refusal = "? You're ann until this shift ends.\n"
    for input in ["join x 1", "join bob 2"] { expect send("ann", input) == refusal }
    _ = send("bob", "leave")
    expect receive("ann") == "* bob leaves station 2.\n"
    expect send("ann", "join bob 2") == refusal
    expect send("ann", "join ANN 2").starts_with("* ANN steps up to station 2.\n")
  })
}

test "a connection can change its name between shifts" with scenarios {
  with_server(seed: 57, packers: ["ann", "bob", "cy"], () => {
    _ = send("ann", "leave")
    expect send("ann", "join x").starts_with("* x steps up to station 1.\n")
    for input in ["shift 1", "leave"] { _ = send("ann", input) }
    expect send("ann", "join ann") == "? You're x until this shift ends.\n"
    wait(3 * step)
    expect receive("ann").contains("SHIFT OVER\n")
    expect send("ann", "join ann").starts_with("* ann steps up to station 1.\n")
  })
}

test "a piece that's returned on the board's advice isn't suggested again" with scenarios {
  with_server(seed: 4814, packers: ["ann", "bob", "cy"], () => {
    _ = send("bob", "fill")
    held = send("bob", "lift 3")
    expect held.contains("Hand: dark toffee heart\n")
    expect suggestion_in(held).contains("give up the dark toffee heart")

    reply = send("bob", "return")
    expect reply.starts_with("It rides on as #31 dark toffee heart.\n")
    expect suggestion_in(reply).ends_with("(enough to finish)")
    expect not suggestion_in(reply).contains("#31")
    _ = send("bob", "fill")
    expect send("bob", "look").contains("\n  #31 dark toffee heart ")
  })
}

test "a bell doesn't forget what a packer who's alone gave up" with scenarios {
  with_ann_and_bob(seed: 83, () => {
    _ = send("ann", "shift 1")
    _ = send("bob", "leave")
    _ = send("ann", "fill")
    expect suggestion_in(send("ann", "take 40")).contains("give up the milk toffee round")
    expect send("ann", "return").starts_with("It rides on as #37 milk toffee round.\n")
    _ = send("ann", "eat 1")
    wait(step)
    heard = receive("ann")
    expect heard.contains("* The bell rings: round 2 of 2.\nSTATION 1: ann\n")
    expect suggestion_in(heard) == "pack #41 #42 #45 (enough to finish)"
  })
}

test "a piece that's returned without that advice is suggested again" with scenarios {
  with_ann_and_bob(() => {
    expect not send("ann", "take 39").contains("give up")
    expect suggestion_in(send("ann", "return")).starts_with("pack #38 #39 #40 (")
  })
}

test "a packer who holds the piece that finishes their box isn't told to wait" with scenarios {
  with_server(seed: 4763, packers: ["ann"], () => {
    for tray in [40, 38, 39] { _ = send("ann", "pack {tray}") }
    expect suggestion_in(send("ann", "take 37"))
      == "give up the milk cherry square, arrange what's at hand (enough to finish)"
    for input in ["put 1", "swap 2 3"] { _ = send("ann", input) }
    expect send("ann", "ship").starts_with("* ann ships box 1!")
  })
}
