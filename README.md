# Down the Chocolate Belt

A shared packing line, played over TCP with any line-by-line client. Chocolates ride past a row of
stations, and each one that you take is one that the people farther along can't have.

    stet build
    tmp/main --listen 127.0.0.1:9000

Each player then runs `nc 127.0.0.1 9000`. `--stations N` sets the length of the line (1 to 19, and
8 by default), and `--seed N` makes the kitchen's luck repeatable. There are no accounts, and
nothing is saved.

## Playing

Type `join ann` to take a station, and press Enter to look at it again. With `--seed 57`, once bob
has joined too:

    STATION 1: ann
    In reach:
      #40 milk mint square     gone in 5  <- for you
      #39 milk toffee star     gone in 4  <- for you
      #38 white toffee round   gone in 3  <- for you
      #37 dark mint heart      gone in 2
      #36 dark toffee round    gone in 1  ! bob's only hope
    Order: 4 pieces, 3+ milk, 2+ round, no nut, no matching fillings side by side
    Box: 1[ ] 2[ ] 3[ ] 4[ ]
      4 slots to fill; lacks 3 milk, 2 round
    Suggested: pack #38 #39 #40 (the rest isn't on its way yet)

"3+ milk" means at least three milk pieces.
You reach five trays, and "gone in" counts steps of the belt. A tray keeps its number as it moves.

| Type | To |
|-|-|
| `pack 40`, `pack 40 2` | move the piece on tray 40 to your box's first empty slot, or to slot 2 |
| `fill`, `f` | pack the pieces in reach that the board suggests to you |
| `swap 1 3` | rearrange your box |
| `take 40`, `lift 2` | hold a piece from the belt or from your box |
| `put`, `put 2`, `return`, `eat`, `drop` | box what you hold, put it back on the belt, or be rid of it |
| `ship` | send off a finished box, which speeds up the belt for everyone |
| `board` | see what everyone lacks, who should take what, and every only hope |
| `shift`, `shift 20` | start a match, with rounds of 40 steps, or of 1 to 200 |
| `score` | see the standings |
| `say TEXT` | plead with the people upstream |
| `quiet` | stop arriving trays from interrupting your typing |
| `leave`, `quit`, `help` | give up your station, hang up, or list the commands |

A piece is someone's *only hope* if they can finish their box from what they have and what's on its
way, but not without that piece. You can still take it, but everyone will hear that you did.

The board offers one share-out of the belt, and you may find a better one. Packing one piece can
change the share-out, so you may be told to give up a piece that was suggested. If you `return` a
piece while you're told to give it up, it isn't suggested to you again, unless it's your only hope.
That lasts while it stays on that tray and you stay at that station. If your box and hand hold
enough to finish, you're suggested nothing from the belt, and told to give up only what's left over.
"The rest is spoken for" means that you could finish, but only with a piece that's suggested to
someone else or that you gave up.

`fill` follows the board for you, and above it would answer `Packed #38 #39 #40.` It needs an empty
hand, and puts each piece in your first empty slot, until your box is full or nothing in reach is
suggested to you. It checks the suggestion again after each piece, so it may not pack just what you
last saw. Each piece counts as a take, and no step or other command comes between them. Arranging,
giving up and shipping are left to you.

## Shifts

A shift is a match, with one round for each packer who's there at its start. Any packer can start
one, which puts the speed back to 15 and moves no piece. At the bell after each round, everyone
takes their hand, box and order to the next taken station toward the kitchen, and whoever was
nearest goes to the farthest.

| Points | For |
|-|-|
| +1 | each piece in a box that you ship, whoever packed it and whenever |
| +1 | a *spare*: an only hope of someone farther along rides out of your reach, and they're the next to take it |
| -2 | a *snatch*: you take someone else's only hope that isn't also yours, even if you then return it |

Anyone can type `score`, where "bell in" counts steps and "shipped" counts boxes:

    SHIFT: round 1 of 2, bell in 39
    1. bob: score 3 (shipped 1, spared 0, snatched 0)
    2. ann: score 1 (shipped 0, spared 1, snatched 0)

Your score belongs to your name, ignoring case, so you can leave and come back. Latecomers start at
0, and add no round. The shift ends at the last bell, where nobody moves, or when the last packer
leaves. Play then goes on unscored, and `score` repeats the final standings until the next shift.

If you were there at the start, and leave or hang up with a piece in your box, your station is kept
for your name until that name joins again, anywhere, or the shift ends. `join ann` gives ann hers
back, unless she names another. Meanwhile it isn't free for anyone else, and bells pass it by.

A connection that dies silently can hold its name for up to 15 minutes. Packers can end an unwanted
shift by all leaving.

Once a connection has held a station in a shift, it can join only under that name, ignoring case,
until the shift ends. But names have no passwords, so a new connection gets round this. It can play
under a throwaway name or an absent player's, and so dodge a snatch's cost, earn a spare, free a
kept station or take it, and change that player's score.

## What's proved and what's tested

Proved, for every line and order:
- A box ships exactly when it's full and its contents and arrangement meet its order, and an empty
  one takes its place. Reading a piece's coat, filling and shape, and putting an order into words,
  are only tested.
- Everything that leaves the kitchen is on the belt, held, boxed, eaten or on the floor. That holds
  for each kind of chocolate, and for the totals that the board is given. No command makes a piece.
- When the board calls a piece your only hope it really is, and it misses none. It finds that you
  can't finish from what's on its way exactly when that's so.
- An only hope is always suggested to a packer whose only hope it is. When the board finds that a
  suggestion is enough to finish, you could ship a box from those pieces and the ones you have.
- If your box and hand are enough to finish, nothing on the belt is suggested to you.
- A piece that's on record as given up by you is suggested to you only if it's your only hope.
  Keeping that record is only tested.
- The board is never out of date: it's always the one that the line would give now.
- No two trays show the same number, and the board never suggests one number to two stations. A tray
  keeps its number as it moves, and an empty hand can take any piece in reach by that number.
- No command or hang-up changes anyone else's hand or box, or a tray outside the player's reach, or
  puts anyone else out of their station. Telling whose connection it came from is only tested, and
  so is that nobody's flood ends another's connection.
- Shipping shortens the time between steps, up to the top speed. By how much, when the belt slows
  again, and that it keeps time are only tested.
- At each bell but the last, every packer moves to the next taken station, and the belt's steps move
  nobody otherwise. Each keeps their own hand, box and order, the free stations stay as they were,
  and no piece is made or lost.
- Once a station is kept for you, no other name can take it, and its box and order don't change. It
  stays kept until your name joins or the shift ends. When a station is kept, and that `join` gives
  it back, are only tested.
- A connection plays a shift under one name, however it leaves, rejoins or is moved.
- A bell is due each time a shift has counted a round's steps. If nobody joins or leaves, one round
  for each packer takes everyone to every taken station. That everyone works each of them for the
  same number of steps over a whole shift is only tested.
- A score starts at 0, and is shipped pieces, plus spares, less twice the snatches. Shipping adds
  the box's pieces to the shipper's score alone. During a shift, only `ship`, `take`, `pack` and
  `fill` change a score, and nobody can lower another name's. Telling whether two names are the same
  player's is only tested.
- When a take is scored, it costs 2 exactly when it's a snatch, and pays 1, once, to each player on
  record as having let that piece by for the taker. That `take`, `pack` and `fill` score every piece
  that they take is only tested, and so is keeping that record.
- Each piece that `fill` takes is suggested to you at that moment. It lowers nobody's score, and
  every piece that was in a box stays in its slot. Unless it's refused, it goes on until your box is
  full or nothing in reach is suggested to you. That its pieces end up in your box, in the right
  order and slots, is only tested, and so are its refusals and what it says.
- Working out the board always ends, and can't crash unless it runs out of stack.

Only tested:
- What players are told of the board: its words, the "for you" on a tray, and each alert being sent
  once, to the right packer, after a step, a join, a move, a shipment, a bell or a departure.
- Which packers are promised a whole box, and with which pieces; what's suggested to the others; and
  which pieces anyone is told to give up.
- Starting and ending a shift, the thanks, and the standings: who's listed, their order and places,
  and the counts beside each score. test/long_standings.py has over 1,000 names in them.
- Every order can be filled, and nothing else that players do causes a crash.
- Reading commands, joining, leaving, talk, players who act at once, floods, slow readers and
  shutdown. test/play.py plays the built server with 19 packers and 200 onlookers.

The tests also compare the board with a slow model, at all 19 stations and for every size of box.
Another slow model checks the standings, thanks and bells after every action of 40 shifts. A third
checks `fill`, and all that anyone hears of it, against a packer who looks before each `pack`. A
fourth checks the reply to each `join`, and which stations are kept, as packers come and go.

Checked at run time: a move names a station that the line has, and the line has 1 to 19 of them.
A shift starts, and packers rotate, only while a station is taken.
