# Down the Chocolate Belt

This is a game for people who share one packing line in a chocolate factory. Chocolates ride a belt
past a row of stations, and you pack them into a box that has to meet an order. Each piece that you
take is one that the people farther along can't have. The program is a TCP server, and you can play
with any line-by-line client, such as `nc`.

## Starting a server

    stet build
    tmp/main --listen 127.0.0.1:9000 --seed 38293

Each player then runs `nc 127.0.0.1 9000`. The seed makes the kitchen's luck repeatable, so leave it
out for a fresh game. `--stations N` sets the length of the line, which is 1 to 19 stations, and 8
by default. There are no accounts, and nothing is saved.

## Your first box

Start a new server as above, and connect to it. The belt waits until someone joins, and then it
steps every four seconds. So read this example first, since you'll have about eight seconds between
`join` and `fill`.

Type `join ann` to take a station:

    * ann steps up to station 1.
    STATION 1: ann
    In reach:
      #40 milk nut square      gone in 5  <- for you
      #39 white toffee square  gone in 4  <- for you
      #38 milk nut square      gone in 3  <- for you
      #37 white nut round      gone in 2
      #36 white mint star      gone in 1
    Order: 3 pieces, 2+ milk, 2+ square, no mint, no matching fillings side by side
    Box: 1[ ] 2[ ] 3[ ]
      3 slots to fill; lacks 2 milk, 2 square
    Suggested: pack #38 #39 #40 (enough to finish)

You can reach five trays. Each keeps its number as it moves, and "gone in" counts the steps until it
has passed you. In the order, "2+ milk" means at least two milk pieces. A shared board suggests who
should take what, and here it has found all that you need. Type `fill` to pack what it suggests:

    Packed #38 #39 #40.
    Box: 1[milk nut square] 2[white toffee square] 3[milk nut square]
      Ready! Type `ship`.

Now type `ship`:

    * ann ships box 1! The belt is up to 17 steps a minute.

You then see your station again, with an empty box and a new order. All the while, each step prints
a line that begins with `>`, for the tray that has just arrived.

## Commands

| Type | To |
|-|-|
| `join ann`, `join ann 3` | take a station, or station 3 |
| `look`, or just Enter | see your station again |
| `pack 40`, `pack 40 2` | move the piece on tray 40 to your box's first empty slot, or to slot 2 |
| `fill`, `f` | pack the pieces in reach that the board suggests to you |
| `swap 1 3` | rearrange your box |
| `take 40`, `lift 2` | hold a piece from the belt or from your box |
| `put`, `put 2`, `return`, `eat`, `drop` | box what you hold, put it back on the belt, or be rid of it |
| `ship` | send off a finished box, which speeds up the belt for everyone |
| `board` | see what everyone lacks, who should take what, and every only hope |
| `shift`, `shift 20` | start a match, with rounds of 40 steps, or of 1 to 200 |
| `score` | see the standings |
| `say TEXT` | plead with the people upstream |
| `quiet` | stop arriving trays from interrupting your typing |
| `leave`, `quit`, `help` | give up your station, hang up, or list the commands |

`fill` needs an empty hand. It puts each piece in your first empty slot, until your box is full or
nothing in reach is suggested to you. It checks the suggestion again after each piece, so it may not
pack just what you last saw. Each piece counts as a take, and no step or other command comes between
them. Arranging, giving up and shipping are left to you.

## The board's advice

A piece is someone's *only hope* if they can finish their box from what they have and what's on its
way, but not without that piece. When one is in your reach, it's marked, as in `! bob's only hope`.
You can still take it, but everyone will hear that you did.

The board offers one share-out of the belt, and you may find a better one. If your box and hand hold
enough to finish, you're suggested nothing from the belt, and told to give up only what's left over.

Packing one piece can change the share-out, so you may be told to give up a piece that was
suggested. If you `return` a piece while you're told to give it up, it isn't suggested to you again,
unless it's your only hope. That lasts while it stays on that tray and you stay at that station.

"The rest is spoken for" means that you could finish, but only with a piece that's suggested to
someone else or that you gave up.

## Shifts

A shift is a match, with one round for each packer who's there at its start. Any packer can start
one, which puts the speed back to 15 and moves no piece. At the bell after each round, everyone
takes their hand, box and order to the next taken station toward the kitchen, and whoever was
nearest goes to the farthest.

| Points | For |
|-|-|
| +1 | each piece in a box that you ship, whoever packed it and whenever |
| +1 | a *spare*: an only hope of someone farther along rides out of your reach, and they're the next to take it |
| -2 | a *snatch*: you take someone else's only hope that isn't also yours, even if you then return it |

Anyone can type `score`, where "bell in" counts steps and "shipped" counts boxes:

    SHIFT: round 1 of 2, bell in 39
    1. bob: score 3 (shipped 1, spared 0, snatched 0)
    2. ann: score 1 (shipped 0, spared 1, snatched 0)

Your score belongs to your name, ignoring case, so you can leave and come back. Latecomers start at
0, and add no round. The shift ends at the last bell, where nobody moves, or when the last packer
leaves. Play then goes on unscored, and `score` repeats the final standings until the next shift.

If you were there at the start, and leave or hang up with a piece in your box, your station is kept
for your name until that name joins again, anywhere, or the shift ends. `join ann` gives ann hers
back, unless she names another. Meanwhile it isn't free for anyone else, and bells pass it by.

Packers can end an unwanted shift by all leaving.

### Warnings about names and connections
Once a connection has held a station in a shift, it can join only under that name, ignoring case,
until the shift ends. But names have no passwords, so a new connection gets round this. It can play
under a throwaway name or an absent player's, and so dodge a snatch's cost, earn a spare, free a
kept station or take it, and change that player's score.

A connection that dies silently can hold its name for up to 15 minutes.

## What's proved

`stet prove` shows that these hold for every line and order. Some rely on jobs that are only tested,
which the next section names under the same headings.

**Boxes and the belt**
- A box ships exactly when it's full and its contents and arrangement meet its order, and an empty
  one takes its place.
- Everything that leaves the kitchen is on the belt, held, boxed, eaten or on the floor. That holds
  for each kind of chocolate, and for the totals that the board is given. No command makes a piece.
- No two trays show the same number. A tray keeps its number as it moves, and an empty hand can take
  any piece in reach by that number.
- Shipping shortens the time between steps, up to the top speed.

**The board**
- It never suggests one tray's number to two stations.
- When it calls a piece your only hope it really is, and it misses none. It finds that you can't
  finish from what's on its way exactly when that's so.
- An only hope is always suggested to a packer whose only hope it is.
- When it finds that a suggestion is enough to finish, you could ship a box from those pieces and
  the ones you have.
- If your box and hand are enough to finish, nothing on the belt is suggested to you.
- A piece that's on record as given up by you is suggested to you only if it's your only hope.
- The board is never out of date: it's always the one that the line would give now.
- Working it out always ends, and can't crash unless it runs out of stack.

**`fill`**
- Each piece that it takes is suggested to you at that moment.
- It lowers nobody's score, and every piece that was in a box stays in its slot.
- Unless it's refused, it goes on until your box is full or nothing in reach is suggested to you.

**Stations and connections**
- No command or hang-up changes anyone else's hand or box, or a tray outside the player's reach, or
  puts anyone else out of their station.
- Once a station is kept for you, no other name can take it, and its box and order don't change. It
  stays kept until your name joins or the shift ends.
- A connection plays a shift under one name, however it leaves, rejoins or is moved.

**Shifts and scores**
- A bell is due each time a shift has counted a round's steps. If nobody joins or leaves, one round
  for each packer takes everyone to every taken station.
- At each bell but the last, every packer moves to the next taken station, and the belt's steps move
  nobody otherwise. Each keeps their own hand, box and order, the free stations stay as they were,
  and no piece is made or lost.
- A score starts at 0, and is shipped pieces, plus spares, less twice the snatches. Shipping adds
  the box's pieces to the shipper's score alone.
- During a shift, only `ship`, `take`, `pack` and `fill` change a score, and nobody can lower
  another name's.
- When a take is scored, it costs 2 exactly when it's a snatch, and pays 1, once, to each player on
  record as having let that piece by for the taker.

## What's only tested

`stet test --scripts` tries these, and no proof covers them.

**Boxes and the belt**
- A piece's coat, filling and shape are read correctly, and an order is put into the right words.
- Every order can be filled.
- The belt keeps time, speeds up by the right amount, and slows again when it should.

**The board**
- The right packers are promised a whole box, with the right pieces. The others get sound
  suggestions, and everyone is told to give up the right pieces.
- The record of what each packer gave up is kept correctly.
- Players are told what the board found. That covers its words, the "for you" on a tray, and each
  alert being sent once, to the right packer, after a step, a join, a move, a shipment, a bell or a
  departure.

**`fill`**
- Its pieces end up in your box, in the right order and slots.
- It's refused when it should be, and it says the right things.

**Stations and connections**
- Each command is read correctly, and is credited to the connection that it came from.
- Two names are the same player's when they differ only by case. The proofs about kept stations,
  names and scores all rely on this.
- A station is kept when it should be, and `join` gives it back.
- Joining, leaving, talk and shutdown work, even with players who act at once, floods and slow
  readers. Nobody's flood ends another's connection.
- Nothing else that players do causes a crash.

**Shifts and scores**
- A shift starts and ends when it should, and everyone works each taken station for the same number
  of steps over the whole of it.
- `take`, `pack` and `fill` score every piece that they take, and the record of who let a piece by
  is kept correctly.
- The thanks are right, and so are the standings: who's listed, their order and places, and the
  counts beside each score.

The tests compare the program with slow models, of these things:
- The board is checked at all 19 stations, and for every size of box.
- The standings, thanks and bells are checked after every action of 40 shifts.
- `fill`, and all that anyone hears of it, is checked against a packer who looks before each `pack`.
- The reply to each `join`, and which stations are kept, are checked as packers come and go.
- Each piece that's given up is followed through long games.

Two scripts play the built server. test/play.py has 19 packers and 200 onlookers, and
test/long_standings.py has over 1,000 names in its standings.

## What's checked at run time

The program checks that a move names a station that the line has, and that the line has 1 to 19 of
them. It also checks that a shift starts, and packers rotate, only while a station is taken.
