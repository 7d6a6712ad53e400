# Down the Chocolate Belt

A shared packing line, played over TCP with any line-by-line client. Chocolates ride past a row of
stations, and each one that you take is one that the people farther along can't have.

    stet build
    tmp/main --listen 127.0.0.1:9000

Each player then runs `nc 127.0.0.1 9000`. `--stations N` sets the length of the line (1 to 19, and
8 by default), and `--seed N` makes the kitchen's luck repeatable. There are no accounts, and
nothing is saved.

## Playing

Type `join ann` to take a station, and press Enter to look at it again. With `--seed 57`, once bob
has joined too:

    STATION 1: ann
    In reach:
      #40 milk mint square     gone in 5  <- for you
      #39 milk toffee star     gone in 4  <- for you
      #38 white toffee round   gone in 3  <- for you
      #37 dark mint heart      gone in 2
      #36 dark toffee round    gone in 1  ! bob's only hope
    Order: 4 pieces, 3+ milk, 2+ round, no nut, no matching fillings side by side
    Box: 1[ ] 2[ ] 3[ ] 4[ ]
      4 slots to fill; lacks 3 milk, 2 round
    Suggested: pack #38 #39 #40 (the rest isn't on its way yet)

You reach five trays, and "gone in" counts steps of the belt. A tray keeps its number as it moves.

| Type | To |
|-|-|
| `pack 40`, `pack 40 2` | move the piece on tray 40 to your box's first empty slot, or to slot 2 |
| `swap 1 3` | rearrange your box |
| `take 40`, `lift 2` | hold a piece from the belt or from your box |
| `put`, `put 2`, `return`, `eat`, `drop` | box what you hold, put it back on the belt, or be rid of it |
| `ship` | send off a finished box, which speeds up the belt for everyone |
| `board` | see what everyone lacks, who should take what, and every only hope |
| `say TEXT` | plead with the people upstream |
| `quiet` | stop arriving trays from interrupting your typing |
| `leave`, `quit`, `help` | give up your station, hang up, or list the commands |

A piece is someone's *only hope* if they can finish their box from what they have and what's on its
way, but not without that piece. You can still take it, but everyone will hear that you did.

## What's proved and what's tested

Proved:
- A box ships exactly when it's full and its contents and arrangement meet its order. Reading a
  piece's coat, filling and shape, and putting an order into words, are only tested.
- Everything that leaves the kitchen is on the belt, held, boxed, eaten or on the floor. That holds
  for each kind of chocolate, and for the totals that the board is given.
- The board never suggests one tray to two stations. Printing its suggestions is only tested.
- A move changes no other station, and no tray out of its station's reach. Finding the station of
  the player who typed it is only tested.
- Shipping shortens the time between steps, up to the top speed. That the belt keeps that time is
  only tested.

Only tested:
- The board's only hopes, and who it says can finish, agree with trying every row of pieces, on
  lines small enough for that. Its suggestions can be followed, and it's never out of date.
- Every order can be filled.
- Joining, leaving, alerts, talk, players who act at once, floods, slow readers and shutdown.
  test/play.py plays the built server with 19 packers and 200 onlookers.
