# Notes

## Rules that must always hold
1. A box ships only when its contents and arrangement meet every requirement, and then it can ship.
2. The board never suggests one chocolate to two people.
3. Everything that leaves the kitchen is on the belt, held, boxed, eaten or on the floor.
4. Nobody touches the belt outside their own stretch, or anyone else's hand or box.
5. When the board calls a piece my only hope it really is, and it misses none.
6. If my box and hand are enough to finish, nothing on the belt is suggested to me.
7. A finished box speeds the belt up, until it's at top speed.
8. `fill` packs only pieces that are suggested to me as it takes them. It never lowers my score, and
   every piece that was in my box stays in its slot.
9. In a shift that nobody joins or leaves, everyone works each taken station for the same number of
   steps.
10. After a bell, everyone has their own hand, box and order, and no piece is made or lost.
11. My score is exactly my shipped pieces, plus my spares, less twice my snatches.
12. While a station is kept for me, no other name can take it, and its box and order don't change.
13. A connection plays a shift under one name.

## Other rules

### The belt
- The belt starts full, at 15 steps a minute, and each box adds 2, up to 300. After each 60 steps
  with nothing shipped, it loses half of the speed that it has gained.
- It rests while no station is taken, and starts again at 15.
- `return` uses the empty tray in reach that's farthest along, and is refused if there's none.
- Pieces that ride off the end land on the floor, and stay there. Shipped pieces count as boxed.

### Stations and names
- `join` gives the free station nearest the kitchen, unless the player names one or has one kept.
- A name is up to 16 ASCII letters or digits, and no two packers' names differ only by case.
- A packer who leaves drops what they hold, even at a station that's then kept. Their box and its
  order stay for whoever takes the station next.
- Nobody is told when a station is kept or freed.
- A refusal spells a name as it was when that packer left their station.
- Someone with no station can read the board, and hears the news and the talk, but can't speak.

### Boxes
- A box is one row of 3 to 6 slots. One piece can count toward two of its requirements.
- Putting a piece in a full slot exchanges it for what was there.

### The board
- A neighbor is any packer farther along, not just the next one.
- The board shares out only hopes first, and then serves whole boxes from the kitchen down.
- If one piece is the only hope of two people, the board says so, and suggests it to one, whose
  `fill` takes it like any other.
- Giving up what the board says to give up never leaves a packer unable to finish.
- The board gives no advice while a box is ready, so a piece that's returned then isn't given up.

### Shifts
- Starting a shift doesn't put off the step that's already due.
- A bell comes after the arrivals and alerts of its round's last step.
- Letting one piece by twice earns one spare. A take can be both a snatch and a cause for thanks.

### Connections
- A refused command changes nothing, and a mistyped one doesn't end the connection.
- A connection ends after 15 minutes of silence, even an onlooker's, a line of over 512 bytes, or
  a minute in which it can't be written to.
- Someone who falls 64 KB behind misses talk, news, arrivals and alerts until they catch up, and is
  told so. They keep their station, and miss no reply. What a bell shows counts as news, but the
  final standings reach everyone who isn't behind, however long they are.
- A connection gets 20 lines a second, and can save up a burst of 100. Up to 1,000 can be open.
