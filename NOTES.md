# Notes

## Open questions
- Is "two dark pieces" exactly two? It's taken as at least two, and orders say so.
- Who is a "neighbor"? It's taken as any packer farther along, not just the next one.
- What is an "only hope", when the kitchen never stops? It's taken as a piece on the belt without
  which a packer can't finish from what's in their box, in their hand or not yet past them.
- What if one piece is the only hope of two people? The board says so, and suggests it to one at most.
- Should a packer who can't finish yet have only hopes? They have none, so nobody is warned off the
  one white piece that's coming to someone who lacks two. The board could mark that piece too.
- Should the board look for the share-out that finishes the most boxes? It doesn't, so it can say
  "the rest is spoken for" when others could do with different pieces, or can't finish anyway.
- Should the belt ever slow down? The spec only speeds it up. It eases when nothing ships, and
  starts over when the line empties. Otherwise it would climb to five steps a second and stay there.
- Should silence end a connection? After 15 minutes it does, even for an onlooker, or a packer who's
  been told to wait. Otherwise someone who walks away keeps a station.

## Rules that must always hold
1. A box ships only when its contents and arrangement meet every requirement, and then it can ship.
2. The board never suggests one chocolate to two people.
3. Everything that leaves the kitchen is on the belt, held, boxed, eaten or on the floor.
4. Nobody touches the belt outside their own stretch, or anyone else's hand or box.
5. When the board calls a piece my only hope it really is, and it misses none.
6. A finished box speeds the belt up, until it's at top speed.

## Other rules
- The belt starts full, at 15 steps a minute. Each box adds 2, up to 300.
- After each 60 steps with nothing shipped, the belt loses half of the speed that it has gained.
- The belt rests while no station is taken, and starts again at 15.
- `join` gives the free station nearest the kitchen, unless the player names one.
- A name is up to 16 ASCII letters or digits, and no two packers' names differ only by case.
- A packer who leaves drops what they hold. Their box and its order stay for the next one.
- A box is one row of 3 to 6 slots. One piece can count toward two of its requirements.
- Putting a piece in a full slot exchanges it for what was there.
- `return` uses the empty tray in reach that's farthest along, and is refused if there's none.
- Shipped pieces count as boxed. Those that ride off the end land on the floor, and stay there.
- A refused command changes nothing, and a mistyped one doesn't end the connection.
- The board suggests an only hope just to someone whose only hope it is. It then serves whole boxes
  from the kitchen down.
- Giving up what the board says to give up never leaves a packer unable to finish.
- Someone with no station can read the board, and hears the news and the talk, but can't speak.
- A connection ends after 15 minutes of silence, a line of over 512 bytes, or a minute in which
  it can't be written to.
- Someone who falls 64 KB behind misses talk, news, arrivals and alerts until they catch up, and is
  told so. They keep their station, and miss no reply.
- A connection gets 20 lines a second, and can save up a burst of 100. Up to 1,000 can be open.
