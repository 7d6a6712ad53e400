# Notes

## Open questions
- If I can finish only with one of several pieces that I gave up, none is my only hope, so none is
  suggested. The board then says "the rest is spoken for", even if nobody else wants them. Should it
  have other words for that?

## Rules that must always hold
1. A box ships only when its contents and arrangement meet every requirement, and then it can ship.
2. The board never suggests one chocolate to two people.
3. Everything that leaves the kitchen is on the belt, held, boxed, eaten or on the floor.
4. Nobody touches the belt outside their own stretch, or anyone else's hand or box.
5. When the board calls a piece my only hope it really is, and it misses none.
6. A finished box speeds the belt up, until it's at top speed.
7. In a shift that nobody joins or leaves, everyone works each taken station for the same number of
   steps.
8. After a bell, everyone has their own hand, box and order, and no piece is made or lost.
9. My score is exactly my shipped pieces, plus my spares, less twice my snatches.
10. Every piece that `fill` packs was suggested to me when it was taken.
11. `fill` never costs me a point, which means that my score never goes down.
12. After `fill`, every piece that was in my box is still in the same slot.
13. While a station is kept for me, no other name can take it, and its box and order don't change.
14. A connection plays a shift under one name.
15. If my box and hand are enough to finish, nothing on the belt is suggested to me.

## Other rules
- The belt starts full, at 15 steps a minute. Each box adds 2, up to 300.
- After each 60 steps with nothing shipped, the belt loses half of the speed that it has gained.
- The belt rests while no station is taken, and starts again at 15.
- `join` gives the free station nearest the kitchen, unless the player names one or has one kept.
- A join that's refused frees no kept station. Nobody is told when a station is kept or freed.
- A name is up to 16 ASCII letters or digits, and no two packers' names differ only by case.
- A packer who leaves drops what they hold, even at a station that's then kept. Their box and its
  order stay for whoever takes the station next.
- A box is one row of 3 to 6 slots. One piece can count toward two of its requirements.
- "Two dark pieces" means at least two, and orders say so.
- A neighbor is any packer farther along, not just the next one.
- A packer who can't finish yet has no only hopes.
- If one piece is the only hope of two people, the board says so, and suggests it to one.
- Putting a piece in a full slot exchanges it for what was there.
- `return` uses the empty tray in reach that's farthest along, and is refused if there's none.
- Shipped pieces count as boxed. Those that ride off the end land on the floor, and stay there.
- A refused command changes nothing, and a mistyped one doesn't end the connection.
- The board suggests an only hope just to someone whose only hope it is. It then serves whole boxes
  from the kitchen down.
- Giving up what the board says to give up never leaves a packer unable to finish.
- The board gives no advice while a box is ready, so a piece that's returned then can be suggested
  again. So can one that was given up, once anyone takes it, or its packer leaves or a bell moves
  them. Shipping doesn't bring it back, and nor does a bell for a packer who's alone.
- `fill` packs only what's in reach, and doesn't wait for a suggested piece that's still on its way.
- `fill` takes an only hope that you share with someone else, if the board suggests it to you.
- Someone with no station can read the board, and hears the news and the talk, but can't speak.
- Starting a shift doesn't put off the step that's already due. The ones after it come at 15.
- A packer may leave and rejoin at any free station, even during a shift.
- A refusal spells a name as it was when that packer left their station.
- A round's last step has its arrivals and alerts like any other, and then the bell rings.
- A box earns all of its pieces for whoever ships it, even those packed earlier or by someone else.
- Letting one piece by twice earns one spare. A take can be both a snatch and a cause for thanks.
- A connection ends after 15 minutes of silence, even an onlooker's, a line of over 512 bytes, or
  a minute in which it can't be written to.
- Someone who falls 64 KB behind misses talk, news, arrivals and alerts until they catch up, and is
  told so. They keep their station, and miss no reply. What a bell shows counts as news, but the
  final standings reach everyone who isn't behind, however long they are.
- A connection gets 20 lines a second, and can save up a burst of 100. Up to 1,000 can be open.
