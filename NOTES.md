# Notes

## Open questions
- Is "two dark pieces" exactly two? It's taken as at least two, and orders say so.
- Who is a "neighbor"? It's taken as any packer farther along, not just the next one.
- What is an "only hope", when the kitchen never stops? It's taken as a piece on the belt without
  which a packer can't finish from what's in their box, in their hand or not yet past them.
- What if one piece is the only hope of two people? The board says so, and suggests it to one at most.

## Rules that must always hold
1. A box ships only when its contents and arrangement meet every requirement, and then it can ship.
2. The board never suggests one chocolate to two people.
3. Everything that leaves the kitchen is on the belt, held, boxed, eaten or on the floor.
4. Nobody touches the belt outside their own stretch, or anyone else's hand or box.
5. When the board calls a piece my only hope it really is, and it misses none.
6. A finished box speeds the belt up, until it's at top speed.
