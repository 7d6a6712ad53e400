# Reviews

## 2027-01-08, at 9e69e9f

No bug found.

### What was tried
- About 450,000 random actions in 299 games, on lines of 1 to 19 stations, against a model written
  for this review. It checked refusals, shipping, suggestions, what to give up, `fill`, speed,
  bells, scores and the count of pieces, and found no difference. This ran on a scratch copy with no
  pace limit, which stepped and showed its belt on request. All the rest ran on the program as it's
  committed.
- Odd input: huge numbers and seeds, CR LF, emoji, control characters, bytes that aren't UTF-8,
  lines of 512 and 513 bytes, a half-closed connection, and 5,000 lines after `quit`.
- Forty callers at once joining 19 stations under clashing names, starting a shift and filling
  twice, on 30 seeds. No station, name or piece went to two of them.
- 975 onlookers flooding `board`, and 900 flooding `score` with 3,323 names in the standings. The
  belt kept time, a packer's slowest reply took 49 ms, and memory stayed under 40 MB.
- A 1,001st connection, 15 minutes of silence while trays arrive, and a shutdown during a shift.

### For the owner to decide
Each of these follows the written rules, but could hurt a player. Each begins on a new server with
8 stations, where ann, bob and cy have joined in that order.

1. **A throwaway name makes a snatch free.** Seed 57. ann types `shift`, `leave`, `join x 1`,
   `pack 36`, `leave` and `join ann 1`. bob's only hope is now in her box, and her score is still 0.
   The -2 goes to x. README.md's warning about names doesn't cover this.
2. **A dropped connection lets a rival ship your box.** Seed 123. ann types `shift` and `fill`,
   which finishes her box, and her connection drops. bob types `leave`, `join bob 1` and `ship`. He
   has 4 points, and she has 0.
3. **An absent player's name can raise your own score.** Seed 57. ann types `shift`, and after one
   step bob leaves. ann types `leave`, `join bob 2` and `take 36`, and so earns herself a spare.
   README.md warns only that the absent player's score can be changed. That has no floor: each
   `take` and `return` of an only hope costs the name another 2.
4. **`fill` can pack a piece and then tell you to give it up.** Seed 2124. ann is suggested
   `pack #36 #37 #39 #40 #41 (enough to finish)`. Her `fill` packs the first four, which makes #41
   bob's only hope. The same reply tells her to `give up the milk cherry square`, which was #37.
   This happened in 11 of about 43,000 random fills.

## 2027-01-08, at 9070455

No bug found. This review looked where the one above didn't, and only at the program as committed.

### What was tried
- What players are told. Ten games of 18 minutes, on 1 to 19 stations, had 2,306 boxes and 46
  shifts. A model written for this review checked each packer's arrivals, alerts, news, bells,
  standings, `look` and `board`, line by line, and found no difference. It didn't judge which pieces
  were suggested. With 19 packers at top speed, the belt made 298 steps a minute.
- Following the board from a carelessly packed box, and returning what it says to give up, on 8,000
  seeds. That gave cases 5 and 6 below.
- 975 onlookers who stop reading while 17 packers flood `say` during a shift. The bells kept time,
  and a packer who read 2 KB a second kept their station. Another packer's slowest reply took
  155 ms. Memory reached 168 MB, and fell to 11 MB once the onlookers were dropped.
- 72,000 connections that ask to join, start a shift and take a piece, and are then reset, and a
  hang-up with 20,000 lines waiting. Every station was freed, and memory stayed at 13 MB.
- A line that's left half typed for two minutes and finished a byte at a time, one that's cut off by
  a hang-up, telnet's opening bytes, and first lines that resemble HTTP.
- Pausing the server for 20 seconds in a shift, killing it and restarting on the same port, a port
  that's in use, bad options, and low limits on open files.

### For the owner to decide
These also follow the written rules. Each begins on a new server with 8 stations.

5. **The board can tell you to give up the piece that finishes your box.** Seed 4763, with ann alone.
   She types `pack 40`, `pack 38`, `pack 39` and `take 37`, and is told to `pack #43, give up the milk
   mint star, give up the milk nut square`. Yet `put 1`, `swap 2 3` and `ship` send off a box with both
   of those at once, while #43 is still three steps away. This happened on 4 of the 8,000 seeds. It
   isn't counted as a bug because the board's way also finishes, and README.md says that you may
   find a better share-out.
6. **The board's advice can go round in a circle.** This is case 4, taken further. Seed 4814, with
   ann, bob and cy. bob's `fill` packs the dark toffee heart, and tells him to give it up. After
   `lift 3` and `return`, it's suggested to him again. Each further `fill`, `lift 3` and `return`
   does the same.
7. **A connection that dies silently locks a player out of their own score.** ann joins and starts a
   shift, and her connection goes quiet without closing, as when a laptop changes networks. From a
   new one, `join ann` gets `? Someone on the line has that name.` She can't end the old one, which
   may last until its 15 minutes of silence are up. A default shift for two takes under 6 minutes.
8. **A passer-by can tie up the match.** Seed 123, with ann and bob. ann types `fill` and `ship`. A
   third player types `join x`, `shift 200` and `quit`. The speed drops from 17 to 15, and ann's
   `shift` is refused. That shift has 600 steps, or 40 minutes at that speed, and it ends sooner only
   if every packer leaves.
