# Reviews

## 2027-01-08, at 9e69e9f

No bug found.

### What was tried
- About 450,000 random actions in 299 games, on lines of 1 to 19 stations, against a model written
  for this review. It checked refusals, shipping, suggestions, what to give up, `fill`, speed,
  bells, scores and the count of pieces, and found no difference. This ran on a scratch copy with no
  pace limit, which stepped and showed its belt on request. All the rest ran on the program as it's
  committed.
- Odd input: huge numbers and seeds, CR LF, emoji, control characters, bytes that aren't UTF-8,
  lines of 512 and 513 bytes, a half-closed connection, and 5,000 lines after `quit`.
- Forty callers at once joining 19 stations under clashing names, starting a shift and filling
  twice, on 30 seeds. No station, name or piece went to two of them.
- 975 onlookers flooding `board`, and 900 flooding `score` with 3,323 names in the standings. The
  belt kept time, a packer's slowest reply took 49 ms, and memory stayed under 40 MB.
- A 1,001st connection, 15 minutes of silence while trays arrive, and a shutdown during a shift.

### For the owner to decide
Each of these follows the written rules, but could hurt a player. Each begins on a new server with
8 stations, where ann, bob and cy have joined in that order.

1. **A throwaway name makes a snatch free.** Seed 57. ann types `shift`, `leave`, `join x 1`,
   `pack 36`, `leave` and `join ann 1`. bob's only hope is now in her box, and her score is still 0.
   The -2 goes to x. README.md's warning about names doesn't cover this.
2. **A dropped connection lets a rival ship your box.** Seed 123. ann types `shift` and `fill`,
   which finishes her box, and her connection drops. bob types `leave`, `join bob 1` and `ship`. He
   has 4 points, and she has 0.
3. **An absent player's name can raise your own score.** Seed 57. ann types `shift`, and after one
   step bob leaves. ann types `leave`, `join bob 2` and `take 36`, and so earns herself a spare.
   README.md warns only that the absent player's score can be changed. That has no floor: each
   `take` and `return` of an only hope costs the name another 2.
4. **`fill` can pack a piece and then tell you to give it up.** Seed 2124. ann is suggested
   `pack #36 #37 #39 #40 #41 (enough to finish)`. Her `fill` packs the first four, which makes #41
   bob's only hope. The same reply tells her to `give up the milk cherry square`, which was #37.
   This happened in 11 of about 43,000 random fills.
