# Reviews

## 2027-01-06, after narrowing was added (a87d5af)
I read the calls, the chain and the solver, and tried them from a program that imports the package.
Times are from an optimized build on a busy machine. Permutations are written as cycles.

### Bugs
**1. Two crossing rings of 60 beads are "too long" to solve, even two steps from home.**
- Input: Hungarian Rings with 118 beads. The moves are A = (1 2 ... 60) and
  B = (1 61 62 63 64 6 65 66 ... 118). Solve the position that [A 30, B 30] makes.
- Right answer: some steps, such as [B 30, A 30]. README.md says that answers are short when some
  short run of moves disturbs only a few items, and [A 1, B 1, A -1, B -1] moves just 6. "Too long"
  is about the answer that was found, but the one found here shouldn't be near a million turns.
- What it did: `:too_long`. So were 100 of 100 sampled positions, 100 of 100 scrambles of 50 turns,
  and the position (2 3). Sampled positions take about 3,000 turns with rings of 45, and 20,000 to
  90,000 with rings of 50. With rings of 60 that cross 15 beads apart, and not 5, they take 7,000.

**2. Narrowing a group, or fixing one item, can take over a thousand times as long as building it.**
- Input: a necklace with the beads 1 to n, and the faces -2 and -1, which swap when it's turned over.
  The generators, in this order, are (-2 -1)(1 n)(2 n-1)..., (-2 -1)(2 n)(3 n-1)... and (1 2 ... n).
  Narrow that to the beads.
- Right answer: the group of 2n elements, in about the time that `new` took. The ticket, NOTES.md and
  README.md say that narrowing takes about as long as building, and README.md says so of `stabiliser`.
  It only warns of narrowing "a group that was slow to build".
- What it did: for n = 20,000, `new` took 0.02 s and `narrowed_to` took 21 s, with the right size.
  Narrowing to all the items, which gives the same group back, took 22 s, and so did `stabiliser([1])`.
  For n = 100,000, `new` took 0.12 s, and I stopped `narrowed_to` after 8 minutes.
- The quick build is the unusual part. The beads alone are among README.md's slow groups, and eight
  other lists of generators for this necklace were about as slow to build as to narrow.

### For the owner to decide
- **`NotClosed`,** the open question in NOTES.md, behaves as it's written there. I'd keep it, since
  no stand-in could be told from a right answer.
- **Some easy puzzles are slow,** though only polynomial time is promised. Lights Out on a 20 x 20
  board (each light a pair of items) takes 85 s to prepare. A ring of 30,000 items whose moves are two
  neighbouring reflections takes 32 s to prepare, and 97 s to find an answer of 13,014 turns.
- **Hints can lead in a circle,** README.md says. I didn't see it: asking again after each step solved
  all of 100 positions of Rubik's cube, and 20 each of the 4 x 4 x 4 cube, TopSpin, and a cut and a swap.

### What else I tried, and found nothing wrong with
- 60,000 goals of both kinds, on 3,000 random puzzles with up to 28 items and 20 moves, some of them
  repeated, inverse or idle. A separate program checked that each answer reaches its goal, is in its
  simplest form, and is shortest if four turns would do.
- Smaller Lights Out boards, pancakes, TopSpin, linked dials and gears, riffles, 4,950 swaps as moves,
  and 2,000 separate blocks. The prime gear is turned back from as far as 100,000 turns.
- Narrowing every order of up to 700 items, again and after a stabiliser, and grids, blocks that trade
  places and decks that move together. Those that finished took at most twice as long as building.
- Empty, accented and emoji texts, Bools and permutations as items, empty and blank names, the largest
  and smallest counts, and random numbers that are out of range.
