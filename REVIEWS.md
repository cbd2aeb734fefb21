# Reviews

## 2027-01-06, after narrowing was added (a87d5af)
I read the calls, the chain and the solver, and tried them from a program that imports the package.
Times are from an optimized build on a busy machine. Permutations are written as cycles.

### Bugs
**1. Two crossing rings of 60 beads are "too long" to solve, even two steps from home.**
- Input: Hungarian Rings with 118 beads. The moves are A = (1 2 ... 60) and
  B = (1 61 62 63 64 6 65 66 ... 118). Solve the position that [A 30, B 30] makes.
- Right answer: some steps, such as [B 30, A 30]. README.md says that answers are short when some
  short run of moves disturbs only a few items, and [A 1, B 1, A -1, B -1] moves just 6. "Too long"
  is about the answer that was found, but the one found here shouldn't be near a million turns.
- What it did: `:too_long`. So were 100 of 100 sampled positions, 100 of 100 scrambles of 50 turns,
  and the position (2 3). Sampled positions take about 3,000 turns with rings of 45, and 20,000 to
  90,000 with rings of 50. With rings of 60 that cross 15 beads apart, and not 5, they take 7,000.

**2. Narrowing a group, or fixing one item, can take over a thousand times as long as building it.**
- Input: a necklace with the beads 1 to n, and the faces -2 and -1, which swap when it's turned over.
  The generators, in this order, are (-2 -1)(1 n)(2 n-1)..., (-2 -1)(2 n)(3 n-1)... and (1 2 ... n).
  Narrow that to the beads.
- Right answer: the group of 2n elements, in about the time that `new` took. The ticket, NOTES.md and
  README.md say that narrowing takes about as long as building, and README.md says so of `stabiliser`.
  It only warns of narrowing "a group that was slow to build".
- What it did: for n = 20,000, `new` took 0.02 s and `narrowed_to` took 21 s, with the right size.
  Narrowing to all the items, which gives the same group back, took 22 s, and so did `stabiliser([1])`.
  For n = 100,000, `new` took 0.12 s, and I stopped `narrowed_to` after 8 minutes.
- The quick build is the unusual part. The beads alone are among README.md's slow groups, and eight
  other lists of generators for this necklace were about as slow to build as to narrow.

### For the owner to decide
- **`NotClosed`,** the open question in NOTES.md, behaves as it's written there. I'd keep it, since
  no stand-in could be told from a right answer.
- **Some easy puzzles are slow,** though only polynomial time is promised. Lights Out on a 20 x 20
  board (each light a pair of items) takes 85 s to prepare. A ring of 30,000 items whose moves are two
  neighbouring reflections takes 32 s to prepare, and 97 s to find an answer of 13,014 turns.
- **Hints can lead in a circle,** README.md says. I didn't see it: asking again after each step solved
  all of 100 positions of Rubik's cube, and 20 each of the 4 x 4 x 4 cube, TopSpin, and a cut and a swap.

### What else I tried, and found nothing wrong with
- 60,000 goals of both kinds, on 3,000 random puzzles with up to 28 items and 20 moves, some of them
  repeated, inverse or idle. A separate program checked that each answer reaches its goal, is in its
  simplest form, and is shortest if four turns would do.
- Smaller Lights Out boards, pancakes, TopSpin, linked dials and gears, riffles, 4,950 swaps as moves,
  and 2,000 separate blocks. The prime gear is turned back from as far as 100,000 turns.
- Narrowing every order of up to 700 items, again and after a stabiliser, and grids, blocks that trade
  places and decks that move together. Those that finished took at most twice as long as building.
- Empty, accented and emoji texts, Bools and permutations as items, empty and blank names, the largest
  and smallest counts, and random numbers that are out of range.

## 2027-01-06, a second look at the same code (d85684c)
I looked where the first review didn't: other generators for one group, larger puzzles whose moves
commute, and more kinds of puzzle and item. I found no wrong size, membership verdict or list of steps,
and no panic. Times are from an optimized importer, with four runs at once.

### Bugs
**1. A Lights Out board that never needs over 225 turns is "too long" to solve.**
- Input: a 15 x 15 board of lights with three colours. The squares are numbered from 0, row by row, and
  square s has the cycle (3s+1 3s+2 3s+3). There's a move for each square, in that order, which turns
  its own cycle and those of the squares a knight's move away. Solve the position made by playing
  every move once.
- Right answer: some steps, such as each move once backwards. The moves commute and three turns of one
  do nothing, so no solvable position needs over 225 turns. Each move changes at most 9 of the 225
  lights, and README.md says that answers are short when a short run disturbs only a few items.
- What it did: `:too_long`. So were 93 of 100 sampled positions, and the other 7 took 242,019 turns or
  more. The 14 x 14 board took 200,000 to 520,000.
- With the usual rule, where a light changes with its four neighbours, I got no `:too_long`. But a
  16 x 16 board took 20,000 to 46,000 turns with three colours, where 256 would do, and 120,000 to
  320,000 with seven, where 768 would.
- This breaks the same promise as the first review's rings, so try a fix on both.

**2. Every order of 700 items takes over four minutes to build, if it's given as "any two may swap".**
- Input: `Group.new` of the 244,650 swaps (1 2), (1 3), ... (699 700), in that order.
- Right answer: the group, in seconds. README.md gives 6 s for every order of 1,000 items, says that
  this kind of group has a shortcut, and only warns of minutes for the other kinds. The same group
  takes 2 s from a cut and a swap, and 3 s from the 699 neighbouring swaps.
- What it did: it took 266 s, and the program reached 1.7 GB, against 37 MB with neighbouring swaps.
  With 500 items it took 47 s, where README.md's table says 0.6 s. With 200 it took 1 s.
- That's still polynomial, so the owner may prefer a warning in README.md.

### For the owner to decide
- **One needless generator can make a quick design slow.** The 500 pairs (1 2), (3 4), ... (999 1000)
  build in under 0.01 s. Adding the generator that swaps every pair at once gives the same group, in
  147 s. Two clinics of 200, each with a cut and a swap, take 18 s if another generator cuts both.
  README.md's words on linked generators cover this, but a user may not see that they do.
- **README.md's gap, where no short run disturbs few items, includes easy puzzles.** With 100 lights,
  and 100 switches that each flip a random half, 3 of 3 samples were `:too_long`. 100 turns would do.
- **Different permutations of Texts can print alike.** The swap of "Ann Lee" and "Bo", and the cycle of
  "Ann", "Lee" and "Bo", both print as (Ann Lee Bo). That matters if a printed shuffle is the record
  of a trial. `cycles()` tells them apart.

### What else I tried, and found nothing wrong with
- 4,752 random groups of linked blocks, each put through a run of stabilisers, narrowings and rebuilds
  from `generators`. A separate program listed the elements, and checked sizes, orbits and their order,
  membership and samples. The items included the largest and smallest Ints.
- Every order, or every even order, of each number of items from 5 to 400, from nine lists of
  generators. No build, stabiliser or narrowing took over 2 s.
- The Megaminx, cubes with marked centres, slices, half turns or only some faces, sliding puzzles up to
  10 x 10, Twiddle, globes, burnt pancakes, and perfect shuffles of up to 104 cards. Every sample got
  steps, for everything and for chosen items.
- The prime gear with chosen cycles, or with a second move that repeats, undoes or multiplies it.
  On these and on short scrambles of rings and decks, `solve_items` got steps whenever `solve` did.
- Chars, i8, u64, i128, arrays, Durations, Frozen and Box as items, and `Natural`s around 2^63.
- 1,440,000 samples of a group of 144 by `Random.below`, which were evenly spread, a source of numbers
  that fails partway, and 16 tasks that sample one group at once.
