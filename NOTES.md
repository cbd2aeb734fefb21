# Notes

## Open questions about the spec
None.

## Rules that must always hold
1. A group's size is exactly the number of elements that I'd get by listing them, however large.
2. A permutation is called a member exactly when I can make it from the generators.
3. A stabiliser has just the elements that leave each of my chosen items alone, and a group's size
   is an item's orbit length times the size of its stabiliser.
4. If my random numbers are uniform, every element is equally likely, and nothing else is ever drawn.
5. A permutation never loses or duplicates an item. Composing does one and then the other, an
   inverse undoes it, and its cycles give the same permutation back.
6. Building a group takes polynomial time in its items and generators, and a membership test is
   cheap afterward. Neither lists the elements.
7. If I play an answer from its position, I reach my goal.
8. A goal is called unsolvable exactly when no sequence of moves reaches it.
9. Preparing and solving a puzzle take polynomial time, and never need a list of the group's
   elements.
10. What I narrow never moves an item that I didn't choose.
11. A narrowed group has just the original's elements, narrowed, and counts each of them once.
12. If my puzzle's moves all commute, an answer never names a move twice.
13. Two different permutations of texts never print alike.

## Other rules
- Items are ordered by their own `<`. There's no way to pass a comparison function.
- Choosing an item twice for a stabiliser, or one that the group never moves, is allowed and changes
  nothing.
- The same generators, in the same order, and the same random numbers give the same sample. Other
  generators of the same group may give another, and so may another version of this package.
- A sample only calls `below(n)` with an n of 2 or more, and never for a group of one element.
- A program that imports the package doesn't have to prove any of its claims again, whatever its
  items are, unless it says `must not panic`.
- A group spends at most about 250 MB on making itself faster, however many blocks it has. That's on
  top of what its chains need, and a stabiliser or a narrowed group is a group of its own.
- Every order of 700 items is built within 30 seconds, even from all of its swaps.
- Narrowing sends each chosen item where the original does. An item may be chosen twice, or be one
  that never moves, and choosing none gives the identity, or the group that has only that.
- Narrowing to part of a cycle or an orbit is refused. A group is never cut down to the elements that
  stay inside.
- The order of the chosen items makes no difference to what's narrowed, or to its samples. A refusal
  gives the position in my list of the first item that can be sent to one that I didn't choose.
- A stabiliser or a narrowing seldom takes longer than building the group did. Narrowing to half of
  10,000 blocks of 10 takes under 10 seconds. Fixing a bead of a necklace with two faces, or narrowing
  it, takes under 2 seconds for 20,000 beads and under 10 for 100,000.
- Either can still be far slower for many items from many linked orbits, or if the products that it
  tries keep missing part of the group. Narrowing a group of many linked parts to short orbits builds
  them afresh, however quickly the original was made.
- A puzzle may have no moves, and a move may do nothing or equal another. Any text is a name, and
  names are compared exactly. If several names are repeated or unknown, the first is the one refused.
- An item may be chosen twice for a goal, or be one that no move touches. A goal that's already met,
  as it is when no item is chosen, gets no steps.
- In an answer, no two neighbouring steps name the same move. Each count is the nearest to zero that
  makes the same permutation, positive in a tie, and never 0.
- An answer has at most a million turns. If the one found has more, the result is "too long", even
  if the goal has a shorter one.
- A step's count can be any Int.
- With at most 20 moves, a goal that can be reached in four turns or fewer gets a shortest answer.
- The same moves in the same order, with the same position and goal, give the same answer on every
  run, whatever was asked before. Another version of this package may give another.
- Answers for sampled positions have at most 250 turns on Rubik's cube, and 150 on average, whether
  for everything or for the 20 stickers that U moves. They have at most 1,000 on the 4 x 4 x 4 cube,
  2,000 on 30 items with a cut and a swap, and 5,000 on a 10 x 10 board whose rows and columns shift.
- Each of those puzzles, and a gear with a cycle of each prime length below 100, is prepared within
  10 seconds. A position of Rubik's cube is then solved within 20 ms, or 100 ms for chosen items.
- Two rings of 60 beads that cross twice, 5 beads apart on one and 5 or 7 on the other, take at most
  50,000 turns for sampled positions. Rings of 80 that cross 5 apart, and of 100 that cross 9 apart,
  take at most 100,000. Each pair is prepared within 30 seconds. Other puzzles may be too long, even
  close to home.
