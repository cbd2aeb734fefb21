# Notes

## Open questions about the spec
None.

## Rules that must always hold
1. A group's size is exactly the number of elements that I'd get by listing them, however large.
2. A permutation is called a member exactly when I can make it from the generators.
3. A stabiliser has just the elements that leave each of my chosen items alone, and a group's size
   is an item's orbit length times the size of its stabiliser.
4. If my random numbers are uniform, every element is equally likely, and nothing else is ever drawn.
5. A permutation never loses or duplicates an item. Composing does one and then the other, an
   inverse undoes it, and its cycles give the same permutation back.
6. Building a group, preparing a puzzle and solving one take polynomial time in the items and
   generators, and a membership test is cheap afterward. None of them lists the elements.
7. If I play an answer from its position, I reach my goal.
8. A goal is called unsolvable exactly when no sequence of moves reaches it.
9. What I narrow never moves an item that I didn't choose. A narrowed group has just the original's
   elements, narrowed, and counts each of them once.
10. If my puzzle's moves all commute, an answer never names a move twice.
11. Two different permutations of texts never print alike.

## Other rules
- A sample only calls `below(n)` with an n of 2 or more, and never for a group of one element.
- A puzzle may have no moves, and a move may do nothing or equal another.
- Any text is a name, and names are compared exactly. The one that's refused is the first that
  repeats an earlier one, or the first that's unknown.
- A program that imports the package doesn't have to prove any of its claims again, whatever its
  items are, unless it says `must not panic`.

### Limits on memory, times and turns
README.md has what was measured. These are what a change has to stay within.

- A group spends at most about 250 MB on making itself faster, however many blocks it has. That's on
  top of what its chains need, and a stabiliser or a narrowed group is a group of its own.
- Every order of 700 items is built within 30 seconds, even from all of its swaps.
- Narrowing to half of 10,000 blocks of 10 takes under 10 seconds.
- Fixing a bead of a necklace with two faces, or narrowing it, takes under 2 seconds for 20,000 beads
  and under 10 for 100,000.
- Answers for sampled positions have at most 250 turns on Rubik's cube, and 150 on average, whether
  for everything or for the 20 stickers that U moves. They have at most 1,000 on the 4 x 4 x 4 cube,
  2,000 on 30 items with a cut and a swap, and 5,000 on a 10 x 10 board whose rows and columns shift.
- Each of those puzzles, and a gear with a cycle of each prime length below 100, is prepared within
  10 seconds. A position of Rubik's cube is then solved within 20 ms, or 100 ms for chosen items.
- Two rings of 60 beads that cross twice, 5 beads apart on one and 5 or 7 on the other, take at most
  50,000 turns for sampled positions. Rings of 80 that cross 5 apart, and of 100 that cross 9 apart,
  take at most 100,000. Each pair is prepared within 30 seconds.
