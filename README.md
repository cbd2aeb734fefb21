# permgroups
A few ways to rearrange some items can combine into far more rearrangements than anyone could list.
The six turns of Rubik's cube make 43 quintillion. Such a collection is called a permutation group,
and this Stet package answers questions about one without listing it.

You can count a group exactly, ask whether it has a rearrangement, and draw one at random with equal
chances. For a puzzle, you can also get the moves that solve a position. So a game can deal scrambles
and give hints, and a statistics program can draw shuffles that respect an experiment's design.

This page shows each job, then says [what's proved](#whats-proved) and
[what's only tested](#whats-only-tested), and ends with [speed and limits](#speed-and-limits). Read
that last part before you try a very large group or puzzle.

## Getting started
Add the package to your program with `stet add PATH_TO_THIS_FOLDER me/permgroups`. A program that says
`must not panic` can't use it, since its run-time checks aren't proved never to fail.

This example has a square with the corners a, b, c and d, which can be turned or flipped. Like each
example here, it's a whole program, and is followed by what it prints.

```stet
import me/permgroups { Group, Permutation }

fn main() {
  turn = Permutation<Text>.from_cycles([["a", "b", "c", "d"]])
  flip = Permutation<Text>.from_cycles([["b", "d"]])
  Console.print("A turn and then a flip make {turn.then(flip)}.")

  square = Group<Text>.new([turn, flip])
  Console.print("The square has {square.size()} positions.")

  swap = Permutation<Text>.from_cycles([["a", "b"]])
  Console.print("Can just a and b be swapped? {square.has(swap)}")
  Console.print("While a stays, b can go to {square.stabiliser(["a"]).orbit("b")}.")
}
```
```text
A turn and then a flip make (a d)(b c).
The square has 8 positions.
Can just a and b be swapped? false
While a stays, b can go to ["b", "d"].
```

For a longer example, demo/main.stet solves a sliding puzzle and shuffles patients.

## Permutations
A permutation is one rearrangement, and is written as cycles. The cycle (a b c) sends a to b, b to c
and c to a, and leaves alone any item that it doesn't mention.

An item can be an integer, a Text, a tuple, a list, a permutation or a record that `is Ordered`, but
not a float. Items are ordered by their own `<`, and you can't pass a comparison function. A variant
has no `<`, so use its `name`. Permutations can be compared with `==`, sorted and used as keys.

| Call | What it does |
|-|-|
| `Permutation<T>.identity()` | It returns the permutation that moves nothing. |
| `Permutation<T>.from_cycles(cycles)` | Its result sends each item to the next in its cycle. It fails with `NotAPermutation` if an item is listed twice. |
| `Permutation<T>.from_images(items, images)` | Its result sends `items[i]` to `images[i]`. It fails with `NotAPermutation` unless those are the same items, once each. |
| `p.apply(item)` | It says where the item goes. |
| `p.then(q)` | Its result applies **p first, and q second.** |
| `p.inverse()` | Its result undoes p. |
| `p.narrowed_to(items)` | Its result sends these items where p does, and leaves the rest alone. It fails with `NotClosed` if they have only part of a cycle. |
| `p.cycles()` | It lists the cycles of two or more items, in order, each from its least item. |
| `p.moved_items()` | It lists the items that move, in order. |

A permutation prints as its cycles. A text prints as it is if it's one or more ASCII letters, digits,
hyphens and underscores. Any other is in double quotes, as it is in a printed list, so a swap may
print as `("Ann Lee" Bo)`. No two permutations of texts print alike. An item with a printed form of
your own can still mislead, if that has spaces or brackets, or is the same for two items.

## Groups
You make a group from a few permutations, which are called its generators. Its elements are all that
those can make, one after another. An item's orbit is everywhere that the elements can send it.

| Call | What it does |
|-|-|
| `Group<T>.new(generators)` | It builds the group. This is the slow step, so keep the result. |
| `g.size()` | It counts the elements, as a `Natural`. |
| `g.has(p)` | It says whether p is an element. |
| `g.orbit(item)` | It lists the item's orbit, in order, including the item itself. |
| `g.orbits()` | It lists the orbits that have two or more items. |
| `g.stabiliser(items)` | It returns the group of the elements that leave each of these items where it is. An item may be listed twice, or never move. |
| `g.narrowed_to(items)` | It returns the group of what the elements do to just these items. It fails with `NotClosed` if they have only part of an orbit. |
| `g.generators()` | It returns some permutations that generate g, which needn't be the ones that you gave. |
| `g.sample(below)` | It draws a random element. |

A `Natural` is a whole number of any size. It prints in decimal, and has `==`, `Natural.of(n)`,
`times`, `is_less_than` and `to_int()`, which is none if it doesn't fit.

### Drawing a random element
You supply the random numbers, as a function `below(n)` that returns one from 0 to n - 1. If it
returns any other, `sample` fails with `BadDraw`. If your numbers are uniform, every element is equally
likely. Here, patients can only trade treatments with others at the same clinic.

```stet
import me/permgroups { Group, Permutation }
import random

fn main() {
  // A cycle of a clinic's patients, and one swap, generate every order of them.
  design = Group<Text>.new([
    Permutation<Text>.from_cycles([["Ann", "Bo", "Cy"]]),
    Permutation<Text>.from_cycles([["Ann", "Bo"]]),
    Permutation<Text>.from_cycles([["Di", "Ed"]]),
  ])

  Console.print("There are {design.size()} shuffles, within {design.orbits()}.")

  // For a fresh shuffle on each run, write `design.sample(Random.below)`.
  var rng = random.new(2027)
  for _ in 0..2 { Console.print("{design.sample(n => rng.below(n))}") }
}
```
```text
There are 12 shuffles, within [["Ann", "Bo", "Cy"], ["Di", "Ed"]].
(Ann Bo Cy)(Di Ed)
(Ann Bo)(Di Ed)
```

The same generators in the same order, with the same numbers, always give the same sample. Other
generators of the same group may give another, and so may another version of this package.

### Narrowing to some of the items
A stabiliser holds some items still. Narrowing ignores some instead, as a beginner ignores a cube's
edges while solving its corners.

```stet
import me/permgroups { Group, NotClosed, Permutation }

fn main() {
  both = Permutation<Int>.from_cycles([[1, 2], [3, 4]])
  Console.print("To 1 and 2, it does {both.narrowed_to([1, 2])}.")

  group = Group<Int>.new([both, Permutation<Int>.from_cycles([[3, 4, 5]])])
  Console.print("3, 4 and 5 have {group.narrowed_to([3, 4, 5]).size()} orders.")
  Console.print("If 1 and 2 have to stay, they have {group.stabiliser([1, 2]).size()}.")

  chosen = [1, 2, 3]
  _ = group.narrowed_to(chosen) catch NotClosed { position } {
    Console.print("{chosen[position]} can go to an item that wasn't chosen.")
  }
}
```
```text
To 1 and 2, it does (1 2).
3, 4 and 5 have 6 orders.
If 1 and 2 have to stay, they have 3.
3 can go to an item that wasn't chosen.
```

- Elements that differ only outside the chosen items become one. The result is an ordinary group, and
  the original is unchanged.
- The order of the chosen items makes no difference to the result, or to its samples. An item may be
  listed twice, or never move. Choosing none gives the identity, or the group that has only that.
- Part of an orbit is always refused, and the group is never cut down to the elements that stay
  inside it. `NotClosed` has the `position` in your list, from 0, of the first item that can be sent to
  one that you didn't choose. Add the rest of its orbit, or use `stabiliser` to hold those others still.

## Puzzles
A puzzle is a list of moves, each of which is a permutation with a name. A position is a permutation
too, which sends each item from its home to where it is now. An answer is a list of `Step`s. Each has a
move's `name` and a `count` of turns, which are backwards if it's negative.

```stet
import me/permgroups { Move, Permutation, Puzzle }

fn main() {
  square = Puzzle<Text>.new([
    Move { name: "turn", permutation: Permutation<Text>.from_cycles([["a", "b", "c", "d"]]) },
    Move { name: "flip", permutation: Permutation<Text>.from_cycles([["b", "d"]]) },
  ])

  position = Permutation<Text>.from_cycles([["a", "d"], ["b", "c"]])
  match square.solve(position) {
    :steps(steps) => {
      for step in steps { Console.print("{step.name} {step.count}") }
      Console.print("That leaves {position.then(square.play(steps))}.")
    }
    :unsolvable => Console.print("No moves can solve that.")
    :too_long => Console.print("That can be solved, but I'd need over a million turns.")
  }
}
```
```text
flip 1
turn -1
That leaves ().
```

| Call | What it does |
|-|-|
| `Puzzle<T>.new(moves)` | It prepares the puzzle. This is the slow step, so keep the result. It fails with `RepeatedName` if two moves have one name. |
| `p.group()` | It returns the group that the moves generate, whose `sample` deals a scramble. |
| `p.play(steps)` | It returns the permutation that the steps make, first to last. A count can be any Int, and a large one is just as quick. It fails with `UnknownName` if a step names no move. |
| `p.solve(position)` | It looks for steps that leave every item at home. Its `Solution` is `:steps(steps)`, `:unsolvable` or `:too_long`. |
| `p.solve_items(position, items)` | It looks for steps that leave these items at home, and the rest anywhere. There can be some when the whole position has none. An item may be listed twice, or never move. |

- `:too_long` means that the goal can be reached, but the answer found has over a million turns. The
  goal may still have a shorter one, so see [how long answers are](#how-long-answers-are).
- No two neighbouring steps name the same move. Each count is the nearest to zero that does the job,
  positive in a tie, and never 0. A goal that's already met, as it is if you choose no items, gets no
  steps.
- If all of the moves commute, so that their order never matters, an answer names each at most once.
  Lights Out is like that.
- With at most 20 moves, a goal within four turns gets a shortest answer. Others needn't be shortest.
  So for hints, keep an answer while the player follows it, since asking again after each step can
  lead in a circle.
- The same moves in the same order, with the same position and goal, give the same answer on every
  run, whatever was asked before. Another version of this package may give another.

## What's proved
The proofs are checked for items that are Ints, and cover the calls that return, on any number of
items and generators. They don't show that a call finishes, how long it takes, or that it never
panics.

**Permutations**
- A permutation never loses or duplicates an item, and `==` holds exactly when two send every item
  to the same place.
- `from_images` and `from_cycles` accept exactly the valid inputs, send each item where they were
  told to, and move nothing else.
- `then` applies one permutation and then the other, and `inverse` undoes one from either side.
- `cycles` lists each moved item once, and `from_cycles` turns that back into the same permutation.
- `narrowed_to` sends each chosen item where the original does, and moves no other. It fails just when
  a chosen item is sent to one that wasn't chosen, and gives the position of the first.

**Groups**
- `has` is true exactly when the generators, applied one after another in some order, make the
  permutation. That holds however the group was built.
- `stabiliser` has just the elements that leave each chosen item alone.
- What `generators` returns makes the same group again.
- `narrowed_to` has just the original's elements, narrowed, so none moves an item that wasn't chosen.
  It fails just when some element sends a chosen item to one that wasn't chosen, and gives the position
  of the first such item.
- `orbit` lists, once each, just the items that some element sends this one to. `orbits` lists every
  orbit of two or more items, and nothing that isn't one.
- A sample is always a member. It's picked by a list of numbers, each below a limit that the group
  sets, and each member is picked by exactly one such list. So samples are uniform if the lists are.
  That the list is just what your `below` returned is only tested.
- `size` counts each element once, in a stabiliser or a narrowed group too: it's the number of those
  lists. Working it out takes at most one multiplication of `Natural`s for each nine digits.
- A `Natural`'s products, comparisons and conversions from and to Int are exact.

**Puzzles**
- `new` refuses just the lists that repeat a name, and names one that's repeated. The puzzle's group
  has just what its moves can make.
- `play` sends each item where the steps would, a turn at a time. It refuses just the lists that have
  an unknown name, and names one of those.
- `solve` and `solve_items` say `:unsolvable` exactly when no sequence of moves reaches the goal. Any
  other goal gets steps or `:too_long`, and nothing is proved about which. Even one that's a few dozen
  turns away can get `:too_long`.
- An answer has at most a million turns, no count of 0, and no two neighbours that name one move.
- If all of the moves commute, an answer names none of them twice.
- An answer reaches its goal, but that's **checked on every call**: it's played before it's returned,
  and a wrong one would panic. The search that finds it is only tested.

The claims are in permgroups.stet, src/permutation.stet, src/puzzle.stet and proved.stet, and
src/recipe.stet defines what generators can make. The lemmas are in src/lemmas/.

## What's only tested
- **That `sample` asks `below` once for each limit, and uses the answers as they are.** Uniform
  sampling rests on that. It's proved only for one source, which works each number out from its
  limit. On groups that are small enough to list, trying every list of answers gives each element
  exactly once, and no limit is below 2.
- **That a size is an orbit's length times its stabiliser's size.** It follows from what's proved of
  each, but no claim states it.
- **That other types of item work as Ints do.** Groups of Texts, tuples, lists and records are compared
  with a list of all their elements.
- **How much time and memory a group takes.** That building takes polynomial time is argued in
  src/chain/build.stet and known_size.stet. Tests count the work of building, and the memory that
  blocks take, at drawn sizes, and check that unlinked generators are kept apart. test/large.sh,
  many_generators.sh and necklaces.sh hold large groups to the limits in NOTES.md, and to some looser
  ones.
- **That samples repeat,** within a run and from one run to the next, and that a narrowed group's
  don't depend on the order of the chosen items. The compiler also checks that `new`, `stabiliser`,
  a group's `narrowed_to` and `sample` use no clock or outside source of random numbers.
- **That a goal that can be reached gets steps,** unless the answer found is too long. That, the
  shortest answers, the empty one for a goal that's met, and counts being nearest to zero, are compared
  with a listing for generated puzzles on 6 items, and with the cases in tests/solving.tests.
- **How long answers are, how fast they come, and that they repeat.** The polynomial bound is argued
  in src/solver/plan.stet and word.stet. test/puzzles.sh, rings.sh and lights_out.sh hold large puzzles
  to the limits in NOTES.md.
- **That no two permutations of texts print alike.** Drawn ones are read back from how they print.
- **Some smaller things.** They are other printing, how permutations sort, which mistake
  `NotAPermutation` names, which of several repeated or unknown names is refused, the order in which
  cycles, items and orbits are listed, and that no orbit is listed twice.

The tests also check the proved answers against a listing of every element: for generated groups on
6, 8 and 625 items, every pair of generators on 4, and some groups on 503. Larger groups, such as
Rubik's cube and the Mathieu group M24, are compared with their known sizes.

That a number from `below` is in range is checked on every call, and test/readme.sh runs the examples
on this page.

## Speed and limits
All of these times are from one core of a server.

### Building a group
To measure some of these yourself, run `stet build bench/main.stet -o tmp/bench && tmp/bench`.

| Group | Building | `has` |
|-|-|-|
| Every order of 500 items | 0.6 s | 0.5 ms |
| Every order of 1,000 items | 6 s | 5 ms |
| Every order of 700 items, from all 244,650 of its swaps | 6 s | |
| Every order within each of 10,000 blocks of 10 | 0.2 s | 16 ms |
| 20 blocks of 10 that can also trade places | 0.8 s | 0.03 ms |
| The rotations of a million items, or the shifts of a 1,000 by 1,000 grid | 0.6 s | 150 ms |

Generators that share no items, directly or through others, are handled apart, so the costs of
separate blocks just add up. Fifty blocks of 500 take 20 s and 1.6 GB. `size` takes seconds once it has
hundreds of thousands of digits. While a group is built, each generator takes about 10 bytes for each
item of its block, which comes to 1.7 GB for all those swaps.

**One needless generator can make a quick design slow,** if it links parts that were separate. 500
separate pairs build in 1 ms, and in three minutes once a generator that swaps them all is added.

Three kinds of group are quick even when they're large. They are every order of some items, every even
order, and those whose generators commute and have one orbit, such as rotations. **Any other large
group can take minutes to build.**

| Group | Building |
|-|-|
| 50 blocks of 10 that can also trade places | 30 s |
| 5 blocks of 100 that can also trade places | 1 min |
| 300 blocks of 10 that only trade places whole | 2 min |
| Every order of the rows and of the columns of a 100 by 100 grid | 3 min |
| Two rings of 50,000 items that turn together | 1 min |
| The rotations and reflections of 100,000 items, or the powers of one shuffle of them | over 5 min |

### Stabilisers and narrowing
These seldom take longer than building the group did, whatever its kind. For a necklace of 100,000
beads with two faces, fixing a bead takes 0.04 s and narrowing to the beads 0.08 s. Narrowing to whole
blocks usually just copies them. In three cases, a call can be far slower than making the original was.

- **You fix or choose many items from many orbits that the generators link.** In Lights Out, each
  light is an orbit, and the moves link them all. Fixing a third of its items takes about twice as
  long as building the board did, and longer with more colours.
- **You narrow a group of many linked parts, and every orbit that you choose is short.** Short means
  no longer than the number of items that you'd have to hold still to stop everything moving, which in
  Lights Out is about one for each light. The call then takes as long as `new` would for those parts
  if they were linked, even when the original came quickly from a stabiliser or a narrowing.
- **Your group is very unlucky.** These calls try a fixed series of products of the generators. If
  those keep missing part of the group, the call builds its result the slow way, as `new` would. The
  result is still right, and no group that the tests draw has needed that.

### How long answers are
These are for sampled positions. To measure some of them yourself, run `sh test/puzzles.sh`,
`sh test/rings.sh` or `sh test/lights_out.sh`.

| Puzzle | Preparing | Solving | Mean turns | Most turns |
|-|-|-|-|-|
| Rubik's cube | 0.05 s | 0.6 ms | 98 | 144 |
| The same, for the 20 stickers that U moves | | 11 ms | 27 | 40 |
| The 4 x 4 x 4 cube | 0.4 s | 2 ms | 258 | 305 |
| The 7 x 7 x 7 cube | 5 s | 12 ms | 1,055 | 1,111 |
| 30 items, by a cut and a swap | 0.02 s | 2 ms | 610 | 732 |
| 100 items, by a cut and a swap | 2 s | 44 ms | 8,365 | 9,291 |
| A 10 x 10 board whose rows and columns shift | 1 s | 4 ms | 746 | 846 |
| The same, for its top row | | 25 ms | 49 | 57 |
| A 20 x 20 board | 25 s | 28 ms | 6,316 | 6,423 |
| The same, for its top row | | 1.3 s | 201 | 215 |
| 50 items, by two random shuffles | 0.5 s | 0.1 s | 10,853 | 12,040 |
| Two rings of 60 beads that cross twice | 1.3 s | 14 ms | 7,555 | 9,398 |
| Two rings of 100 beads that cross twice | 3 s | 70 ms | 22,753 | 28,780 |
| Lights Out, 15 x 15 with three colours and a knight's moves | 6 s | 3 ms | 147 | 164 |
| Lights Out, 16 x 16 with seven colours | 33 s | 10 ms | 424 | 444 |

If the moves all commute, an answer has at most half a full circle of each. So it's never too long
unless those add up to over a million turns, as on a gear with a cycle of each prime length below 100.

**For any other puzzle, no length is promised,** so try yours on a few samples. It helps if some short run
of moves disturbs only a few items, but that isn't always enough: two crossing rings of 200 beads can
be too long. Without such a run, answers are soon too long. Two copies of 40 items that go through the
same two random shuffles are like that, and with 100 items in each, preparing takes 40 s and 1.4 GB.

## Working on the package
A group is kept as stabiliser chains, which are built by the deterministic Schreier-Sims algorithm.
Start reading at permgroups.stet, which has the calls. src/factor.stet splits a group into its
unlinked parts, src/chain.stet and src/chain/ hold the chain for one part, and src/solver/ finds a
puzzle's answers. The tests and the programs in bench/ share the helpers in fixtures/. NOTES.md has the
rules that a change must keep, and `sh .ci/run` runs all of the proofs and tests.
