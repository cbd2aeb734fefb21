# permgroups
Permutation groups over any ordered items, as a Stet package. From a few generators it builds a
stabiliser chain with the deterministic Schreier-Sims algorithm. That gives exact sizes, membership
tests, orbits, stabilisers and uniform samples, without listing the elements. For a puzzle, it also
gives the moves that solve a position.

Add it to a program with `stet add PATH_TO_THIS_FOLDER me/permgroups`, and then:

```stet
import me/permgroups { Group, Permutation }

fn main() {
  turn = Permutation<Text>.from_cycles([["a", "b", "c", "d"]])
  flip = Permutation<Text>.from_cycles([["b", "d"]])
  Console.print("{turn.then(flip)}")  // (a d)(b c)

  square = Group<Text>.new([turn, flip])
  Console.print("{square.size()}")  // 8
  Console.print("{square.has(Permutation<Text>.from_cycles([["a", "b"]]))}")  // false
  Console.print("{square.stabiliser(["a"]).orbits()}")  // [["b", "d"]]
  Console.print("{square.sample(Random.below)}")  // Any of the eight, with equal chances.
}
```

demo/main.stet solves a sliding puzzle, and shuffles patients within their clinics.

A program that says `must not panic` can't use this package, since its run-time checks aren't proved
never to fail.

## Permutations
An item can be an integer, a Text, a tuple, a list or a record that `is Ordered`, but not a float.
A variant has no `<`, so use its `name`. A permutation leaves alone any item that it doesn't
mention. Permutations can be compared with `==`, sorted and used as keys, and they print as cycles.

A text prints as it is if it's one or more ASCII letters, digits, hyphens and underscores. Any other is
in double quotes, as it is in a printed list, so a swap may print as `("Ann Lee" Bo)`. No two
permutations of texts print alike. An item with a printed form of your own can still mislead, if that
has spaces or brackets, or is the same for two items.

| Call | What it gives |
|-|-|
| `Permutation<T>.identity()` | The one that moves nothing |
| `Permutation<T>.from_cycles(cycles)` | The one that sends each item to the next in its cycle. It fails with `NotAPermutation` if an item is listed twice |
| `Permutation<T>.from_images(items, images)` | The one that sends `items[i]` to `images[i]`. It fails with `NotAPermutation` unless those are the same items, once each |
| `p.apply(item)` | Where the item goes |
| `p.then(q)` | **p first, and q second** |
| `p.inverse()` | The one that undoes p |
| `p.narrowed_to(items)` | The one that sends these items where p does, and leaves the rest alone. It fails with `NotClosed` if they have only part of a cycle |
| `p.cycles()` | The cycles of two or more items, in order, each from its least item |
| `p.moved_items()` | The items that move, in order |

## Groups
| Call | What it gives |
|-|-|
| `Group<T>.new(generators)` | All that the generators can make. This is the slow step, so keep the result |
| `g.size()` | The number of elements, as a `Natural` |
| `g.has(p)` | Whether p is an element |
| `g.orbit(item)` | Everywhere that the item can go, in order, including where it is |
| `g.orbits()` | The orbits of two or more items |
| `g.stabiliser(items)` | The subgroup that leaves each of these items where it is. It seldom takes longer than `new` did, except [as below](#stabilisers-and-narrowing) |
| `g.narrowed_to(items)` | The group of g's elements, narrowed to these items. It fails with `NotClosed` if they have only part of an orbit. It seldom takes longer than `new` did, with the same exceptions |
| `g.generators()` | Some permutations that generate g |
| `g.sample(below)` | A random element. `below(n)` has to return a number from 0 to n - 1, or the call fails with `BadDraw`. For repeatable samples, pass `n => rng.below(n)` |

A `Natural` is a whole number of any size. It prints in decimal, and has `==`, `Natural.of(n)`,
`times`, `is_less_than` and `to_int()`, which is none if it doesn't fit.

## Narrowing to some of the items
```stet
import me/permgroups { Group, NotClosed, Permutation }

fn main() {
  both = Permutation<Int>.from_cycles([[1, 2], [3, 4]])
  Console.print("{both.narrowed_to([1, 2])}")  // (1 2)

  group = Group<Int>.new([both, Permutation<Int>.from_cycles([[3, 4, 5]])])
  Console.print("{group.narrowed_to([3, 4, 5]).size()}")  // 6, whatever happens to 1 and 2.
  Console.print("{group.stabiliser([1, 2]).size()}")  // 3, since here they have to stay.

  _ = group.narrowed_to([1, 2, 3]) catch NotClosed { position } {
    Console.print("{position}")  // 2, since 3 can go to 4 or 5, which weren't chosen.
  }
}
```

- Elements that differ only outside the chosen items become one. The result is an ordinary group, and
  the original is unchanged.
- The items can be in any order, and one may be listed twice or never move. Choosing none gives the
  identity, or the group that has only that.
- `NotClosed` has the `position` in your list, from 0, of the first item that can be sent to one that
  you didn't choose. Add the rest of its orbit, or use `stabiliser` to hold those others still.

## Puzzles
```stet
import me/permgroups { Move, Permutation, Puzzle }

fn main() {
  square = Puzzle<Text>.new([
    Move { name: "turn", permutation: Permutation<Text>.from_cycles([["a", "b", "c", "d"]]) },
    Move { name: "flip", permutation: Permutation<Text>.from_cycles([["b", "d"]]) },
  ])

  position = Permutation<Text>.from_cycles([["a", "d"], ["b", "c"]])
  match square.solve(position) {
    :steps(steps) => {
      for step in steps { Console.print("{step.name} {step.count}") }  // flip 1, and turn -1
      Console.print("{position.then(square.play(steps))}")  // ()
    }
    :unsolvable => Console.print("No moves can solve that.")
    :too_long => Console.print("That can be solved, but I'd need over a million turns.")
  }
}
```

A position sends each item from its home to where it is now. A `Step` is a move's `name` and a
`count` of turns, backwards if it's negative.

| Call | What it gives |
|-|-|
| `Puzzle<T>.new(moves)` | A puzzle. This is the slow step, so keep the result. It fails with `RepeatedName` if two moves have one name |
| `p.group()` | The group that the moves generate. Its `sample` deals a scramble |
| `p.play(steps)` | The permutation that the steps make, first to last, as quickly for any count. It fails with `UnknownName` |
| `p.solve(position)` | A `Solution` that leaves every item at home: `:steps(steps)`, `:unsolvable` or `:too_long` |
| `p.solve_items(position, items)` | A `Solution` that leaves these items at home, and the rest anywhere. There can be one when the whole position has none |

- `:too_long` means that the goal can be reached, but the answer found has over a million turns.
- No two neighbouring steps name the same move, and each count is the nearest to zero that does the
  job, positive in a tie. A goal that's already met gets no steps.
- If all of the moves commute, as in Lights Out, an answer names each at most once.
- With at most 20 moves, a goal within four turns gets a shortest answer. Others needn't be shortest.
  So for hints, keep an answer while the player follows it: asking again after each step can lead in
  a circle.
- The same moves in the same order, with the same position and goal, always give the same answer.

These are for sampled positions, on one core of a server. To measure some of them yourself, run
`sh test/puzzles.sh`, `sh test/rings.sh` or `sh test/lights_out.sh`.

| Puzzle | Preparing | Solving | Mean turns | Most turns |
|-|-|-|-|-|
| Rubik's cube | 0.05 s | 0.6 ms | 98 | 144 |
| The same, for the 20 stickers that U moves | | 11 ms | 27 | 40 |
| The 4 x 4 x 4 cube | 0.4 s | 2 ms | 258 | 305 |
| The 7 x 7 x 7 cube | 5 s | 12 ms | 1,055 | 1,111 |
| 30 items, by a cut and a swap | 0.02 s | 2 ms | 610 | 732 |
| 100 items, by a cut and a swap | 2 s | 44 ms | 8,365 | 9,291 |
| A 10 x 10 board whose rows and columns shift | 1 s | 4 ms | 746 | 846 |
| The same, for its top row | | 25 ms | 49 | 57 |
| A 20 x 20 board | 25 s | 28 ms | 6,316 | 6,423 |
| The same, for its top row | | 1.3 s | 201 | 215 |
| 50 items, by two random shuffles | 0.5 s | 0.1 s | 10,853 | 12,040 |
| Two rings of 60 beads that cross twice | 1.3 s | 14 ms | 7,555 | 9,398 |
| Two rings of 100 beads that cross twice | 3 s | 70 ms | 22,753 | 28,780 |
| Lights Out, 15 x 15 with three colours and a knight's moves | 6 s | 3 ms | 147 | 164 |
| Lights Out, 16 x 16 with seven colours | 33 s | 10 ms | 424 | 444 |

If the moves all commute, an answer has at most half a full circle of each. So it's never too long
unless those add up to over a million turns, as on a gear with a cycle of each prime length below 100.

For any other puzzle, no length is promised, so try yours on a few samples. It helps if some short run
of moves disturbs only a few items, but that isn't always enough: two crossing rings of 200 beads can
be too long. Without such a run, answers are soon too long. Two copies of 40 items that go through the
same two random shuffles are like that, and with 100 items in each, preparing takes 40 s and 1.4 GB.

## Speed of groups
These times are from one core of a server. To measure your own, run
`stet build bench/main.stet -o tmp/bench && tmp/bench`.

| Group | Building | `has` |
|-|-|-|
| Every order of 500 items | 0.6 s | 0.5 ms |
| Every order of 1,000 items | 6 s | 5 ms |
| Every order of 700 items, from all 244,650 of its swaps | 6 s | |
| Every order within each of 10,000 blocks of 10 | 0.2 s | 16 ms |
| 20 blocks of 10 that can also trade places | 0.8 s | 0.03 ms |
| The rotations of a million items, or the shifts of a 1,000 by 1,000 grid | 0.6 s | 150 ms |

Generators that share no items, directly or through others, get separate chains, so the costs of
fixed blocks just add up. Fifty blocks of 500 take 20 s and 1.6 GB. `size` takes seconds once it has
hundreds of thousands of digits. While a chain is built, each of its generators takes about 10 bytes
for each of its items, which comes to 1.7 GB for all those swaps.

**One needless generator can make a quick design slow,** if it links parts that were separate. 500
separate pairs build in 1 ms, and in three minutes once a generator that swaps them all is added.

Three kinds of group have a shortcut: every order of some items, every even order, and commuting
generators with one orbit, such as rotations. Any other large group can take minutes to build:

| Group | Building |
|-|-|
| 50 blocks of 10 that can also trade places | 30 s |
| 5 blocks of 100 that can also trade places | 1 min |
| 300 blocks of 10 that only trade places whole | 2 min |
| Every order of the rows and of the columns of a 100 by 100 grid | 3 min |
| Two rings of 50,000 items that turn together | 1 min |
| The rotations and reflections of 100,000 items, or the powers of one shuffle of them | over 5 min |

### Stabilisers and narrowing
These work from the size that the group is known to have, so they need no shortcut. For a necklace of
100,000 beads with two faces, fixing a bead takes 0.04 s and narrowing to the beads 0.08 s. Narrowing
to whole blocks usually just copies them. A call can still be far slower than making the original was:

- **If it fixes or chooses many items from many linked orbits.** It rebuilds the chain for each batch
  of them. A third of the items of Lights Out take about twice as long to fix as the board took to
  build, and more colours make more batches.
- **If it narrows a group of many linked parts to short orbits,** with no more items each than the
  chain has levels. Those are built afresh, as `new` would build them if they were linked, even when
  the original came quickly from another stabiliser or narrowing.
- **If it's very unlucky.** It adds products of the generators, picked by a fixed seed, until the
  size is reached. If 20 rounds in a row add nothing, it builds afresh too. No group that the tests
  draw has done that.

## What's proved
The proofs are checked for items that are Ints, and cover the calls that return. They don't show
that a call finishes, how long it takes, or that it never panics.

**Permutations**
- A permutation never loses or duplicates an item, and `==` holds exactly when two send every item
  to the same place.
- `from_images` and `from_cycles` accept exactly the valid inputs, send each item where they were
  told to, and move nothing else.
- `then` applies one permutation and then the other, and `inverse` undoes one from either side.
- `cycles` lists each moved item once, and `from_cycles` turns that back into the same permutation.
- `narrowed_to` sends each chosen item where the original does, and moves no other. It fails just when
  a chosen item is sent to one that wasn't chosen, and gives the position of the first.

**Groups,** on any number of items and generators
- `has` is true exactly when the generators, applied one after another in some order, make the
  permutation. That includes the groups that are built by a shortcut.
- `stabiliser` has just the elements that leave each chosen item alone.
- What `generators` returns makes the same group again.
- `narrowed_to` has just the original's elements, narrowed, so none moves an item that wasn't chosen.
  It fails just when some element sends a chosen item to one that wasn't chosen, and gives the position
  of the first such item.
- `orbit` lists, once each, just the items that some element sends this one to. `orbits` lists every
  orbit of two or more items, and nothing that isn't one.
- A sample is always a member. It's picked by a list of numbers, each below a limit that the group
  sets, and each member is picked by exactly one such list. So samples are uniform if the lists are.
  That the list is just what your `below` returned is only tested.
- `size` counts each element once, in a stabiliser or a narrowed group too: it's the number of those
  lists. Working it out takes at most one multiplication of `Natural`s for each nine digits.
- A `Natural`'s products, comparisons and conversions from and to Int are exact.

**Puzzles**
- `new` refuses just the lists that repeat a name, and names one that's repeated. The puzzle's group
  has just what its moves can make.
- `play` sends each item where the steps would, a turn at a time. It refuses just the lists that have
  an unknown name, and names one of those.
- `solve` and `solve_items` say `:unsolvable` exactly when no sequence of moves reaches the goal. Any
  other goal gets steps or `:too_long`, and nothing is proved about which. Even one that's a few dozen
  turns away can get `:too_long`.
- An answer has at most a million turns, no count of 0, and no two neighbours that name one move.
- If all of the moves commute, an answer names none of them twice.
- An answer reaches its goal, but that's **checked on every call**: it's played before it's returned,
  and a wrong one would panic. The search that finds it is only tested.

The claims are in permgroups.stet, src/permutation.stet, src/puzzle.stet and proved.stet, and
src/recipe.stet defines what generators can make. The lemmas are in src/lemmas/.

## What's only tested
- **That `sample` asks `below` once for each limit, and uses the answers as they are.** Uniform
  sampling rests on that. It's proved only for one source, which works each number out from its
  limit. On the listed groups, trying every list of answers gives each element exactly once, and no
  limit is below 2.
- **That a size is an orbit's length times its stabiliser's size.** It follows from what's proved of
  each, but no claim states it.
- **Other types of item.** Groups of Texts, tuples, lists and records are compared with a listing.
- **Speed and memory.** The polynomial bound on building is argued in src/chain/build.stet and
  known_size.stet. Tests count the generators that a chain keeps and tries, and the memory that
  blocks take, at drawn sizes. They check that unlinked generators get separate chains. test/large.sh
  holds some large groups to loose limits, and narrowing half of 10,000 blocks to 10 seconds.
  test/many_generators.sh and necklaces.sh hold all the swaps of 700 items, and a necklace's
  stabilisers and narrowings, to the limits in NOTES.md.
- **That samples repeat,** within a run and from one run to the next, and that a narrowed group's
  don't depend on the order of the chosen items. The compiler also checks that `new`, `stabiliser`,
  a group's `narrowed_to` and `sample` use no clock or outside source of random numbers.
- **That a goal that can be reached gets steps,** unless the answer found is too long. That, the
  shortest answers, the empty one for a goal that's met, and counts being nearest to zero, are compared
  with a listing for generated puzzles on 6 items, and with the cases in tests/solving.tests.
- **How long answers are, how fast they come, and that they repeat.** The polynomial bound is argued
  in src/solver/plan.stet and word.stet. test/puzzles.sh, rings.sh and lights_out.sh hold large puzzles
  to the limits in NOTES.md.
- **That no two permutations of texts print alike.** Drawn ones are read back from how they print.
- Other printing, which mistake `NotAPermutation` names, the order in which cycles, items and orbits are
  listed, and that no orbit is listed twice.

The tests also check the proved answers against a listing of every element: for generated groups on
6, 8 and 625 items, every pair of generators on 4, and some groups on 503. Larger groups, such as
Rubik's cube and the Mathieu group M24, are compared with their known sizes.

That a number from `below` is in range is checked on every call.
