# Notes

## Open questions about the spec
- "Any items the user can order" is taken to mean any type that has `<`. There's no way to pass a
  comparison function, so an item with some other order has to be given by a key, such as its name.
  Floats are ruled out at compile time, since NaN has no place in their order.
- "The subgroup fixing chosen items" is taken to mean that each of them stays where it is, and not
  that they're rearranged among themselves.
- Is polynomial time enough? Some designs that a statistics program could have, such as blocks that
  trade places, take minutes to build (README.md, "Speed"). They're left so. The alternatives are
  more shortcuts, each with a proof, or a randomised chain, which could be wrong and which the spec
  rules out.
- Should a program that says `must not panic` be able to use the package? It can't be released
  today, since the package's run-time checks aren't proved never to fail.

## Rules that must always hold
1. A group's size is exactly the number of elements that I'd get by listing them, however large.
2. A permutation is called a member exactly when I can make it from the generators.
3. A stabiliser has just the elements that leave each of my chosen items alone, and a group's size
   is an item's orbit length times the size of its stabiliser.
4. If my random numbers are uniform, every element is equally likely, and nothing else is ever drawn.
5. A permutation never loses or duplicates an item. Composing does one and then the other, an
   inverse undoes it, and its cycles give the same permutation back.
6. Building a group takes polynomial time in its items and generators, and a membership test is
   cheap afterward. Neither lists the elements.

## Other rules
- Choosing an item twice for a stabiliser, or one that the group never moves, is allowed and changes
  nothing.
- The same generators, in the same order, and the same random numbers give the same sample. Other
  generators of the same group may give another, and so may another version of this package.
- A sample only calls `below(n)` with an n of 2 or more, and never for a group of one element.
- A program that imports the package doesn't have to prove any of its claims again, whatever its
  items are, unless it says `must not panic`.
- A group spends at most about 250 MB on making itself faster, however many blocks it has. That's on
  top of what its chains need, and a stabiliser is a group of its own.
