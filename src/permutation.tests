const items: List<Int> = [-5, 0, 1, 2, 9, 40]

type Position = Int where 0 <= it < 6
type Swaps = List<(Position, Position)>

fn shuffled(swaps: Swaps) -> List<Int> {
  var images = copy items
  for (first, second) in swaps { images.swap(first, second) }
  images
}

test "a permutation sends each item to its image, and leaves the rest alone" {
  rotation = Permutation<Text>.from_images(["c", "a", "b", "d"], ["a", "b", "c", "d"])
  expect ["a", "b", "c", "d", "e"].map(item => rotation.apply(item)) == ["b", "c", "a", "d", "e"]
  expect rotation.moved_items() == ["a", "b", "c"]
}

test "images that aren't a rearrangement of the items are refused" {
  expect Permutation<Int>.from_images([1, 2], [2]) fails :different_sizes
  expect Permutation<Int>.from_images([1, 2, 1], [2, 1, 2]) fails :repeated_item(2)
  expect Permutation<Int>.from_images([1, 2], [2, 2]) fails :repeated_image(1)
  expect Permutation<Int>.from_images([1, 2], [2, 3]) fails :unknown_image(1)
}

test "a refusal says what's wrong" {
  expect "{NotAPermutation.repeated_item(4)}" == "the item at position 4 was already listed"
  expect "{NotAPermutation.repeated_image(4)}" == "the image at position 4 was already listed"
  expect "{NotAPermutation.unknown_image(4)}" == "the image at position 4 isn't one of the items"
  expect "{NotAPermutation.different_sizes}" == "the numbers of items and images differ"
}

fn two_swaps() -> Text {
  "{Permutation<Int>.from_cycles([[1, 2]])} {Permutation<Text>.from_cycles([["a", "b"]])}"
}

test "one function can make permutations of two types of item" {
  expect two_swaps() == "(1 2) (a b)"
}

test "then applies its receiver first" {
  first = Permutation<Int>.from_images([1, 2], [2, 1])
  second = Permutation<Int>.from_images([2, 3], [3, 2])
  expect first.then(second) == Permutation<Int>.from_images([1, 2, 3], [3, 1, 2])
}

test "composing is associative, and an inverse cancels" (a: Swaps, b: Swaps, c: Swaps) {
  first = Permutation<Int>.from_images(items, shuffled(a))
  second = Permutation<Int>.from_images(items, shuffled(b))
  third = Permutation<Int>.from_images(items, shuffled(c))
  expect first.then(second).then(third) == first.then(second.then(third))
  expect first.then(first.inverse()) == Permutation<Int>.identity()
  expect first.inverse() == Permutation<Int>.from_images(shuffled(a), items)
}

test "cycles come back in one form, without the items that stay" {
  scrambled = Permutation<Int>.from_cycles([[9, 7], [], [4], [3, 1, 2]])
  expect scrambled == Permutation<Int>.from_images([1, 2, 3, 7, 9], [2, 3, 1, 9, 7])
  expect scrambled.cycles() == [[1, 2, 3], [7, 9]]
  expect "{scrambled}" == "(1 2 3)(7 9)"
  expect "{Permutation<Int>.from_cycles([])}" == "()"
}

test "cycles can't repeat or share an item" {
  expect Permutation<Int>.from_cycles([[1, 2, 1]]) fails :repeated_item(2)
  expect Permutation<Int>.from_cycles([[1, 2], [2, 3]]) fails :repeated_item(2)
  expect Permutation<Int>.from_cycles([[1, 2], [2]]) fails :repeated_item(2)
}

test "a permutation's cycles are in order, and give it back" (swaps: Swaps) {
  shuffle = Permutation<Int>.from_images(items, shuffled(swaps))
  cycles = shuffle.cycles()
  expect cycles.is_sorted() and cycles.all(cycle => cycle.size > 1 and cycle.min() == cycle[0])
  expect Permutation<Int>.from_cycles(cycles) == shuffle
}

test "narrowing keeps the chosen cycles, however their items are listed" {
  whole = Permutation<Int>.from_cycles([[1, 2, 3], [4, 5], [6, 7]])
  expect "{whole.narrowed_to([1, 2, 3])}" == "(1 2 3)"
  expect "{whole.narrowed_to([7, 6, 5, 4])}" == "(4 5)(6 7)"
  expect "{whole.narrowed_to([5, 4, 4, 9])}" == "(4 5)"
  expect whole.narrowed_to([]) == Permutation<Int>.identity()
  expect whole.narrowed_to([9]) == Permutation<Int>.identity()
  expect whole.narrowed_to([1, 2, 3, 4, 5, 6, 7]) == whole
}

test "narrowing to part of a cycle is refused, at the first item that would leave" {
  whole = Permutation<Int>.from_cycles([[1, 2, 3], [4, 5]])
  expect whole.narrowed_to([1, 2]) fails NotClosed { position: 1 }
  expect whole.narrowed_to([9, 9, 4, 5, 3, 1, 1]) fails NotClosed { position: 5 }
  expect whole.narrowed_to([4, 1]) fails NotClosed { position: 0 }
  expect "{NotClosed { position: 4 }}"
    == "the item at position 4 can be sent to one that wasn't chosen"
}

test "narrowing gives the whole cycles that are chosen, or fails if one is cut" (
  swaps: Swaps,
  positions: List<Position>,
) {
  shuffle = Permutation<Int>.from_images(items, shuffled(swaps))
  chosen = positions.map(at => items[at])
  touched = shuffle.cycles().filter(cycle => cycle.any(item => chosen.has(item)))
  expect shuffle.narrowed_to(chosen + touched.flatten()) == Permutation<Int>.from_cycles(touched)
  if touched.flatten().any(item => not chosen.has(item)) {
    expect shuffle.narrowed_to(chosen) fails NotClosed { .. }
  }
}

fn two_narrowed() -> Text {
  numbers = Permutation<Int>.from_cycles([[1, 2], [3, 4]])
  letters = Permutation<Text>.from_cycles([["a", "b"], ["c", "d"]])
  "{numbers.narrowed_to([1, 2])} {letters.narrowed_to(["c", "d"])}"
}

test "one function can narrow permutations of two types of item" {
  expect two_narrowed() == "(1 2) (c d)"
}

test "permutations sort by their least moved item, then by its image, and so on" {
  all: List<List<List<Int>>> = [[[2, 3]], [[1, 3]], [], [[1, 2, 3]], [[1, 2]], [[1, 2], [3, 4]]]
  sorted = all.map(cycles => Permutation<Int>.from_cycles(cycles)).sorted()
  expect sorted.map(each => "{each}").join(", ") == "(), (1 2), (1 2)(3 4), (1 2 3), (1 3), (2 3)"
}
