// Compares groups with a listing of their elements.
import permgroups { Group, Natural, Permutation }
import ../src/listing { Listed, SmallGenerators, all_permutations, from_swaps, small_degree }

// These aren't in order, so that an item's place in the order isn't its point in the model.
const names: List<Text> = ["oak", "ash", "yew", "elm", "fir", "box"]

fn named(images: Listed) -> Permutation<Text> {
  Permutation<Text>.from_images(names, images.map(image => names[image]))
}

test "a group's size and members agree with a listing" (swaps: SmallGenerators) {
  generators = swaps.map(from_swaps)
  group = Group<Text>.new(generators.map(named))
  elements = listing.elements(small_degree, generators)
  expect group.size() == Natural.of(elements.size)
  expect Set.of(all_permutations(small_degree).filter(images => group.has(named(images))))
    == elements
}

test "generators that move different items don't mix, until another links them" {
  left: Listed = [1, 0, 2, 3, 4, 5]
  right: Listed = [0, 1, 3, 4, 2, 5]
  link: Listed = [0, 2, 1, 3, 4, 5]
  apart = Group<Text>.new([named(left), named(right)])
  expect apart.size() == Natural.of(6) and not apart.has(named(link))
  expect Group<Text>.new([named(left), named(right), named(link)]).size() == Natural.of(120)
}

test "no member moves an item that no generator moves" {
  group = Group<Int>.new([Permutation<Int>.from_cycles([[1, 2]])])
  expect not group.has(Permutation<Int>.from_cycles([[1, 2], [3, 4]]))
  expect not group.has(Permutation<Int>.from_cycles([[1, 3]]))
}

test "with no generators, the identity is the only member" {
  group = Group<Int>.new([])
  expect group.size() == Natural.of(1) and group.has(Permutation<Int>.identity())
  expect not group.has(Permutation<Int>.from_cycles([[1, 2]]))
}
