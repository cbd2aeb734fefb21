// Compares groups with a listing, for the other types of item that README.md offers. Each list of
// items is out of order, and has some that only differ in their last part.
import permgroups { Group, Natural, Permutation }
import ../fixtures/permutations { from_cycles }
import ../src/listing { SmallGenerators, SmallPoint, all_permutations, from_swaps, small_degree }
import ./compare { expect_same_as_listing, permutation_of }

data Seat { row: Text, number: Int }

Seat is Ordered

fn expect_group_and_its_parts<T: Ordered + Key + Copy + Owned>(
  items: [T],
  swaps: SmallGenerators,
  fixed: SmallPoint,
) {
  generators = swaps.map(from_swaps)
  group = Group<T>.new(generators.map(images => permutation_of(items, images)))
  elements = listing.elements(small_degree, generators).keys()
  candidates = all_permutations(small_degree)
  expect_same_as_listing(group, items, elements, candidates)

  kept = elements.filter(element => element[fixed] == fixed)
  expect_same_as_listing(group.stabiliser([items[fixed]]), items, kept, candidates)

  orbit = Set.of(elements.map(element => Int(element[fixed]))).keys()
  narrowed = group.narrowed_to(orbit.map(point => items[point]))
  expect_same_as_listing(narrowed, items, listing.narrowed(elements, orbit), candidates)
}

test "groups of tuples agree with a listing" (swaps: SmallGenerators, fixed: SmallPoint) {
  items: List<(Int, Text)> = [(2, "a"), (1, "b"), (-1, ""), (1, "a"), (2, ""), (1, "ab")]
  expect_group_and_its_parts(items, swaps, fixed)
}

test "groups of lists agree with a listing" (swaps: SmallGenerators, fixed: SmallPoint) {
  items: List<List<Int>> = [[1, 0], [], [2], [1], [1, 0, 0], [0, 9]]
  expect_group_and_its_parts(items, swaps, fixed)
}

test "groups of records agree with a listing" (swaps: SmallGenerators, fixed: SmallPoint) {
  seats = [("B", 2), ("A", 10), ("B", 1), ("É", 1), ("A", 9), ("a", 1)]
  expect_group_and_its_parts(seats.map(((row, number)) => Seat { row, number }), swaps, fixed)
}

test "groups of the most extreme Ints agree with a listing" (
  swaps: SmallGenerators,
  fixed: SmallPoint,
) {
  items = [Int.max_value(), 0, Int.min_value(), 1 << 32, -1, Int.max_value() - 1]
  expect_group_and_its_parts(items, swaps, fixed)
}

test "permutations can be items themselves" {
  first = from_cycles([[1, 2]])
  still = from_cycles([])
  last = from_cycles([[2, 3]])
  turn = Permutation<Permutation<Int>>.from_cycles([[first, still, last]])
  expect "{turn}" == "(() (2 3) (1 2))"

  group = Group<Permutation<Int>>.new([turn])
  expect group.size() == Natural.of(3)
  expect group.orbit(first) == [still, first, last]
  expect group.orbit(from_cycles([[1, 3]])) == [from_cycles([[1, 3]])]
}
