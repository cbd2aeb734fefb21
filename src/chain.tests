import ./listing { Listed, SmallGenerators, all_permutations, from_swaps, small_degree }

fn expect_same_as_listing(degree: Size, generators: [Listed]) {
  chain = Chain.new(degree, generators)
  elements = listing.elements(degree, generators)

  var size = 1
  for length in chain.orbit_lengths() { size *= length }
  expect size == elements.size
  expect Set.of(all_permutations(degree).filter(images => chain.has(images))) == elements
}

test "a chain with nothing to generate has only the identity" {
  expect_same_as_listing(0, [])
  expect_same_as_listing(3, [])
  expect_same_as_listing(3, [[0, 1, 2], [0, 1, 2]])
}

test "every pair of generators on four points agrees with a listing" {
  all = all_permutations(4)
  for first in all {
    for second in all { expect_same_as_listing(4, [first, second]) }
  }
}

test "a chain's size and members agree with a listing" (generators: SmallGenerators) {
  expect_same_as_listing(small_degree, generators.map(from_swaps))
}
