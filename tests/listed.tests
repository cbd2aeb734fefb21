// Compares groups with a listing of their elements.
import permgroups { BadDraw, Group, Natural, NotClosed, Permutation }
import ../fixtures/permutations { from_cycles }
import ../src/listing {
  Listed, SmallGenerators, SmallPoint, all_permutations, from_swaps, small_degree,
}
import ./compare

// These aren't in order, so that an item's place in the order isn't its point in the model.
const names: List<Text> = ["oak", "ash", "yew", "elm", "fir", "box"]

fn named(images: Listed) -> Permutation<Text> { compare.permutation_of<Text>(names, images) }

fn expect_same_as_listing(group: Group<Text>, elements: [Listed]) {
  compare.expect_same_as_listing<Text>(group, names, elements, all_permutations(small_degree))
}

test "a group's size, members, samples and orbits agree with a listing" (swaps: SmallGenerators) {
  generators = swaps.map(from_swaps)
  elements = listing.elements(small_degree, generators).keys()
  expect_same_as_listing(Group<Text>.new(generators.map(named)), elements)
}

type Chosen = List<SmallPoint> where it.size <= 3

test "a stabiliser agrees with a listing" (swaps: SmallGenerators, first: Chosen, second: Chosen) {
  generators = swaps.map(from_swaps)
  var group = Group<Text>.new(generators.map(named))
  var elements = listing.elements(small_degree, generators).keys()
  for points in [first, second] {
    group = group.stabiliser(points.map(point => names[point]))
    elements.retain(element => points.all(point => element[point] == point))
    expect_same_as_listing(group, elements)
  }

  expect_same_as_listing(Group<Text>.new(group.generators()), elements)
}

// It's tried as it is, which often cuts an orbit, and then with all of the orbits that it touches.
test "a narrowed group, or its refusal, agrees with a listing" (
  swaps: SmallGenerators,
  first: Chosen,
  second: Chosen,
) {
  generators = swaps.map(from_swaps)
  var group = Group<Text>.new(generators.map(named))
  var elements = listing.elements(small_degree, generators).keys()
  for points in [first, second] {
    if points.find_where(point => elements.any(element => not points.has(element[point])))
        is some(position) {
      expect group.narrowed_to(points.map(point => names[point])) fails NotClosed { position }
    }

    whole = Set.of(points.flat_map(point => elements.map(element => Int(element[point])))).keys()
    group = group.narrowed_to(whole.map(point => names[point]) + ["pine"])
    elements = listing.narrowed(elements, whole)
    expect_same_as_listing(group, elements)
  }
}

// Generators that move two orbits at once tie them together, which narrowing has to undo.
test "a group on two sets of items narrows to each, in any order" (
  swaps: SmallGenerators,
  left: Chosen,
  fixed: SmallPoint,
) {
  generators = swaps.map(all => from_swaps(all.filter(((a, b)) => left.has(a) == left.has(b))))
  group = Group<Text>.new(generators.map(named))
  elements = listing.elements(small_degree, generators).keys()
  points = List.filled_by(small_degree, point => Int(point))
  for side in [
    points.filter(point => left.has(point)),
    points.filter(point => not left.has(point)),
  ] {
    items = side.map(point => names[point])
    narrowed = group.narrowed_to(items)
    parts = listing.narrowed(elements, side)
    expect_same_as_listing(narrowed, parts)
    expect_same_as_listing(Group<Text>.new(narrowed.generators()), parts)
    expect compare.all_samples(group.narrowed_to(items.reversed() + items))
      == compare.all_samples(narrowed)

    kept = parts.filter(part => part[fixed] == fixed)
    expect_same_as_listing(narrowed.stabiliser([names[fixed]]), kept)
  }

  expect_same_as_listing(group, elements)
}

test "a size is an orbit's length times its stabiliser's size" (swaps: SmallGenerators) {
  group = Group<Text>.new(swaps.map(from_swaps).map(named))
  for name in names + ["pine"] {
    expect group.stabiliser([name]).size().times(Natural.of(group.orbit(name).size)) == group.size()
  }
}

test "the same generators and the same numbers give the same sample" (swaps: SmallGenerators) {
  generators = swaps.map(from_swaps).map(named)
  first = Group<Text>.new(generators)
  samples = compare.all_samples(first)
  stabiliser_samples = compare.all_samples(first.stabiliser(["elm"]))

  second = Group<Text>.new(generators)
  expect compare.all_samples(second) == samples and compare.all_samples(first) == samples
  expect compare.all_samples(second.stabiliser(["elm"])) == stabiliser_samples
}

test "generators that move different items don't mix, until another links them" {
  left: Listed = [1, 0, 2, 3, 4, 5]
  right: Listed = [0, 1, 3, 4, 2, 5]
  link: Listed = [0, 2, 1, 3, 4, 5]
  apart = Group<Text>.new([named(left), named(right)])
  expect apart.size() == Natural.of(6) and not apart.has(named(link))
  expect Group<Text>.new([named(left), named(right), named(link)]).size() == Natural.of(120)
}

test "no member moves an item that no generator moves" {
  group = Group<Int>.new([Permutation<Int>.from_cycles([[1, 2]])])
  expect not group.has(Permutation<Int>.from_cycles([[1, 2], [3, 4]]))
  expect not group.has(Permutation<Int>.from_cycles([[1, 3]]))
  expect group.orbit(3) == [3] and group.orbits() == [[1, 2]]
}

test "with no generators, the identity is the only member" {
  group = Group<Int>.new([])
  expect group.size() == Natural.of(1) and group.has(Permutation<Int>.identity())
  expect not group.has(Permutation<Int>.from_cycles([[1, 2]]))
}

test "a random number that's out of range is refused" {
  group = Group<Int>.new([Permutation<Int>.from_cycles([[1, 2, 3]])])
  expect group.sample(_ => 3) fails BadDraw { limit: 3, number: 3 }
  expect group.sample(_ => -1) fails BadDraw { limit: 3, number: -1 }
  expect "{BadDraw { limit: 3, number: 7 }}" == "asked for a random number from 0 to 2, but got 7"
}

test "a source isn't asked again after a number that's out of range" {
  group = Group<Int>.new([from_cycles([[1, 2, 3, 4]]), from_cycles([[1, 2]])])
  var limits = List<Int>()
  expect group.sample(limit => {
    limits.push(limit)
    3
  }) fails BadDraw { limit: 3, number: 3 }

  expect limits == [4, 3]
}

data RanDry {}

test "a source of random numbers can fail in its own way" {
  group = Group<Int>.new([Permutation<Int>.from_cycles([[1, 2, 3]])])
  var numbers = List<Int>()
  expect group.sample(_ => numbers.pop() else fail RanDry {}) fails RanDry {}
}
