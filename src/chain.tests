import random
import ./listing { Listed, SmallGenerators, all_permutations, from_swaps, small_degree }

fn size_of(chain: Chain) -> Int {
  var size = 1
  for length in chain.orbit_lengths() { size *= length }
  size
}

fn numbered_element(chain: Chain, number: Size) -> Listed {
  var rest = number
  chain.element(chain.orbit_lengths().map(limit => {
    choice = rest % limit
    rest /= limit
    choice
  }))
}

fn expect_same_as_listing(degree: Size, generators: [Listed]) {
  elements = listing.elements(degree, generators)
  all_commute = generators.all(first => generators.all(second => {
    first.map(image => second[image]) == second.map(image => first[image])
  }))

  for longest_route in 1..=3 {
    chain = Chain.new(degree, generators, u8(longest_route))
    expect size_of(chain) == elements.size and chain.is_abelian() == all_commute
    expect Set.of(all_permutations(degree).filter(images => chain.has(images))) == elements
    expect Set.of(List.filled_by(elements.size, number => numbered_element(chain, number)))
      == elements
  }
}

test "a chain with nothing to generate has only the identity" {
  expect_same_as_listing(0, [])
  expect_same_as_listing(3, [])
  expect_same_as_listing(3, [[0, 1, 2], [0, 1, 2]])
}

test "every pair of generators on four points agrees with a listing" {
  all = all_permutations(4)
  for first in all {
    for second in all { expect_same_as_listing(4, [first, second]) }
  }
}

test "a chain's size and members agree with a listing" (generators: SmallGenerators) {
  expect_same_as_listing(small_degree, generators.map(from_swaps))
}

// Returns a random permutation of eight points that keeps blocks of this width together. Groups
// of these have long chains, and often need more generators than a blend has.
fn block_shuffle(edit rng: random.Rng, width: Size) -> Listed {
  var blocks = listing.unmoved(8).chunks(width).map(block => copy block)
  for edit block in blocks {
    if rng.chance(0.5) { rng.shuffle(edit block) }
  }

  if rng.chance(0.5) { rng.shuffle(edit blocks) }
  blocks.flatten()
}

test "groups that keep blocks together agree with a listing" (seed: u32, is_wide: Bool) {
  var rng = random.new(seed)
  width = if is_wide { 4 } else { 2 }
  generators = List.filled_by(1 + rng.below(4), _ => block_shuffle(edit rng, width))
  chain = Chain.new(8, generators, u8(1 + rng.below(3)))
  elements = listing.elements(8, generators)
  expect size_of(chain) == elements.size and elements.all(element => chain.has(element))
  for _ in 0..50 {
    candidate = block_shuffle(edit rng, width)
    expect chain.has(candidate) == elements.has(candidate)
  }

  point = u32(rng.below(8))
  expect size_of(chain.stabiliser([point])) == elements.count(element => element[point] == point)

  points = rng.sample(listing.unmoved(8), rng.below(9))
  placings = Set.of(elements.map(element => points.map(each => element[each])))
  var subgroup = copy chain
  expect product_of(subgroup.fix(points)) == Natural.of(placings.size)
}

// The tests from here on count a chain's work. No answer depends on the shortcuts that keep it low,
// so no other test or claim would notice if one were lost.

fn mapping(degree: Size, image: fn(Int) -> Int) -> Listed {
  List.filled_by(degree, point => u32(image(point)))
}

// Turns `count` points, from `first` on.
fn cycle(degree: Size, first: Size, count: Size) -> Listed {
  mapping(degree, point => {
    if first <= point < first + count { first + (point - first + 1) % count } else { point }
  })
}

fn generators_kept(chain: Chain) -> Int { chain.levels.sum(level => level.generator_images().size) }

// A level has one for each generator and point, and this leaves out those that it can still return.
fn schreier_generators_tried(chain: Chain) -> Int {
  chain.levels.sum(level => {
    var rest = copy level, tried = level.generator_images().size * level.orbit.points.size
    while rest.next_schreier_generator() is not none { tried -= 1 }
    tried
  })
}

test "every order of 60 points, or every even one, takes a few generators and tries for each level" {
  generators = each(
    [cycle(60, 0, 60), cycle(60, 0, 2)],
    List.filled_by(59, first => cycle(60, first, 2)),
    List.filled_by(58, first => cycle(60, first, 3)),
  )

  chain = Chain.new(60, generators, 1)
  expect generators_kept(chain) <= 8 * 60 and schreier_generators_tried(chain) <= 20 * 60
}

test "the rotations of a cycle need no Schreier generators" {
  expect schreier_generators_tried(Chain.new(60, [cycle(60, 0, 60)], 1)) == 0
}

test "nor do the shifts of a grid that wraps around" {
  down = mapping(900, cell => (cell + 30) % 900)
  across = mapping(900, cell => cell / 30 * 30 + (cell + 1) % 30)
  expect schreier_generators_tried(Chain.new(900, [down, across], 1)) == 0
}

// A blend of these swaps keeps the points in two sets that never mix.
test "every order of 123 points takes a few tries for each level too" {
  swaps = List.filled_by(122, first => cycle(123, first, 2))
  expect schreier_generators_tried(Chain.new(123, swaps, 1)) <= 20 * 123
}

type Side = Int where 2 <= it <= 6
type Sides = List<Side> where 1 <= it.size <= 3

// Shifts a grid that wraps around, by a distance along each of its sides.
fn shift(sides: [Side], distances: [Size]) -> Listed {
  var images: Listed = [0]
  for at, side in sides {
    images =
      images.flat_map(image => mapping(side, cell => image * side + (cell + distances[at]) % side))
  }

  images
}

test "no grid's shifts need Schreier generators, whatever its sides and however they're given" (
  sides: Sides,
  seed: u32,
) {
  var rng = random.new(seed)
  var shifts = List.filled_by(sides.size, axis => {
    shift(sides, List.filled_by(sides.size, at => Int(at == axis)))
  })

  for _ in 0..rng.below(4) {
    shifts.push(shift(sides, sides.map(side => rng.below(side))))
  }

  rng.shuffle(edit shifts)
  chain = Chain.new(shifts[0].size, shifts, u8(1 + rng.below(3)))
  expect size_of(chain) == chain.degree and schreier_generators_tried(chain) == 0

  // A chain returns other generators than it was given, and a user may build a group from those.
  expect schreier_generators_tried(Chain.new(chain.degree, chain.generators(), 1)) == 0
}

type DeckSize = Int where 30 <= it <= 70
type Shuffles = cut_and_swap | neighbours | with_the_top | tree_of_swaps | flips

fn swapping(degree: Size, first: Size, second: Size) -> Listed {
  var images = listing.unmoved(degree)
  images.swap(first, second)
  images
}

fn every_order(degree: Size, shuffles: Shuffles, edit rng: random.Rng) -> List<Listed> {
  match shuffles {
    :cut_and_swap => [cycle(degree, 0, degree), cycle(degree, rng.below(degree - 1), 2)]
    :neighbours => List.filled_by(degree - 1, at => swapping(degree, at + 1, at))
    :with_the_top => List.filled_by(degree - 1, at => swapping(degree, at + 1, 0))
    :tree_of_swaps => List.filled_by(degree - 1, at => swapping(degree, at + 1, rng.below(at + 1)))
    :flips => [degree, degree - 1, degree - 2].map(count => {
      mapping(degree, point => if point < count { count - 1 - point } else { point })
    })
  }
}

test "every order takes a few tries for each level, at any size, as do its stabilisers" (
  degree: DeckSize,
  shuffles: Shuffles,
  seed: u32,
) {
  set_time_limit(120s)
  var rng = random.new(seed), points = listing.unmoved(degree)
  rng.shuffle(edit points)
  chain = Chain.new(degree, every_order(degree, shuffles, edit rng), u8(1 + rng.below(3)))
  expect chain.orbit_lengths().size == degree - 1
  expect schreier_generators_tried(chain) <= 20 * degree
  for count in [1, 2, degree / 3] {
    expect schreier_generators_tried(chain.stabiliser(points[..count])) <= 20 * degree
  }
}

// That's what keeps the work polynomial, since a level tries each generator once for each point.
test "a level takes at most two generators for each time that its group doubles" (
  seed: u32,
  is_wide: Bool,
) {
  var rng = random.new(seed)
  generators = List.filled_by(40, _ => block_shuffle(edit rng, if is_wide { 4 } else { 2 }))
  var size = 1
  for level in reverse Chain.new(8, generators, 1).levels {
    size *= level.orbit.points.size
    expect level.generator_images().size <= 2 * (size.bit_width() - 1)
  }
}

test "a chain that's told its size needs no Schreier generators, whatever its bases" (
  seed: u32,
  is_wide: Bool,
) {
  var rng = random.new(seed), bases = listing.unmoved(8)
  rng.shuffle(edit bases)
  generators =
    List.filled_by(1 + rng.below(4), _ => block_shuffle(edit rng, if is_wide { 4 } else { 2 }))
  chain = Chain.new(8, generators, u8(1 + rng.below(3)))
  rebased = chain.rebased(bases[..rng.below(9)])
  expect size_of(rebased) == size_of(chain) and schreier_generators_tried(rebased) == 0
}

type Beads = Int where 3 <= it <= 200

test "nor does the stabiliser of a necklace's bead" (beads: Beads, seed: u32) {
  var rng = random.new(seed)
  sum = rng.below(beads)
  flips = [sum, sum + 1].map(each => mapping(beads, bead => (each - bead).floor_mod(beads)))
  rebased = Chain.new(beads, flips, 8).rebased([u32(rng.below(beads))])
  expect size_of(rebased) == 2 * beads and schreier_generators_tried(rebased) == 0
}

// Three beads can be no more than the levels, and are then built afresh.
type ManyBeads = Int where 4 <= it <= 200

test "nor does a necklace that's narrowed to its beads, however its clasp turns" (
  beads: ManyBeads,
  clasp: Side,
  seed: u32,
) {
  var rng = random.new(seed)
  sum = rng.below(beads)
  flips = [sum, sum + 1].map(each => {
    turns = rng.below(clasp)
    mapping(beads, bead => (each - bead).floor_mod(beads))
      + mapping(clasp, part => beads + (part + turns) % clasp)
  })

  narrowed = Chain.new(beads + clasp, flips, 8).narrowed(listing.unmoved(beads), 8)
  expect size_of(narrowed) == 2 * beads and schreier_generators_tried(narrowed) == 0
}

test "a chain that never comes to the size that it's told is completed the slow way" (
  swaps: SmallGenerators,
) {
  generators = swaps.map(from_swaps)
  elements = listing.elements(small_degree, generators)
  too_large = Natural.of(elements.size + 1)
  chain = Chain.of_known_size(small_degree, [3], generators, 1, too_large)
  expect Set.of(all_permutations(small_degree).filter(images => chain.has(images))) == elements
}
