// Times large groups of several shapes, and checks each one's size against a formula.
import permgroups { Group, Natural, Permutation }
import random

data WrongAnswer { group: Text }

fn span(start: Int, count: Size) -> List<Int> { List.filled_by(count, at => start + at) }

fn cycle(items: [Int]) -> Permutation<Int> { Permutation<Int>.from_cycles([items]) }

fn mapping(count: Size, image: fn(Int) -> Int) -> Permutation<Int> {
  Permutation<Int>.from_images(span(0, count), span(0, count).map(image))
}

fn every_order(start: Int, count: Size) -> List<Permutation<Int>> {
  [cycle(span(start, count)), cycle(span(start, 2))]
}

fn product(factors: [Int]) -> Natural {
  var total = Natural.of(1)
  for factor in factors { total = total.times(Natural.of(factor)) }
  total
}

fn measure(name: Str, generators: [Permutation<Int>], size_factors: [Int]) {
  start = Clock.monotonic()
  group = Group<Int>.new(generators)
  built = Clock.monotonic()
  var rng = random.new(1)
  sample = group.sample(limit => rng.below(limit))
  sampled = Clock.monotonic()
  is_member = group.has(sample)
  tested = Clock.monotonic()
  stabiliser = group.stabiliser([1])
  fixed = Clock.monotonic()

  size = product(size_factors)
  counted = stabiliser.size().times(Natural.of(group.orbit(1).size))
  if not is_member or group.size() != size or counted != size { fail WrongAnswer { group: name } }
  Console.print("{name}:")
  Console.print("  build {built - start}, stabiliser {fixed - tested}")
  Console.print("  sample {sampled - built}, membership {tested - sampled}")
}

fn measure_free_shuffles(count: Size) {
  measure("{count} items, by a cut and a swap", every_order(0, count), span(1, count))
  neighbours = span(0, count - 1).map(at => cycle([at, at + 1]))
  measure("{count} items, by swaps of neighbours", neighbours, span(1, count))
}

fn measure_fixed_blocks(blocks: Size, width: Size) {
  generators = span(0, blocks).flat_map(block => every_order(block * width, width))
  measure("{blocks} fixed blocks of {width}", generators, span(1, width).repeat(blocks))
}

fn measure_movable_blocks(blocks: Size, width: Size) {
  block_moves = [blocks * width, 2 * width].map(count => mapping(count, at => (at + width) % count))
  size_factors = span(1, width).repeat(blocks) + span(1, blocks)
  measure("{blocks} movable blocks of {width}", every_order(0, width) + block_moves, size_factors)
}

fn measure_rotations(count: Size) {
  measure("rotations of {count} items", [cycle(span(0, count))], [count])
}

fn measure_reflections(count: Size) {
  generators = [cycle(span(0, count)), mapping(count, at => count - 1 - at)]
  measure("rotations and reflections of {count} items", generators, [2, count])
}

fn main() {
  measure_free_shuffles(500)
  measure_free_shuffles(1000)
  measure_fixed_blocks(10_000, 10)
  measure_movable_blocks(20, 10)
  measure_movable_blocks(100, 2)
  measure_rotations(1_000_000)
  measure_reflections(5000)
}
