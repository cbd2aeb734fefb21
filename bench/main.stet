// Times large groups of several shapes, and checks each one's size against a formula.
import permgroups { Group, Natural, Permutation }
import random
import ../fixtures/permutations { cut_and_swap, cycle, mapping, plain_product, span }
import ./checks { Failure, timed }

fn measure(name: Str, generators: [Permutation<Int>], size_factors: [Int]) {
  (group, building) = timed(() => Group<Int>.new(generators))
  var rng = random.new(1)
  (sample, sampling) = timed(() => group.sample(limit => rng.below(limit)))
  (is_member, testing) = timed(() => group.has(sample))
  (stabiliser, fixing) = timed(() => group.stabiliser([1]))

  size = plain_product(size_factors)
  counted = stabiliser.size().times(Natural.of(group.orbit(1).size))
  if not is_member or group.size() != size or counted != size {
    fail Failure { name, problem: "wrong answer" }
  }

  Console.print("{name}:")
  Console.print("  build {building}, stabiliser {fixing}")
  Console.print("  sample {sampling}, membership {testing}")
}

fn measure_free_shuffles(count: Size) {
  measure("{count} items, by a cut and a swap", cut_and_swap(span(0, count)), span(1, count))
  neighbours = span(0, count - 1).map(at => cycle([at, at + 1]))
  measure("{count} items, by swaps of neighbours", neighbours, span(1, count))
}

fn measure_fixed_blocks(blocks: Size, width: Size) {
  generators = span(0, blocks).flat_map(block => cut_and_swap(span(block * width, width)))
  measure("{blocks} fixed blocks of {width}", generators, span(1, width).repeat(blocks))
}

fn measure_movable_blocks(blocks: Size, width: Size) {
  block_moves =
    [blocks * width, 2 * width].map(count => mapping(span(0, count), at => (at + width) % count))
  size_factors = span(1, width).repeat(blocks) + span(1, blocks)
  measure(
    "{blocks} movable blocks of {width}",
    cut_and_swap(span(0, width)) + block_moves,
    size_factors,
  )
}

fn measure_rotations(count: Size) {
  measure("rotations of {count} items", [cycle(span(0, count))], [count])
}

fn measure_reflections(count: Size) {
  generators = [cycle(span(0, count)), mapping(span(0, count), at => count - 1 - at)]
  measure("rotations and reflections of {count} items", generators, [2, count])
}

fn main() {
  measure_free_shuffles(500)
  measure_free_shuffles(1000)
  measure_fixed_blocks(10_000, 10)
  measure_movable_blocks(20, 10)
  measure_movable_blocks(100, 2)
  measure_rotations(1_000_000)
  measure_reflections(5000)
}
