// Asks large groups about their members, and fails if an answer is wrong or costs far too much.
// Each takes seconds at most, and would take minutes or gigabytes without the shortcut that it's
// there for.
import permgroups { Group, Natural, Permutation }
import random
import tasks
import ../fixtures/permutations { cut_and_swap, cycle, from_cycles, span }
import ./checks { Failure, in_time }

const time_to_build = 30s
const time_for_ten_tests = 10s
const time_to_count = 20s
const time_to_narrow = 10s
const memory_for_blocks = 600 << 20

// Moves each cell of a square grid down by one, or across by one, and wraps around at the edge.
fn shifts(side: Size) -> List<Permutation<Int>> {
  lines = span(0, side)
  columns = lines.map(column => lines.map(row => row * side + column))
  rows = lines.map(row => lines.map(column => row * side + column))
  [from_cycles(columns), from_cycles(rows)]
}

fn check(name: Str, generators: [Permutation<Int>], outsider: Permutation<Int>) {
  group = in_time("{name}, built", time_to_build, () => Group<Int>.new(generators))

  var rng = random.new(1)
  member = group.sample(limit => rng.below(limit))
  near_miss = member.then(outsider)
  are_right = in_time("{name}, tested", time_for_ten_tests, () => {
    span(0, 5).all(_ => group.has(member) and not group.has(near_miss))
  })

  if not are_right { fail Failure { name, problem: "wrong members" } }

  stabiliser = in_time("{name}, stabilised", time_to_build, () => group.stabiliser([1]))
  if stabiliser.has(member) != (member.apply(1) == 1) {
    fail Failure { name, problem: "wrong stabiliser" }
  }
}

// Single steps would take 180 MB for each of these blocks.
fn check_memory() {
  blocks = List.filled_by(12, block => 450 * block)
  generators = blocks.flat_map(start => cut_and_swap(span(start, 450)))
  limits = tasks.Limits { memory: memory_for_blocks }
  orbits = tasks.isolated(limits: limits, () => Group<Int>.new(generators).orbits())
  if orbits.size != blocks.size {
    fail Failure { name: "wide blocks", problem: "wrong orbits" }
  }
}

// The size is 2 to the power of a million.
fn check_size() {
  pairs = Group<Int>.new(List.filled_by(1_000_000, pair => cycle(span(2 * pair, 2))))
  digits = in_time("pairs, counted", time_to_count, () => "{pairs.size()}")
  if digits.size != 301_030
      or not digits.starts_with("9900656")
      or not digits.ends_with("7109376") {
    fail Failure { name: "pairs", problem: "wrong size" }
  }
}

// Going through the chosen items once for each generator would take minutes.
fn check_narrowing() {
  blocks = List.filled_by(10_000, block => 10 * block + 1)
  group = Group<Int>.new(blocks.flat_map(start => cut_and_swap(span(start, 10))))
  half = in_time("half of the blocks", time_to_narrow, () => group.narrowed_to(span(1, 50_000)))
  if not half.has(cycle([49_999, 50_000])) or half.has(cycle([50_001, 50_002])) {
    fail Failure { name: "half of the blocks", problem: "wrong members" }
  }

  if group.narrowed_to(span(1, 20)).size() != Natural.of(13_168_189_440_000) {
    fail Failure { name: "two of the blocks", problem: "wrong size" }
  }
}

fn main() {
  blocks = List.filled_by(10_000, block => 10 * block)
  check("fixed blocks", blocks.flat_map(start => cut_and_swap(span(start, 10))), cycle([9, 10]))
  check("even orders", [cycle(span(0, 301)), cycle([0, 1, 2])], cycle([0, 1]))
  check("rotations", [cycle(span(0, 200_000))], cycle([0, 1, 2]))
  check("rotations with many subgroups", [cycle(span(0, 720_720))], cycle([0, 1, 2]))
  check("shifts of a grid", shifts(500), cycle([0, 1, 2]))
  check_memory()
  check_size()
  check_narrowing()
}
