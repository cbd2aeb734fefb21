// Asks large groups about their members, and fails if an answer is wrong or costs far too much.
// Each takes seconds at most, and would take minutes or gigabytes without the shortcut that it's
// there for.
import permgroups { Group, Natural, Permutation }
import random
import tasks

const time_to_build = 30s
const time_for_ten_tests = 10s
const time_to_count = 20s
const time_to_narrow = 10s
const memory_for_blocks = 600 << 20

data Failure { group: Text, problem: Text }

fn cycle(start: Int, count: Size) -> Permutation<Int> {
  Permutation<Int>.from_cycles([List.filled_by(count, at => start + at)])
}

// Moves each cell of a square grid down by one, or across by one, and wraps around at the edge.
fn shifts(side: Size) -> List<Permutation<Int>> {
  lines = List.filled_by(side, line => line)
  columns = lines.map(column => lines.map(row => row * side + column))
  rows = lines.map(row => lines.map(column => row * side + column))
  [Permutation<Int>.from_cycles(columns), Permutation<Int>.from_cycles(rows)]
}

fn check(name: Str, generators: [Permutation<Int>], outsider: Permutation<Int>) {
  start = Clock.monotonic()
  group = Group<Int>.new(generators)
  if Clock.monotonic() - start > time_to_build {
    fail Failure { group: name, problem: "slow to build" }
  }

  var rng = random.new(1)
  member = group.sample(limit => rng.below(limit))
  near_miss = member.then(outsider)
  sampled = Clock.monotonic()
  for _ in 0..5 {
    if not group.has(member) or group.has(near_miss) {
      fail Failure { group: name, problem: "wrong members" }
    }
  }

  if Clock.monotonic() - sampled > time_for_ten_tests {
    fail Failure { group: name, problem: "slow to test" }
  }

  tested = Clock.monotonic()
  stabiliser = group.stabiliser([1])
  if Clock.monotonic() - tested > time_to_build {
    fail Failure { group: name, problem: "slow to stabilise" }
  }

  if stabiliser.has(member) != (member.apply(1) == 1) {
    fail Failure { group: name, problem: "wrong stabiliser" }
  }
}

// Single steps would take 180 MB for each of these blocks.
fn check_memory() {
  blocks = List.filled_by(12, block => 450 * block)
  generators = blocks.flat_map(start => [cycle(start, 450), cycle(start, 2)])
  limits = tasks.Limits { memory: memory_for_blocks }
  orbits = tasks.isolated(limits: limits, () => Group<Int>.new(generators).orbits())
  if orbits.size != blocks.size {
    fail Failure { group: "wide blocks", problem: "wrong orbits" }
  }
}

// The size is 2 to the power of a million.
fn check_size() {
  pairs = Group<Int>.new(List.filled_by(1_000_000, pair => cycle(2 * pair, 2)))
  start = Clock.monotonic()
  digits = "{pairs.size()}"
  if Clock.monotonic() - start > time_to_count {
    fail Failure { group: "pairs", problem: "slow to count" }
  }

  if digits.size != 301_030
      or not digits.starts_with("9900656")
      or not digits.ends_with("7109376") {
    fail Failure { group: "pairs", problem: "wrong size" }
  }
}

// Going through the chosen items once for each generator would take minutes.
fn check_narrowing() {
  blocks = List.filled_by(10_000, block => 10 * block + 1)
  group = Group<Int>.new(blocks.flat_map(start => [cycle(start, 10), cycle(start, 2)]))
  start = Clock.monotonic()
  half = group.narrowed_to(List.filled_by(50_000, at => at + 1))
  if Clock.monotonic() - start > time_to_narrow {
    fail Failure { group: "half of the blocks", problem: "slow to narrow" }
  }

  if not half.has(cycle(49_999, 2)) or half.has(cycle(50_001, 2)) {
    fail Failure { group: "half of the blocks", problem: "wrong members" }
  }

  if group.narrowed_to(List.filled_by(20, at => at + 1)).size() != Natural.of(13_168_189_440_000) {
    fail Failure { group: "two of the blocks", problem: "wrong size" }
  }
}

fn main() {
  blocks = List.filled_by(10_000, block => 10 * block)
  check("fixed blocks", blocks.flat_map(start => [cycle(start, 10), cycle(start, 2)]), cycle(9, 2))
  check("even orders", [cycle(0, 301), cycle(0, 3)], cycle(0, 2))
  check("rotations", [cycle(0, 200_000)], cycle(0, 3))
  check("rotations with many subgroups", [cycle(0, 720_720)], cycle(0, 3))
  check("shifts of a grid", shifts(500), cycle(0, 3))
  check_memory()
  check_size()
  check_narrowing()
}
