// Prepares puzzles of several sizes and solves sampled positions. It prints the times and lengths,
// and fails if one is over its limit.
import permgroups { Move, Permutation, Puzzle, Solution, Step }
import random
import ../fixtures/permutations { cut_and_swap, cycle, mapping, span }
import ./checks { Failure, in_time, timed }

const time_to_prepare = 10s
const time_for_rings = 30s
const time_for_lights_out = 4m

data Limits {
  most_turns: Int = 1_000_000,
  mean_turns: Int = 1_000_000,
  time: Duration = 10s,
  names_each_once: Bool = false,
}

// The middle of a sticker, in half pieces from the middle of the cube.
type Sticker = (Int, Int, Int)

// A quarter turn of each layer. An odd cube's middle layers stay still, as Rubik's cube's do.
fn cube(side: Size) -> List<Permutation<Int>> {
  layers = span(0, side).map(layer => 2 * layer + 1 - side)
  across = layers.flat_map(x => layers.flat_map(y => [(x, y, Int(side)), (x, y, -side)]))
  stickers = span(0, 3).flat_map(axis => across.map(sticker => tipped(sticker, axis)))
  items = span(0, stickers.size)
  span(0, 3).flat_map(axis => layers.filter(layer => layer != 0).map(layer => {
    Permutation<Int>.from_images(items, stickers.map(sticker => {
      (x, y, z) = tipped(sticker, axis)
      turned = if z.clamp(1 - side, side - 1) == layer { (-y, x, z) } else { (x, y, z) }
      stickers.find(tipped(turned, 3 - axis)) else panic("a turn keeps to the stickers")
    }))
  }))
}

// Each time puts another axis last, and three change nothing.
fn tipped(sticker: Sticker, times: Int) -> Sticker {
  axes = [sticker.0, sticker.1, sticker.2]
  (axes[times % 3], axes[(times + 1) % 3], axes[(times + 2) % 3])
}

fn board(side: Size) -> List<Permutation<Int>> {
  lines = span(0, side)
  lines.map(row => cycle(span(row * side, side)))
    + lines.map(column => cycle(lines.map(row => row * side + column)))
}

fn two_shuffles(count: Size) -> List<Permutation<Int>> {
  var rng = random.new(1), images = span(0, count)
  List.filled_by(2, _ => {
    rng.shuffle(edit images)
    Permutation<Int>.from_images(span(0, count), images)
  })
}

fn gear() -> List<Permutation<Int>> {
  primes = span(2, 98).filter(number => span(2, number - 2).all(less => number % less != 0))
  cycles = List.filled_by(primes.size, at => span(primes[..at].sum() + 1, primes[at]))
  [Permutation<Int>.from_cycles(cycles)]
}

// Each square turns its own light, and those that are `reach` away, as the square of the distance.
fn lights_out(side: Size, colours: Size, reach: Size) -> List<Permutation<Int>> {
  squares = span(0, side * side)
  squares.map(square => {
    lights = squares.filter(other => {
      distance = (square / side - other / side).pow(2) + (square % side - other % side).pow(2)
      distance == 0 or distance == reach
    })

    Permutation<Int>.from_cycles(lights.map(light => span(colours * light + 1, colours)))
  })
}

// Two rings meet at bead 1, and again `gap` beads further along each.
data Ring { beads: Size, gap: Size }

fn rings(first: Ring, second: Ring) -> List<Permutation<Int>> {
  own = span(first.beads + 1, second.beads - 2)
  [
    cycle(span(1, first.beads)),
    cycle([1] + own[..second.gap - 1] + [first.gap + 1] + own[second.gap - 1..]),
  ]
}

fn prepare(name: Str, turns: [Permutation<Int>], limit: Duration = time_to_prepare) -> Puzzle<Int> {
  moves = List.filled_by(turns.size, at => Move { name: "move {at}", permutation: turns[at] })
  in_time("{name}, prepared", limit, () => Puzzle<Int>.new(moves))
}

// A busy machine can stall any one call, so one that seems slow is timed up to twice more.
fn timed_patiently(limit: Duration, solve: fn() -> Solution) -> (Solution, Duration) {
  var tries = 0
  loop {
    (solution, time) = timed(solve)
    tries += 1
    if time <= limit or tries == 3 { return (solution, time) }
  }
}

fn checked_steps(name: Str, solution: Solution, limits: Limits) -> List<Step> {
  :steps(steps) = solution else fail Failure { name, problem: "{solution}" }
  if turns_of(steps) > limits.most_turns { fail Failure { name, problem: "long answer" } }
  if limits.names_each_once and Set.of(steps.map(step => step.name)).size < steps.size {
    fail Failure { name, problem: "names a move twice" }
  }

  steps
}

fn turns_of(steps: [Step]) -> Int { steps.sum(step => step.count.abs()) }

// With no items chosen, the goal is everything.
fn measure(name: Str, puzzle: Puzzle<Int>, chosen: [Int], count: Size, limits: Limits) {
  items = if chosen.is_empty() { puzzle.group().orbits().flatten() } else { copy chosen }
  var rng = random.new(1), lengths = List<Int>(), total_time = 0s
  for _ in 0..count {
    position = puzzle.group().sample(limit => rng.below(limit))
    (solution, time) = timed_patiently(limits.time, () => {
      if chosen.is_empty() { puzzle.solve(position) } else { puzzle.solve_items(position, chosen) }
    })

    if time > limits.time { fail Failure { name, problem: "slow to solve" } }
    steps = checked_steps(name, solution, limits)
    end = position.then(puzzle.play(steps))
    if items.any(item => end.apply(item) != item) { fail Failure { name, problem: "wrong answer" } }

    lengths.push(turns_of(steps))
    total_time += time
  }

  most = lengths.max() else 0
  mean = lengths.sum() / count
  Console.print("  {items.size} items in {total_time / count}: {mean} turns, and at most {most}")
  if lengths.sum() > limits.mean_turns * count { fail Failure { name, problem: "long answers" } }
}

fn check(name: Str, turns: [Permutation<Int>], count: Size, limits: Limits = Limits {}) {
  measure(name, prepare(name, turns), [], count, limits)
}

fn check_rubiks_cube() {
  name = "Rubik's cube"
  faces = cube(3)
  puzzle = prepare(name, faces)
  limits = Limits { most_turns: 250, mean_turns: 150, time: 20ms }
  measure(name, puzzle, [], 1000, limits)
  measure(name, puzzle, faces[0].moved_items(), 1000, Limits { ..limits, time: 100ms })

  // This is the most work, since it plans for every piece again.
  measure(name, puzzle, puzzle.group().orbits().flatten()[1..], 100, Limits {
    ..limits,
    time: 100ms,
  })
}

// Two copies of a puzzle that move together have no macro of three points, so their words double in
// length from stage to stage. Writing all of those out would never end.
fn check_long_words() {
  name = "two copies of 40 items, by two shuffles"
  items = span(0, 80)
  puzzle = prepare(name, two_shuffles(40)
    .map(shuffle => { mapping(items, at => at / 40 * 40 + shuffle.apply(at % 40)) }))

  var rng = random.new(1)
  position = puzzle.group().sample(limit => rng.below(limit))
  if puzzle.solve(position) is :unsolvable
      or puzzle.solve_items(position, [0, 1]) is not :steps(_) {
    fail Failure { name, problem: "wrong verdict" }
  }
}

fn check_lights_out() {
  limits = Limits { most_turns: 225, names_each_once: true }
  name = "Lights Out, on a 15 x 15 knight's board with three colours"
  knights = prepare(name, lights_out(15, 3, 5), time_for_lights_out)
  measure(name, knights, [], 100, limits)
  all_pressed = knights.play(span(0, 225).map(at => Step { name: "move {at}", count: 1 }))
  _ = checked_steps(name, knights.solve(all_pressed), limits)

  other_name = "Lights Out, on a 16 x 16 board with seven colours"
  ordinary = prepare(other_name, lights_out(16, 7, 1), time_for_lights_out)
  measure(other_name, ordinary, [], 5, Limits { ..limits, most_turns: 768 })
}

fn check_rings(first: Ring, second: Ring, most_turns: Int) {
  name = "{first} and {second}"
  measure(name, prepare(name, rings(first, second), time_for_rings), [], 20, Limits { most_turns })
}

fn check_crossing_rings() {
  name = "rings of 60"
  sixty = Ring { beads: 60, gap: 5 }
  puzzle = prepare(name, rings(sixty, sixty), time_for_rings)
  limits = Limits { most_turns: 50_000 }
  half_turns = puzzle.play([Step { name: "move 0", count: 30 }, Step { name: "move 1", count: 30 }])
  for position in [half_turns, cycle([2, 3])] {
    _ = checked_steps(name, puzzle.solve(position), limits)
  }

  measure(name, puzzle, [], 20, limits)

  check_rings(sixty, Ring { beads: 60, gap: 7 }, 50_000)
  for ring in [Ring { beads: 80, gap: 5 }, Ring { beads: 100, gap: 9 }] {
    check_rings(ring, ring, 100_000)
  }
}

// Whether a plan loses hold of some beads depends on their numbers and order, so those are drawn.
fn check_drawn_rings() {
  var rng = random.new(1)
  for _ in 0..10 {
    pair = List.filled_by(2, _ => {
      beads = rng.between(50, 80)
      Ring { beads, gap: rng.between(1, beads - 1) }
    })

    beads = span(1, pair[0].beads + pair[1].beads - 2)
    var labels = copy beads
    rng.shuffle(edit labels)
    relabel = Permutation<Int>.from_images(beads, labels)
    turns = rings(pair[0], pair[1]).map(turn => relabel.inverse().then(turn).then(relabel))
    name = "{pair}, relabelled"
    measure(name, prepare(name, turns, time_for_rings), [], 5, Limits { most_turns: 200_000 })
  }
}

// The slowest puzzles are asked for by name, so that their scripts can run side by side.
fn main() {
  args = Env.args()
  if args.any(arg => arg == "lights-out") { check_lights_out() }
  if args.any(arg => arg == "rings") { check_crossing_rings() }
  if args.any(arg => arg == "drawn-rings") { check_drawn_rings() }
  if not args.is_empty() { return }

  check_rubiks_cube()
  check("4 x 4 x 4 cube", cube(4), 100, Limits { most_turns: 1000 })
  check("30 items, by a cut and a swap", cut_and_swap(span(1, 30)), 100, Limits {
    most_turns: 2000,
  })

  check("10 x 10 board", board(10), 100, Limits { most_turns: 5000 })
  check("50 items, by two shuffles", two_shuffles(50), 20, Limits { most_turns: 20_000 })
  _ = prepare("gear", gear())
  check("a ring of a million items", [cycle(span(0, 1_000_000))], 1, Limits { most_turns: 500_000 })
  check_long_words()
}
