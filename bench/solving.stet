// Prepares a puzzle and solves sampled positions. It prints the times and lengths, and fails if one
// is over its limit.
import permgroups { Permutation, Puzzle, Solution, Step }
import random
import ../fixtures/puzzle_moves { numbered }
import ../fixtures/solutions { turns_of }
import ./checks { Failure, in_time, timed }

pub data Limits {
  most_turns: Int = 1_000_000,
  mean_turns: Int = 1_000_000,
  time: Duration = 10s,
  names_each_once: Bool = false,
}

pub fn prepare(name: Str, turns: [Permutation<Int>], limit: Duration) -> Puzzle<Int> {
  moves = numbered(turns)
  in_time("{name}, prepared", limit, () => Puzzle<Int>.new(moves))
}

// A busy machine can stall any one call, so one that seems slow is timed up to twice more.
fn timed_patiently(limit: Duration, solve: fn() -> Solution) -> (Solution, Duration) {
  var tries = 0
  loop {
    (solution, time) = timed(solve)
    tries += 1
    if time <= limit or tries == 3 { return (solution, time) }
  }
}

pub fn checked_steps(name: Str, solution: Solution, limits: Limits) -> List<Step> {
  :steps(steps) = solution else fail Failure { name, problem: "{solution}" }
  if turns_of(solution) > limits.most_turns { fail Failure { name, problem: "long answer" } }
  if limits.names_each_once and Set.of(steps.map(step => step.name)).size < steps.size {
    fail Failure { name, problem: "names a move twice" }
  }

  steps
}

// With no items chosen, the goal is everything.
pub fn measure(name: Str, puzzle: Puzzle<Int>, chosen: [Int], count: Size, limits: Limits) {
  items = if chosen.is_empty() { puzzle.group().orbits().flatten() } else { copy chosen }
  var rng = random.new(1), lengths = List<Int>(), total_time = 0s
  for _ in 0..count {
    position = puzzle.group().sample(limit => rng.below(limit))
    (solution, time) = timed_patiently(limits.time, () => {
      if chosen.is_empty() { puzzle.solve(position) } else { puzzle.solve_items(position, chosen) }
    })

    if time > limits.time { fail Failure { name, problem: "slow to solve" } }
    steps = checked_steps(name, solution, limits)
    end = position.then(puzzle.play(steps))
    if items.any(item => end.apply(item) != item) { fail Failure { name, problem: "wrong answer" } }

    lengths.push(turns_of(solution))
    total_time += time
  }

  most = lengths.max() else 0
  mean = lengths.sum() / count
  Console.print("  {items.size} items in {total_time / count}: {mean} turns, and at most {most}")
  if lengths.sum() > limits.mean_turns * count { fail Failure { name, problem: "long answers" } }
}
