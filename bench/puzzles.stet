// Holds puzzles of several kinds to their limits on time and turns. The slowest kinds have programs
// of their own, so that their scripts can run side by side.
import permgroups { Permutation }
import random
import ../fixtures/permutations { cut_and_swap, cycle, mapping, span }
import ../fixtures/puzzle_moves { board, cube, gear_move, two_shuffles }
import ./checks { Failure }
import ./solving { Limits, measure, prepare }

const time_to_prepare = 10s

fn check(name: Str, turns: [Permutation<Int>], count: Size, limits: Limits = Limits {}) {
  measure(name, prepare(name, turns, time_to_prepare), [], count, limits)
}

fn check_rubiks_cube() {
  name = "Rubik's cube"
  faces = cube(3)
  puzzle = prepare(name, faces, time_to_prepare)
  limits = Limits { most_turns: 250, mean_turns: 150, time: 20ms }
  measure(name, puzzle, [], 1000, limits)
  measure(name, puzzle, faces[0].moved_items(), 1000, Limits { ..limits, time: 100ms })

  // This is the most work, since it plans for every piece again.
  measure(name, puzzle, puzzle.group().orbits().flatten()[1..], 100, Limits {
    ..limits,
    time: 100ms,
  })
}

// Two copies of a puzzle that move together have no macro of three points, so their words double in
// length from stage to stage. Writing all of those out would never end.
fn check_long_words() {
  name = "two copies of 40 items, by two shuffles"
  items = span(0, 80)
  turns = two_shuffles(40).map(turn => mapping(items, at => at / 40 * 40 + turn.apply(at % 40)))
  puzzle = prepare(name, turns, time_to_prepare)
  var rng = random.new(1)
  position = puzzle.group().sample(limit => rng.below(limit))
  if puzzle.solve(position) is :unsolvable
      or puzzle.solve_items(position, [0, 1]) is not :steps(_) {
    fail Failure { name, problem: "wrong verdict" }
  }
}

fn main() {
  check_rubiks_cube()
  check("4 x 4 x 4 cube", cube(4), 100, Limits { most_turns: 1000 })
  check("30 items, cut and swapped", cut_and_swap(span(1, 30)), 100, Limits { most_turns: 2000 })
  check("10 x 10 board", board(10), 100, Limits { most_turns: 5000 })
  check("50 items, by two shuffles", two_shuffles(50), 20, Limits { most_turns: 20_000 })
  _ = prepare("gear", [gear_move()], time_to_prepare)
  check("a ring of a million items", [cycle(span(0, 1_000_000))], 1, Limits { most_turns: 500_000 })
  check_long_words()
}
