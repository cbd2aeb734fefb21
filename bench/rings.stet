// Holds puzzles of two crossing rings to their limits on time and turns.
import permgroups { Step }
import random
import ../fixtures/permutations { cycle }
import ../fixtures/puzzle_moves { Ring, relabelled, rings }
import ./solving { Limits, checked_steps, measure, prepare }

const time_to_prepare = 30s

fn check_rings(first: Ring, second: Ring, most_turns: Int) {
  name = "{first} and {second}"
  measure(name, prepare(name, rings(first, second), time_to_prepare), [], 20, Limits { most_turns })
}

fn check_crossing_rings() {
  name = "rings of 60"
  sixty = Ring { beads: 60, gap: 5 }
  puzzle = prepare(name, rings(sixty, sixty), time_to_prepare)
  limits = Limits { most_turns: 50_000 }
  half_turns = puzzle.play([Step { name: "move 0", count: 30 }, Step { name: "move 1", count: 30 }])
  for position in [half_turns, cycle([2, 3])] {
    _ = checked_steps(name, puzzle.solve(position), limits)
  }

  measure(name, puzzle, [], 20, limits)

  check_rings(sixty, Ring { beads: 60, gap: 7 }, 50_000)
  for ring in [Ring { beads: 80, gap: 5 }, Ring { beads: 100, gap: 9 }] {
    check_rings(ring, ring, 100_000)
  }
}

// Whether a plan loses hold of some beads depends on their numbers and order, so those are drawn.
fn check_drawn_rings() {
  var rng = random.new(1)
  for _ in 0..10 {
    pair = List.filled_by(2, _ => {
      beads = rng.between(50, 80)
      Ring { beads, gap: rng.between(1, beads - 1) }
    })

    turns = relabelled(rings(pair[0], pair[1]), pair[0].beads + pair[1].beads - 2, edit rng)
    name = "{pair}, relabelled"
    measure(name, prepare(name, turns, time_to_prepare), [], 5, Limits { most_turns: 200_000 })
  }
}

fn main() {
  check_crossing_rings()
  check_drawn_rings()
}
