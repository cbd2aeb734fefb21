// Holds the largest boards of Lights Out to their limits on turns.
import permgroups { Step }
import ../fixtures/permutations { span }
import ../fixtures/puzzle_moves { lights_out }
import ./solving { Limits, checked_steps, measure, prepare }

const time_to_prepare = 4m

fn main() {
  limits = Limits { most_turns: 225, names_each_once: true }
  name = "Lights Out, on a 15 x 15 knight's board with three colours"
  knights = prepare(name, lights_out(15, 3, 5), time_to_prepare)
  measure(name, knights, [], 100, limits)
  all_pressed = knights.play(span(0, 225).map(at => Step { name: "move {at}", count: 1 }))
  _ = checked_steps(name, knights.solve(all_pressed), limits)

  other_name = "Lights Out, on a 16 x 16 board with seven colours"
  ordinary = prepare(other_name, lights_out(16, 7, 1), time_to_prepare)
  measure(other_name, ordinary, [], 5, Limits { ..limits, most_turns: 768 })
}
