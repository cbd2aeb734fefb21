// Two programs in one: a puzzle's solver, and an experiment's shuffles.
import permgroups { Group, Move, Permutation, Puzzle, Solution }
import random

// The sliding puzzle with eight tiles, and its gap in the last square:
//     1 2 3
//     4 5 6
//     7 8
fn check_puzzle() {
  // Moving the gap around a loop and back to its corner turns the tiles on that loop.
  loops: List<List<Int>> = [[5, 6, 8], [2, 3, 6, 8, 5], [4, 5, 6, 8, 7], [1, 2, 3, 6, 8, 7, 4]]
  puzzle = Puzzle<Int>.new(List.filled_by(loops.size, at => {
    Move { name: ["A", "B", "C", "D"][at], permutation: Permutation<Int>.from_cycles([loops[at]]) }
  }))

  group = puzzle.group()
  Console.print("The puzzle has {group.size()} solvable positions.")
  Console.print("{group.stabiliser([1, 2, 3]).size()} of them have the top row right.")

  solved = [1, 2, 3, 4, 5, 6, 7, 8]
  for places in [[3, 1, 2, 4, 5, 6, 7, 8], [1, 2, 3, 4, 5, 6, 8, 7]] {
    is_solvable = group.has(Permutation<Int>.from_images(solved, places))
    Console.print("{places} {if is_solvable { "can" } else { "can't" }} be solved.")
  }

  var rng = random.new(2027)
  scramble = group.sample(limit => rng.below(limit))
  Console.print("To solve {scramble}: {advice(puzzle.solve(scramble))}.")
  Console.print("For just the top row: {advice(puzzle.solve_items(scramble, [1, 2, 3]))}.")
}

fn advice(solution: Solution) -> Text {
  match solution {
    :steps(steps) => steps.map(step => "{step.name} {step.count}").join(", ")
    :unsolvable => "it can't be done"
    :too_long => "it takes too long"
  }
}

// Patients can only trade treatments with others at the same clinic.
fn shuffle_patients() {
  clinics: List<List<Text>> = [["Ann", "Bo", "Cy"], ["Di", "Ed", "Flo", "Gus"]]
  var generators = List<Permutation<Text>>()
  for patients in clinics {
    // A cycle of them all and one swap generate every order.
    generators.push(Permutation<Text>.from_cycles([patients]))
    generators.push(Permutation<Text>.from_cycles([patients[..2]]))
  }

  design = Group<Text>.new(generators)
  Console.print("The design allows {design.size()} shuffles, within {design.orbits()}.")

  // A seed makes the analysis repeatable. For fresh shuffles, use `design.sample(Random.below)`.
  var rng = random.new(2027)
  for _ in 0..3 {
    shuffle = design.sample(limit => rng.below(limit))
    Console.print(clinics.flatten().map(patient => shuffle.apply(patient)).join(" "))
  }
}

fn main() {
  check_puzzle()
  shuffle_patients()
}
