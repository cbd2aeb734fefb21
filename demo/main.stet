// Two programs in one: a puzzle's check for solvable positions, and an experiment's shuffles.
import permgroups { Group, Permutation }
import random

// The sliding puzzle with eight tiles, and its gap in the last square:
//     1 2 3
//     4 5 6
//     7 8
fn check_puzzle() {
  // Moving the gap around a loop and back to its corner turns the tiles on that loop.
  loops: List<List<Int>> = [[5, 6, 8], [2, 3, 6, 8, 5], [4, 5, 6, 8, 7], [1, 2, 3, 6, 8, 7, 4]]
  puzzle = Group<Int>.new(loops.map(tiles => Permutation<Int>.from_cycles([tiles])))
  Console.print("The puzzle has {puzzle.size()} solvable positions.")
  Console.print("{puzzle.stabiliser([1, 2, 3]).size()} of them have the top row right.")

  solved = [1, 2, 3, 4, 5, 6, 7, 8]
  for position in [[3, 1, 2, 4, 5, 6, 7, 8], [1, 2, 3, 4, 5, 6, 8, 7]] {
    is_solvable = puzzle.has(Permutation<Int>.from_images(solved, position))
    Console.print("{position} {if is_solvable { "can" } else { "can't" }} be solved.")
  }
}

// Patients can only trade treatments with others at the same clinic.
fn shuffle_patients() {
  clinics: List<List<Text>> = [["Ann", "Bo", "Cy"], ["Di", "Ed", "Flo", "Gus"]]
  var generators = List<Permutation<Text>>()
  for patients in clinics {
    // A cycle of them all and one swap generate every order.
    generators.push(Permutation<Text>.from_cycles([patients]))
    generators.push(Permutation<Text>.from_cycles([patients[..2]]))
  }

  design = Group<Text>.new(generators)
  Console.print("The design allows {design.size()} shuffles, within {design.orbits()}.")

  // A seed makes the analysis repeatable. For fresh shuffles, use `design.sample(Random.below)`.
  var rng = random.new(2027)
  for _ in 0..3 {
    shuffle = design.sample(limit => rng.below(limit))
    Console.print(clinics.flatten().map(patient => shuffle.apply(patient)).join(" "))
  }
}

fn main() {
  check_puzzle()
  shuffle_patients()
}
