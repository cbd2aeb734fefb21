// The puzzles that the other tests use.
import permgroups { Move, Permutation, Puzzle, Step }
import ./famous { cube_turns, from_cycles, numbers }

pub fn steps(pairs: [(Str, Int)]) -> List<Step> {
  pairs.map(((name, count)) => Step { name, count })
}

// Each word is a cycle of its letters.
pub fn letters(cycles: Str) -> Permutation<Text> {
  Permutation<Text>.from_cycles(cycles.words().map(word => word.char_list().map(char => "{char}")))
}

pub fn square() -> Puzzle<Text> {
  Puzzle<Text>.new([
    Move { name: "turn", permutation: letters("abcd") },
    Move { name: "flip", permutation: letters("bd") },
  ])
}

// The moves are named A, B, C and so on.
pub fn lettered(permutations: [Permutation<Int>]) -> List<Move<Int>> {
  List.filled_by(permutations.size, at => {
    Move { name: "{Char(u8(65 + at))}", permutation: permutations[at] }
  })
}

pub fn eight_puzzle() -> Puzzle<Int> {
  loops: List<List<Int>> = [[5, 6, 8], [2, 3, 6, 8, 5], [4, 5, 6, 8, 7], [1, 2, 3, 6, 8, 7, 4]]
  Puzzle<Int>.new(lettered(loops.map(tiles => from_cycles([tiles]))))
}

pub fn cube_moves() -> List<Move<Int>> {
  turns = cube_turns()
  List.filled_by(6, at => Move { name: ["U", "L", "F", "R", "B", "D"][at], permutation: turns[at] })
}

// Each move shifts one row or one column of a square board around by one place.
pub fn board_moves(side: Size) -> List<Move<Int>> {
  lines = numbers(0, side - 1)
  rows = lines.map(row => from_cycles([lines.map(column => row * side + column)]))
  columns = lines.map(column => from_cycles([lines.map(row => row * side + column)]))
  lettered(rows + columns)
}

// A cycle of each prime length below 100, on the items from 1 to 1,060.
pub fn gear_move() -> Permutation<Int> {
  primes = numbers(2, 99).filter(number => numbers(2, number - 1).all(less => number % less != 0))
  from_cycles(List.filled_by(primes.size, at => {
    numbers(primes[..at].sum() + 1, primes[..at + 1].sum())
  }))
}

pub fn gear() -> Puzzle<Int> {
  Puzzle<Int>.new([Move { name: "gear", permutation: gear_move() }])
}
