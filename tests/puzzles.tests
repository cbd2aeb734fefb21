// The puzzles that the other tests use.
import permgroups { Move, Permutation, Puzzle, Step }
import ../fixtures/permutations { from_cycles }
import ../fixtures/puzzle_moves { gear_move }

pub fn steps(pairs: [(Str, Int)]) -> List<Step> {
  pairs.map(((name, count)) => Step { name, count })
}

// Each word is a cycle of its letters.
pub fn letters(cycles: Str) -> Permutation<Text> {
  Permutation<Text>.from_cycles(cycles.words().map(word => word.char_list().map(char => "{char}")))
}

pub fn square() -> Puzzle<Text> {
  Puzzle<Text>.new([
    Move { name: "turn", permutation: letters("abcd") },
    Move { name: "flip", permutation: letters("bd") },
  ])
}

// The moves are named A, B, C and so on.
pub fn lettered(permutations: [Permutation<Int>]) -> List<Move<Int>> {
  List.filled_by(permutations.size, at => {
    Move { name: "{Char(u8(65 + at))}", permutation: permutations[at] }
  })
}

pub fn eight_puzzle() -> Puzzle<Int> {
  loops: List<List<Int>> = [[5, 6, 8], [2, 3, 6, 8, 5], [4, 5, 6, 8, 7], [1, 2, 3, 6, 8, 7, 4]]
  Puzzle<Int>.new(lettered(loops.map(tiles => from_cycles([tiles]))))
}

// The six face turns, on the 48 stickers that aren't centres.
pub fn cube_turns() -> List<Permutation<Int>> {
  [
    from_cycles([[1, 3, 8, 6], [2, 5, 7, 4], [9, 33, 25, 17], [10, 34, 26, 18], [11, 35, 27, 19]]),
    from_cycles([
      [9, 11, 16, 14],
      [10, 13, 15, 12],
      [1, 17, 41, 40],
      [4, 20, 44, 37],
      [6, 22, 46, 35],
    ]),
    from_cycles([
      [17, 19, 24, 22],
      [18, 21, 23, 20],
      [6, 25, 43, 16],
      [7, 28, 42, 13],
      [8, 30, 41, 11],
    ]),
    from_cycles([
      [25, 27, 32, 30],
      [26, 29, 31, 28],
      [3, 38, 43, 19],
      [5, 36, 45, 21],
      [8, 33, 48, 24],
    ]),
    from_cycles([
      [33, 35, 40, 38],
      [34, 37, 39, 36],
      [3, 9, 46, 32],
      [2, 12, 47, 29],
      [1, 14, 48, 27],
    ]),
    from_cycles([
      [41, 43, 48, 46],
      [42, 45, 47, 44],
      [14, 22, 30, 38],
      [15, 23, 31, 39],
      [16, 24, 32, 40],
    ]),
  ]
}

pub fn cube_moves() -> List<Move<Int>> {
  turns = cube_turns()
  List.filled_by(6, at => Move { name: ["U", "L", "F", "R", "B", "D"][at], permutation: turns[at] })
}

pub fn gear() -> Puzzle<Int> {
  Puzzle<Int>.new([Move { name: "gear", permutation: gear_move() }])
}
