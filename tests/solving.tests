// Small puzzles, and goals whose answers are known.
import permgroups { Move, Permutation, Puzzle, Solution }
import ../fixtures/permutations { from_cycles, numbers }
import ../fixtures/puzzle_moves { gear_move }
import ../fixtures/solutions { turns_of }
import ./answers { Referee }
import ./puzzles { cube_moves, eight_puzzle, gear, lettered, letters, square, steps }

fn answer(pairs: [(Str, Int)]) -> Solution { :steps(steps(pairs)) }

test "the square is solved" {
  puzzle = square()
  expect puzzle.solve(letters("")) == answer([])
  expect puzzle.solve(letters("abcd")) == answer([("turn", -1)])
  expect puzzle.solve(letters("ac bd")) == answer([("turn", 2)])
  expect puzzle.solve(letters("bd")) == answer([("flip", 1)])
  either = [answer([("turn", 1), ("flip", 1)]), answer([("flip", 1), ("turn", -1)])]
  expect either.has(puzzle.solve(letters("ad bc")))
  expect puzzle.solve(letters("ab")) == :unsolvable
}

test "a puzzle with no moves solves only the identity" {
  puzzle = Puzzle<Text>.new([])
  expect puzzle.solve(letters("")) == answer([])
  expect puzzle.solve(letters("ab")) == :unsolvable
}

test "the eight puzzle can't swap two tiles, or move what isn't a tile" {
  puzzle = eight_puzzle()
  expect puzzle.solve(from_cycles([[1, 2]])) == :unsolvable
  expect puzzle.solve(from_cycles([[1, 9]])) == :unsolvable
  expect puzzle.solve(from_cycles([[5, 6, 8], [9, 10]])) == :unsolvable
}

test "some of the eight puzzle's tiles can be brought home when all of them can't" {
  puzzle = eight_puzzle()
  swapped = from_cycles([[1, 2]])
  expect puzzle.solve_items(swapped, numbers(1, 7)) == :unsolvable
  expect turns_of(puzzle.solve_items(swapped, numbers(1, 6))) == 4
  expect turns_of(puzzle.solve_items(swapped, numbers(1, 3))) == 3
  expect puzzle.solve_items(swapped, [3]) == answer([])
  expect puzzle.solve_items(swapped, []) == answer([])
}

test "an item that no move touches only matters if it's chosen, or is in a chosen one's way" {
  puzzle = eight_puzzle()
  expect puzzle.solve_items(from_cycles([[1, 9]]), [1]) == :unsolvable
  expect puzzle.solve_items(from_cycles([[1, 9]]), [9]) == :unsolvable
  expect puzzle.solve_items(from_cycles([[1, 9]]), [2]) == answer([])
  expect puzzle.solve_items(from_cycles([[5, 6, 8], [9, 10]]), [5, 5, 6, 8, 11])
    == answer([("A", -1)])
}

test "a flipped edge can be brought home with the corners, but not with everything" {
  cube = Puzzle<Int>.new(cube_moves())
  flipped = from_cycles([[2, 34]])
  expect cube.solve(flipped) == :unsolvable
  expect cube.solve_items(flipped, numbers(1, 48)) == :unsolvable

  items = [2, 34] + cube.group().orbit(1)
  expect items.size == 26
  Referee.new(cube_moves()).expect_answer(cube.solve_items(flipped, items), flipped, items)
}

test "a slip on Rubik's cube is taken back" {
  cube = Puzzle<Int>.new(cube_moves())
  slip = cube.play(steps([("R", 1), ("U", 1), ("R", -1), ("U", -1)]))
  expect cube.solve(slip) == answer([("U", 1), ("R", 1), ("U", -1), ("R", -1)])
}

test "one of a gear's cycles is brought home without the rest, which would take too long" {
  puzzle = gear()
  far = puzzle.play(steps([("gear", 97 * 89 * 1_000_000_007 + 30)]))
  expect puzzle.solve(far) == :too_long
  expect puzzle.solve_items(far, [1060]) == answer([("gear", -30)])
  expect puzzle.solve_items(far, [1060, 900]) == answer([("gear", -30)])
}

test "a gear is turned back, unless that takes over a million turns" {
  puzzle = gear()
  for count in [3, -3, 5, 1000, -123_456, 1_000_000, -1_000_000] {
    expect puzzle.solve(puzzle.play(steps([("gear", count)]))) == answer([("gear", -count)])
  }

  for count in [1_000_001, -1_000_001, Int.max_value()] {
    expect puzzle.solve(puzzle.play(steps([("gear", count)]))) == :too_long
  }

  expect puzzle.solve(from_cycles([[1, 2]])) == :too_long
  expect turns_of(puzzle.solve_items(from_cycles([[1, 2]]), [1, 2])) == 1
  expect puzzle.solve(from_cycles([[3, 4]])) == :unsolvable
}

test "the million turns are shared among moves that have no items in common" {
  far_cycles = gear_move().cycles().map(cycle => cycle.map(item => -item))
  puzzle = Puzzle<Int>.new(lettered([gear_move(), from_cycles(far_cycles)]))
  at_limit = puzzle.play(steps([("A", 600_000), ("B", -400_000)]))
  expect turns_of(puzzle.solve(at_limit)) == 1_000_000

  over = at_limit.then(gear_move())
  expect puzzle.solve(over) == :too_long
  expect puzzle.solve_items(over, numbers(-1060, 1060)) == :too_long
  expect puzzle.solve_items(over, numbers(1, 1060)) == answer([("A", -600_001)])
}

test "moves that do nothing, or that equal another, are allowed" {
  moves = lettered([from_cycles([]), from_cycles([[1, 2, 3]]), from_cycles([[1, 2, 3]])])
  puzzle = Puzzle<Int>.new(moves)
  expect puzzle.play(steps([("A", 7), ("B", 1), ("C", -1)])) == from_cycles([])
  expect [answer([("B", -1)]), answer([("C", -1)])].has(puzzle.solve(from_cycles([[1, 2, 3]])))
}

test "a puzzle is solved when only one of its two parts commutes" {
  puzzle = Puzzle<Int>.new([
    Move { name: "turn", permutation: from_cycles([[1, 2, 3, 4]]) },
    Move { name: "flip", permutation: from_cycles([[2, 4]]) },
    Move { name: "dial", permutation: from_cycles([[5, 6, 7, 8, 9]]) },
  ])

  flipped = from_cycles([[2, 4], [5, 7, 9, 6, 8]])
  expect puzzle.solve(flipped) == answer([("flip", 1), ("dial", -2)])
  expect puzzle.solve_items(flipped, [5]) == answer([("dial", -2)])
  expect puzzle.solve_items(flipped, [1, 3]) == answer([])

  swapped = from_cycles([[1, 2], [5, 7, 9, 6, 8]])
  expect puzzle.solve(swapped) == :unsolvable
  expect puzzle.solve_items(swapped, [1, 5]) == answer([("turn", -1), ("dial", -2)])
}
