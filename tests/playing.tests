// Preparing a puzzle, and playing steps on it.
import permgroups { Move, Natural, Permutation, Puzzle, RepeatedName, Step, UnknownName }
import ../fixtures/puzzle_moves { gear_move }
import ../src/listing { Swaps, from_swaps, small_degree, unmoved }
import ./compare { permutation_of }
import ./puzzles { gear, letters, square, steps }

test "a puzzle gives the group that its moves generate" {
  expect square().group().size() == Natural.of(8)
  expect Puzzle<Text>.new([]).group().size() == Natural.of(1)
}

test "two moves with one name are refused" {
  moves = ["flip", "turn", "Flip", "turn"].map(name => Move { name, permutation: letters("ab") })
  expect Puzzle<Text>.new(moves) fails RepeatedName { name: "turn" }
  expect Puzzle<Text>.new(moves[..3]) succeeds
  expect "{RepeatedName { name: "turn" }}" == "two moves are named turn"
}

test "of several repeated names, the first that repeats an earlier one is refused" {
  moves = ["a", "b", "b", "a"].map(name => Move { name, permutation: letters("ab") })
  expect Puzzle<Text>.new(moves) fails RepeatedName { name: "b" }
}

test "steps are played first to last" {
  puzzle = square()
  expect puzzle.play([]) == letters("")
  expect puzzle.play(steps([("turn", 1), ("flip", 1)])) == letters("ad bc")
  expect puzzle.play(steps([("turn", -1), ("flip", 0)])) == letters("adcb")
}

test "any count plays at once" {
  expect square().play(steps([("turn", 4_000_000_000_001)])) == letters("abcd")
  extremes = steps([("gear", Int.min_value()), ("gear", Int.max_value())])
  expect gear().play(extremes) == gear_move().inverse()
}

test "the first unknown name is refused, even with a count of 0" {
  puzzle = square()
  expect puzzle.play(steps([("spin", 0)])) fails UnknownName { name: "spin" }
  expect puzzle.play(steps([("turn", 1), ("", 2), ("spin", 1)])) fails UnknownName { name: "" }
  expect "{UnknownName { name: "spin" }}" == "no move is named spin"
}

type Count = Int where -20 <= it <= 20

test "playing agrees with making one turn at a time" (
  first: Swaps,
  second: Swaps,
  choices: List<(Bool, Count)>,
) {
  moves = [("first", first), ("second", second)].map(((name, swaps)) => {
    Move { name, permutation: permutation_of(unmoved(small_degree), from_swaps(swaps)) }
  })

  var expected = Permutation<u32>.identity(), played = List<Step>()
  for (is_second, count) in choices {
    move = moves[Int(is_second)]
    turn = if count < 0 { move.permutation.inverse() } else { move.permutation }
    for _ in 0..count.abs() { expected = expected.then(turn) }
    played.push(Step { name: move.name, count })
  }

  expect Puzzle<u32>.new(moves).play(played) == expected
}
