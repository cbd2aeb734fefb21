// Solves sampled positions of larger puzzles, with their items and moves in drawn orders. The
// limits on time, and far more positions, are in bench/puzzles.stet.
import permgroups { Move, Puzzle, Step }
import random
import ../fixtures/permutations { cut_and_swap, numbers }
import ../fixtures/puzzle_moves { board, relabelled }
import ../fixtures/solutions { turns_of }
import ./answers { Referee }
import ./puzzles { cube_moves, lettered }

// Returns the same puzzle with its items, from 1 to `count`, and its moves in other orders.
fn shuffled(moves: [Move<Int>], count: Size, edit rng: random.Rng) -> List<Move<Int>> {
  turns = relabelled(moves.map(move => move.permutation), count, edit rng)
  var renamed = List.filled_by(moves.size, at => Move { ..moves[at], permutation: turns[at] })
  rng.shuffle(edit renamed)
  renamed
}

// Returns how many turns each of ten positions takes.
fn sampled_turns(moves: [Move<Int>], count: Size, seed: u64) -> List<Int> {
  var rng = random.new(seed)
  reordered = shuffled(moves, count, edit rng)
  puzzle = Puzzle<Int>.new(reordered)
  referee = Referee.new(reordered)
  List.filled_by(10, _ => {
    position = puzzle.group().sample(limit => rng.below(limit))
    solution = puzzle.solve(position)
    referee.expect_answer(solution, position, numbers(1, count))
    turns_of(solution)
  })
}

test "Rubik's cube takes at most 250 turns and 150 on average, however it's numbered" (seed: u64) {
  set_time_limit(120s)
  turns = sampled_turns(cube_moves(), 48, seed)
  expect turns.all(count => count <= 250) and turns.sum() <= 150 * turns.size
}

test "a cut and a swap sort 30 items in 2,000 turns, however they're numbered" (seed: u64) {
  set_time_limit(120s)
  moves = lettered(cut_and_swap(numbers(1, 30)))
  expect sampled_turns(moves, 30, seed).all(count => count <= 2000)
}

test "an answer doesn't depend on what was asked before" {
  used = Puzzle<Int>.new(cube_moves())
  var rng = random.new(1)
  positions = List.filled_by(3, _ => used.group().sample(limit => rng.below(limit)))
  for position in positions + positions {
    fresh = Puzzle<Int>.new(cube_moves())
    expect used.solve_items(position, numbers(1, 8)) == fresh.solve_items(position, numbers(1, 8))
    expect used.solve(position) == Puzzle<Int>.new(cube_moves()).solve(position)
  }
}

test "with 20 moves, a slip of up to four turns takes no more to mend" {
  // These are a board's ten moves, and each of them twice over.
  once = board(5)
  moves = lettered(once + once.map(shift => shift.then(shift)))
  puzzle = Puzzle<Int>.new(moves)
  var rng = random.new(1)
  for trial in 0..100 {
    slip = List.filled_by(1 + trial % 4, _ => {
      Step { name: moves[rng.below(20)].name, count: 2 * rng.below(2) - 1 }
    })

    position = puzzle.play(slip)
    expect turns_of(puzzle.solve(position)) <= slip.size
    expect turns_of(puzzle.solve_items(position, numbers(0, rng.below(24)))) <= slip.size
  }
}
