// Solves sampled positions of larger puzzles, with their items and moves in drawn orders. The
// ticket's full counts and times are in bench/puzzles.stet.
import permgroups { Move, Permutation, Puzzle }
import random
import ./answers { Referee, turns_of }
import ./famous { from_cycles, numbers }
import ./puzzles { cube_moves, lettered }

// Returns the same puzzle with its items, from 1 to `count`, and its moves in other orders.
fn shuffled(moves: [Move<Int>], count: Size, edit rng: random.Rng) -> List<Move<Int>> {
  var labels = numbers(1, count)
  rng.shuffle(edit labels)
  relabel = Permutation<Int>.from_images(numbers(1, count), labels)
  var renamed = moves.map(move => {
    Move { ..move, permutation: relabel.inverse().then(move.permutation).then(relabel) }
  })

  rng.shuffle(edit renamed)
  renamed
}

// Returns how many turns each of ten positions takes.
fn sampled_turns(moves: [Move<Int>], count: Size, seed: u64) -> List<Int> {
  var rng = random.new(seed)
  reordered = shuffled(moves, count, edit rng)
  puzzle = Puzzle<Int>.new(reordered)
  referee = Referee.new(reordered)
  List.filled_by(10, _ => {
    position = puzzle.group().sample(limit => rng.below(limit))
    solution = puzzle.solve(position)
    referee.expect_answer(solution, position, numbers(1, count))
    turns_of(solution)
  })
}

test "Rubik's cube takes at most 250 turns and 150 on average, however it's numbered" (seed: u64) {
  set_time_limit(120s)
  turns = sampled_turns(cube_moves(), 48, seed)
  expect turns.all(count => count <= 250) and turns.sum() <= 150 * turns.size
}

test "a cut and a swap sort 30 items in 2,000 turns, however they're numbered" (seed: u64) {
  set_time_limit(120s)
  moves = lettered([from_cycles([numbers(1, 30)]), from_cycles([[1, 2]])])
  expect sampled_turns(moves, 30, seed).all(count => count <= 2000)
}
