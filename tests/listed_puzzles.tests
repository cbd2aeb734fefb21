// Compares small puzzles with a listing of how far each position is from the goal.
import permgroups { Move, Permutation, Puzzle }
import random
import ../fixtures/permutations { numbers }
import ../fixtures/solutions { turns_of }
import ../src/listing { Listed, SmallGenerators, all_permutations, from_swaps, small_degree }
import ./answers { Referee }
import ./compare { permutation_of }
import ./puzzles { lettered }

fn permutation(images: Listed) -> Permutation<Int> {
  permutation_of(numbers(0, images.size - 1), images)
}

// Returns the fewest turns that bring the items home, from each list of places where that's
// possible.
fn distances(moves: [Listed], items: Listed) -> Map<Listed, Int> {
  undone = moves.map(move => List.filled_by(move.size, at => u32(move.find(u32(at)) else 0)))
  var found = Map.of_pairs([(items, 0)]), waiting = Deque<(Listed, Int)>()
  waiting.push_back((items, 0))
  while waiting.pop_front() is some((places, turns)) {
    for turn in moves + undone {
      next = places.map(place => turn[place])
      if found.has(next) { continue }
      found[next] = turns + 1
      waiting.push_back((next, turns + 1))
    }
  }

  found
}

test "every position of a small puzzle is solved if it can be, and a near one in the fewest turns" (
  swaps: SmallGenerators,
) {
  set_time_limit(120s)
  listed = swaps.map(from_swaps)
  moves = lettered(listed.map(permutation))
  puzzle = Puzzle<Int>.new(moves)
  referee = Referee.new(moves)
  fewest = distances(listed, listing.unmoved(small_degree))
  for images in all_permutations(small_degree) {
    solution = puzzle.solve(permutation(images))
    expect (solution == :unsolvable) == not fewest.has(images)
    turns = fewest.get(images) else continue
    referee.expect_answer(solution, permutation(images), numbers(0, small_degree - 1))
    if turns <= 4 { expect turns_of(solution) == turns }
  }
}

// No move touches the last two of these.
type Item = Int where 0 <= it < small_degree + 2
type Chosen = List<Item> where it.size <= 8

test "chosen items are brought home if they can be, and near ones in the fewest turns" (
  swaps: SmallGenerators,
  chosen: Chosen,
  seed: u64,
) {
  set_time_limit(120s)
  listed = swaps.map(each => from_swaps(each) + [u32(small_degree), u32(small_degree + 1)])
  moves = lettered(listed.map(permutation))
  puzzle = Puzzle<Int>.new(moves)
  referee = Referee.new(moves)
  items = chosen.map(item => Int(item))
  fewest = distances(listed, chosen.map(item => u32(item)))
  var rng = random.new(seed)
  for _ in 0..40 {
    var images = listing.unmoved(small_degree + 2)
    rng.shuffle(edit images[..small_degree + rng.below(3)])
    solution = puzzle.solve_items(permutation(images), items)
    places = items.map(item => images[item])
    expect (solution == :unsolvable) == not fewest.has(places)
    turns = fewest.get(places) else continue
    referee.expect_answer(solution, permutation(images), items)
    if turns <= 4 { expect turns_of(solution) == turns }
  }
}
