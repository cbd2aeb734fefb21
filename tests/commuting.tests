// Puzzles whose moves all commute. The largest boards are in bench/lights_out.stet.
import permgroups { Move, Natural, Permutation, Puzzle, Solution, Step }
import random
import ../fixtures/permutations { from_cycles, numbers }
import ../fixtures/puzzle_moves { lights_out, numbered, switches }
import ../fixtures/solutions { steps_of, turns_of }
import ./answers { Referee }
import ./puzzles { lettered }

fn expect_no_move_twice(solution: Solution) {
  names = steps_of(solution).map(step => step.name)
  expect Set.of(names).size == names.size
}

fn expect_each_undone_once(moves: [Move<Int>]) {
  puzzle = Puzzle<Int>.new(moves)
  each_once = moves.map(move => Step { name: move.name, count: 1 })
  answer = steps_of(puzzle.solve(puzzle.play(each_once)))
  expect answer.size == moves.size and Set.of(answer) == Set.of(each_once)
}

test "the ordinary Lights Out takes at most a press for each square" {
  moves = numbered(lights_out(5, 2, 1))
  puzzle = Puzzle<Int>.new(moves)
  var rng = random.new(1)
  for _ in 0..100 {
    position = puzzle.group().sample(limit => rng.below(limit))
    solution = puzzle.solve(position)
    Referee.new(moves).expect_answer(solution, position, numbers(1, 50))
    expect_no_move_twice(solution)
    expect turns_of(solution) <= 25
  }
}

test "no square is pressed twice, even beside moves that don't commute" {
  moves = numbered(lights_out(5, 2, 1)) + [
    Move { name: "turn", permutation: from_cycles([[101, 102, 103, 104]]) },
    Move { name: "flip", permutation: from_cycles([[102, 104]]) },
  ]

  puzzle = Puzzle<Int>.new(moves)
  expect puzzle.group().size() == Natural.of(67_108_864)

  referee = Referee.new(moves)
  var rng = random.new(1)
  for _ in 0..100 {
    position = puzzle.group().sample(limit => rng.below(limit))
    solution = puzzle.solve(position)
    referee.expect_answer(solution, position, numbers(1, 50) + numbers(101, 104))
    presses = steps_of(solution).filter(step => step.name != "turn" and step.name != "flip")
    expect_no_move_twice(:steps(presses))
  }
}

test "pressing each of 100 squares is undone by pressing each again" {
  set_time_limit(120s)
  expect_each_undone_once(numbered(lights_out(10, 2, 1)))
}

test "half of a board is put out without pressing a square twice" {
  set_time_limit(120s)
  puzzle = Puzzle<Int>.new(numbered(lights_out(10, 2, 1)))
  var rng = random.new(1)
  for _ in 0..20 {
    position = puzzle.group().sample(limit => rng.below(limit))
    expect_no_move_twice(puzzle.solve_items(position, numbers(1, 100)))
  }
}

test "switches that each turn half of the lights are undone once each" {
  set_time_limit(120s)
  wiring = numbers(0, 100).map(switch => numbers(0, 50).map(k => (switch + k * k) % 101))
  expect_each_undone_once(numbered(switches(2, wiring)))
}

type Dial = Int where 2 <= it <= 9
type Dials = List<Dial> where 1 <= it.size <= 6
type MoveCount = Int where 1 <= it <= 8

test "however moves turn some dials, an answer names each once at most" (
  dials: Dials,
  count: MoveCount,
  seed: u64,
) {
  set_time_limit(120s)
  var rng = random.new(seed)
  moves = lettered(List.filled_by(count, _ => {
    var images = List<Int>()
    for dial in dials {
      start = images.size
      turns = rng.below(dial)
      images.append(List.filled_by(dial, at => start + (at + turns) % dial))
    }

    Permutation<Int>.from_images(images.sorted(), images)
  }))

  puzzle = Puzzle<Int>.new(moves)
  referee = Referee.new(moves)
  items = puzzle.group().orbits().flatten()

  // Goals that are near have a search of their own.
  for length in [3, 4, 50] {
    position = puzzle.play(List.filled_by(length, _ => {
      Step { name: moves[rng.below(count)].name, count: 1 }
    }))

    chosen = items.filter(_ => rng.chance(0.2))
    for_all = puzzle.solve(position)
    for_chosen = puzzle.solve_items(position, chosen)
    referee.expect_answer(for_all, position, items)
    referee.expect_answer(for_chosen, position, chosen)
    expect_no_move_twice(for_all)
    expect_no_move_twice(for_chosen)
  }
}
