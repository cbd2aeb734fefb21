// Puzzles, whose moves have names, so that a position can be solved by a list of steps.

part of permgroups

pub data Move<T: Ordered + Key + Copy + Owned> { name: Text, permutation: Permutation<T> }

// Plays the move with this name `count` times, backwards if that's negative.
pub data Step { name: Text, count: Int }

// `too_long` means that the goal can be reached, but the answer found has over a million turns.
pub type Solution = steps(List<Step>) | unsolvable | too_long

pub data RepeatedName { name: Text }
pub data UnknownName { name: Text }

pub RepeatedName is Shown {
  fn text(self) -> Text { "two moves are named {@name}" }
}

pub UnknownName is Shown {
  fn text(self) -> Text { "no move is named {@name}" }
}

pub type Puzzle<T: Ordered + Key + Copy + Owned> {
  moves: Map<Text, Permutation<T>>,
  // A word knows a move by its position here.
  names: List<Text>,
  group: Group<T>,
  // There's one for each of the group's factors.
  solvers: List<Solver>,
}

// This does the slow work, so keep the puzzle.
pub fn Puzzle.new(moves: [Move<T>]) -> Puzzle<T> fails RepeatedName uses nothing {
  var by_name = Map<Text, Permutation<T>>()
  for move in moves {
    if by_name.has(move.name) { fail RepeatedName { name: move.name } }
    by_name[move.name] = move.permutation
  }

  generators = moves.map(move => move.permutation)
  group = Group<T>.new(generators)
  solvers = solvers_for(group.factors, generators)
  Puzzle { moves: by_name, names: moves.map(move => move.name), group, solvers }
}

fn solvers_for<T: Ordered + Key + Copy + Owned>(
  factors: [Factor<T>],
  moves: [Permutation<T>],
) -> List<Solver> {
  var factor_with = Map<T, Size>()
  for at, factor in factors {
    for item in factor.items { factor_with[item] = at }
  }

  var macros = List.filled(factors.size, List<Macro>())
  for number, move in moves {
    moved = move.moved_items()
    item = moved.first() else continue
    at = factor_with.get(item) else panic("each item that moves is in a factor")
    macros[at].push(Macro.of_move(number, factors[at].images_for(move)))
  }

  List.filled_by(factors.size, at => {
    Solver.new(factors[at].items.size, macros[at], natural.product_of(factors[at].orbit_lengths()))
  })
}

// Returns the group that the moves generate. Its elements are the positions that can be solved.
pub fn Puzzle.group(self) -> read Group<T> { @group }

// Returns the permutation that the steps make, first to last.
pub fn Puzzle.play(self, steps: [Step]) -> Permutation<T> fails UnknownName {
  // Playing by halves keeps most of the products small, if the moves are.
  if steps.size > 1 {
    half = steps.size / 2
    return @play(steps[..half]).then(@play(steps[half..]))
  }

  step = steps.first() else return Permutation<T>.identity()
  move = @moves.get(step.name) else fail UnknownName { name: step.name }
  repeated(move, step.count)
}

// Returns steps that leave every item at home. A position sends each item from its home to where it
// is now.
pub fn Puzzle.solve(self, position: Permutation<T>) -> Solution uses nothing {
  if not @group.has(position) { return :unsolvable }

  steps = @steps_for(position, factor => identity(factor.items.size)) else return :too_long
  end = position.then(@replay(steps))
  if end != Permutation<T>.identity() { panic("an answer reaches its goal") }
  :steps(steps)
}

// Returns steps that leave these items at home, and the rest anywhere. This does more work than
// `solve`, since it has to plan for the items that are chosen.
pub fn Puzzle.solve_items(self, position: Permutation<T>, items: [T]) -> Solution uses nothing {
  way_home = @group.way_home(position, items) else return :unsolvable

  // The moves may not be able to make the position, but they make this, which has the chosen items
  // in the same places.
  lookalike = way_home.inverse()
  chosen = Set.of(items)
  steps = @steps_for(lookalike, factor => factor.points_among(chosen)) else return :too_long
  end = position.then(@replay(steps))
  if items.any(item => end.apply(item) != item) { panic("an answer reaches its goal") }
  :steps(steps)
}

// Solves an element of the group a factor at a time. Returns none if the answer is too long.
fn Puzzle.steps_for(
  self,
  element: Permutation<T>,
  homes_in: fn(Factor<T>) -> List<Point>,
) -> List<Step>? {
  var word = Word.empty()
  for at, factor in @group.factors {
    word.append(@solvers[at].solve(factor.images_for(element), homes_in(factor)))
    if word.turns > max_turns { return none }
  }

  word.runs.map(run => Step { name: @names[run.move], count: run.count })
}

fn Puzzle.replay(self, answer: [Step]) -> Permutation<T> {
  @play(answer) catch _ { panic("an answer has only the puzzle's moves") }
}
