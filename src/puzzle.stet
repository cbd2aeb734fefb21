// Puzzles, whose moves have names, so that a position can be solved by a list of steps.

part of permgroups

pub data Move<T: Ordered + Key + Copy + Owned> { name: Text, permutation: Permutation<T> }

// Plays the move with this name `count` times, backwards if that's negative.
pub data Step { name: Text, count: Int }

// `too_long` means that the goal can be reached, but the answer found has over a million turns.
pub type Solution = steps(List<Step>) | unsolvable | too_long

pub data RepeatedName { name: Text }
pub data UnknownName { name: Text }

pub RepeatedName is Shown {
  fn text(self) -> Text { "two moves are named {@name}" }
}

pub UnknownName is Shown {
  fn text(self) -> Text { "no move is named {@name}" }
}

pub type Puzzle<T: Ordered + Key + Copy + Owned> {
  moves: Map<Text, Permutation<T>>,
  // A word knows a move by its position here.
  names: List<Text>,
  group: Group<T>,
  // There's one for each of the group's factors.
  solvers: List<Solver>,
}
  claim has_no_repeats(@names)
  claim every _, move in @moves { @group.has_element(move) }
  claim @group.has_commuting_elements() or not all_commute(@moves)

// This does the slow work, so keep the puzzle.
pub fn Puzzle.new(moves: [Move<T>]) -> Puzzle<T> fails RepeatedName uses nothing {
  spec permutations = moves.map(move => move.permutation)
  claim succeeds == moves.all_distinct(move => move.name)
  claim if fails RepeatedName { name } { moves.count(move => move.name == name) > 1 }
  claim if succeeds {
    (every move in moves { result.move_named(move.name) == move.permutation })
      and every name: Text {
        result.move_named(name) is none or any move in moves { move.name == name }
      }
  }

  claim if succeeds {
    every candidate: Permutation<T> {
      result.can_play(candidate) == can_make(permutations, candidate)
    }
  }

  var by_name = Map<Text, Permutation<T>>()
  for at, move in moves {
    invariant moves[..at].all_distinct(done => done.name)
    invariant every done in moves[..at] { by_name.get(done.name) == done.permutation }
    invariant every name, known in by_name {
      any done in moves[..at] { done.name == name and done.permutation == known }
    }

    if by_name.has(move.name) { fail RepeatedName { name: move.name } }
    by_name[move.name] = move.permutation
  }

  generators = moves.map(move => move.permutation)
  group = Group<T>.new(generators)
  prove every generator in generators { can_make(generators, generator) } by {
    prove recipe.Recipe<T> { steps: [generator] }.makes(generators, generator)
  }

  prove if all_commute(by_name) { commute_with_each(generators, generators) }
  prove every factor in group.factors {
    if commute_with_each(generators, generators) { factor.has_commuting_elements() }
  } by {
    inherits_commuting(factor, generators)
  }

  Puzzle {
    moves: by_name,
    names: moves.map(move => move.name),
    solvers: solvers_for(group.factors, generators),
    group,
  }
}

fn solvers_for<T: Ordered + Key + Copy + Owned>(
  factors: [Factor<T>],
  moves: [Permutation<T>],
) -> List<Solver> {
  var factor_with = Map<T, Size>()
  for at, factor in factors {
    for item in factor.items { factor_with[item] = at }
  }

  var macros = List.filled(factors.size, List<Macro>())
  for number, move in moves {
    moved = move.moved_items()
    item = moved.first() else continue
    at = factor_with.get(item) else panic("each item that moves is in a factor")
    macros[at].push(Macro.of_move(number, factors[at].images_for(move)))
  }

  List.filled_by(factors.size, at => {
    factor = factors[at]
    own_moves = MoveSet.new(factor.items.size, macros[at], factor.is_abelian())
    Solver.new(own_moves, natural.product_of(factor.orbit_lengths()))
  })
}

// Returns the group that the moves generate. Its elements are the positions that can be solved.
pub fn Puzzle.group(self) -> read Group<T> {
  claim every candidate: Permutation<T> { result.has_element(candidate) == @can_play(candidate) }

  @group
}

// Returns the permutation that the steps make, first to last.
pub fn Puzzle.play(self, steps: [Step]) -> Permutation<T> fails UnknownName {
  claim succeeds == @knows(steps)
  claim if fails UnknownName { name } {
    @move_named(name) is none and any step in steps { step.name == name }
  }

  claim if succeeds {
    @can_play(result) and every item: T { result.apply(item) == @place_after(steps, item) }
  }

  // Playing by halves keeps most of the products small, if the moves are.
  if steps.size > 1 {
    half = steps.size / 2

    // allow(may-not-terminate): each call has half of the steps.
    first = @play(steps[..half])
    second = @play(steps[half..])
    both = first.then(second)
    proof has_one_then_the_other(@group.factors, first, second, both)
    prove every item: T { both.apply(item) == @place_after(steps, item) } by {
      plays_in_two_parts(self, steps, half, item)
    }

    return both
  }

  step = steps.first() else {
    unmoved = Permutation<T>.identity()
    proof has_identity(@group.factors, unmoved)
    return unmoved
  }

  move = @moves.get(step.name) else fail UnknownName { name: step.name }
  turned = repeated(move, step.count)
  proof has_turns(@group.factors, move, step.count, turned)
  turned
}

// Returns steps that leave every item at home. A position sends each item from its home to where it
// is now.
pub fn Puzzle.solve(self, position: Permutation<T>) -> Solution uses nothing {
  claim (result is :unsolvable) == not any played: Permutation<T> {
    @can_play(played) and every item: T { played.apply(position.apply(item)) == item }
  }

  claim if result is :steps(steps) {
    @knows(steps)
      and is_tidy(steps)
      and every item: T { @place_after(steps, position.apply(item)) == item }
  }

  claim if result is :steps(steps) and @has_commuting_moves() { names_no_move_twice(steps) }

  undo = position.inverse()
  prove every played: Permutation<T> {
    if (every item: T { played.apply(position.apply(item)) == item }) { played == undo }
  } by {
    permutation.equality_compares_images(played, undo)
  }

  if not @group.has(undo) { return :unsolvable }

  steps = @steps_for(position, factor => identity(factor.items.size)) else return :too_long
  end = position.then(@replay(steps))
  if end != Permutation<T>.identity() { panic("an answer reaches its goal") }
  :steps(steps)
}

// Returns steps that leave these items at home, and the rest anywhere. This does more work than
// `solve`, since it has to plan for the items that are chosen.
pub fn Puzzle.solve_items(self, position: Permutation<T>, items: [T]) -> Solution uses nothing {
  claim (result is :unsolvable) == not any played: Permutation<T> {
    @can_play(played) and every item in items { played.apply(position.apply(item)) == item }
  }

  claim if result is :steps(steps) {
    @knows(steps)
      and is_tidy(steps)
      and every item in items { @place_after(steps, position.apply(item)) == item }
  }

  claim if result is :steps(steps) and @has_commuting_moves() { names_no_move_twice(steps) }

  element = @group.solving_element(position, items) else return :unsolvable

  // The moves may not be able to make the position, but they make this, which has the chosen items
  // in the same places.
  lookalike = element.inverse()
  chosen = Set.of(items)
  steps = @steps_for(lookalike, factor => factor.points_among(chosen)) else return :too_long
  end = position.then(@replay(steps))
  if items.any(item => end.apply(item) != item) { panic("an answer reaches its goal") }
  :steps(steps)
}

// Solves an element of the group a factor at a time. Returns none if the answer is too long.
fn Puzzle.steps_for(
  self,
  element: Permutation<T>,
  homes_in: fn(Factor<T>) -> List<Point>,
) -> List<Step>? {
  claim if result is some(steps) { is_tidy(steps) }
  claim if result is some(steps) and @has_commuting_moves() { names_no_move_twice(steps) }

  var word = Word.empty()
  for at, factor in @group.factors {
    invariant word.turns <= max_turns

    word.append(@solvers[at].solve(factor.images_for(element), homes_in(factor)))
    if word.turns > max_turns { return none }
  }

  // This is what keeps an answer from naming a move twice. A MoveSet gathers words too, but only to
  // keep its plan short, and the word for a goal that's near doesn't come from a plan.
  if @group.is_abelian() { word = word.gathered() }
  prove word.turns == turns_of(word.runs) and word.turns <= max_turns
  word.runs.map(run => Step { name: @names[run.move], count: run.count })
}

fn Puzzle.replay(self, answer: [Step]) -> Permutation<T> {
  @play(answer) catch _ { panic("an answer has only the puzzle's moves") }
}

pub spec fn Puzzle.move_named(self, name: Str) -> Permutation<T>? { @moves.get(name) }

// Some of the moves, one after another, make it. `Puzzle.new` says so in terms of `can_make`.
pub spec fn Puzzle.can_play(self, candidate: Permutation<T>) -> Bool {
  @group.has_element(candidate)
}

pub spec fn Puzzle.knows(self, steps: [Step]) -> Bool {
  every step in steps { @move_named(step.name) is not none }
}

// It has at most a million turns, no count of 0, and no two neighbours that name the same move.
pub spec fn is_tidy(steps: [Step]) -> Bool {
  steps.sum(step => max(step.count, -step.count)) <= 1_000_000
    and (every step in steps { step.count != 0 })
    and every at in 1..steps.size { steps[at - 1].name != steps[at].name }
}

// Any two moves do the same in either order.
pub spec fn Puzzle.has_commuting_moves(self) -> Bool { all_commute(@moves) }

spec fn all_commute<T: Ordered + Key + Copy + Owned>(moves: Map<Text, Permutation<T>>) -> Bool {
  every _, first in moves {
    every _, second in moves { first.commutes_with(second) }
  }
}

pub spec fn names_no_move_twice(steps: [Step]) -> Bool { steps.all_distinct(step => step.name) }

// Where an item is after the steps, made a turn at a time.
pub spec fn Puzzle.place_after(self, steps: [Step], item: T) -> T {
  last = steps.last() else return item
  place = @place_after(steps[..steps.size - 1], item)
  if @move_named(last.name) is some(move) { move.turned(last.count, place) } else { place }
}

proof fn plays_in_two_parts<T: Ordered + Key + Copy + Owned>(
  puzzle: Puzzle<T>,
  steps: [Step],
  cut: Int,
  item: T,
) {
  require 0 <= cut <= steps.size
  claim puzzle.place_after(steps, item)
    == puzzle.place_after(steps[cut..], puzzle.place_after(steps[..cut], item))

  if cut < steps.size {
    plays_in_two_parts(puzzle, steps[..steps.size - 1], cut, item)
  }
}
