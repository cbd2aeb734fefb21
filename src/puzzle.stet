// Puzzles, whose moves have names, so that a position can be solved by a list of steps.

part of permgroups

pub data Move<T: Ordered + Key + Copy + Owned> { name: Text, permutation: Permutation<T> }

// Plays the move with this name `count` times, backwards if that's negative.
pub data Step { name: Text, count: Int }

pub data RepeatedName { name: Text }
pub data UnknownName { name: Text }

pub RepeatedName is Shown {
  fn text(self) -> Text { "two moves are named {@name}" }
}

pub UnknownName is Shown {
  fn text(self) -> Text { "no move is named {@name}" }
}

pub type Puzzle<T: Ordered + Key + Copy + Owned> {
  moves: Map<Text, Permutation<T>>,
  group: Group<T>,
}

// This does the slow work, so keep the puzzle.
pub fn Puzzle.new(moves: [Move<T>]) -> Puzzle<T> fails RepeatedName uses nothing {
  var by_name = Map<Text, Permutation<T>>()
  for move in moves {
    if by_name.has(move.name) { fail RepeatedName { name: move.name } }
    by_name[move.name] = move.permutation
  }

  Puzzle { moves: by_name, group: Group<T>.new(moves.map(move => move.permutation)) }
}

// Returns the group that the moves generate. Its elements are the positions that can be solved.
pub fn Puzzle.group(self) -> read Group<T> { @group }

// Returns the permutation that the steps make, first to last.
pub fn Puzzle.play(self, steps: [Step]) -> Permutation<T> fails UnknownName {
  // Playing by halves keeps most of the products small, if the moves are.
  if steps.size > 1 {
    half = steps.size / 2
    return @play(steps[..half]).then(@play(steps[half..]))
  }

  step = steps.first() else return Permutation<T>.identity()
  move = @moves.get(step.name) else fail UnknownName { name: step.name }
  repeated(move, step.count)
}
