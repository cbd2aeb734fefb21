// Finds words for the positions of one factor of a puzzle's group. Nothing in this folder decides
// whether a goal can be reached, and the puzzle checks each answer by playing it.

import ../images { Point }
import ../natural { Natural }
import ./macro { Macro }
import ./moves { MoveSet }
import ./nearby { shortest_word }
import ./plan { Plan }
import ./word { Word }

pub type Solver { moves: MoveSet, plan: Plan }

// `size` is the number of positions that the moves can make.
pub fn Solver.new(take moves: MoveSet, size: Natural) -> Solver {
  plan = Plan.new(moves, size)
  Solver { moves, plan }
}

// Returns a word that brings these points home from the position, which the moves have to be able
// to make.
pub fn Solver.solve(self, position: [Point], homes: [Point]) -> Word {
  if shortest_word(@moves, position, homes) is some(word) { return word }

  for_all = @word_by(@plan, position, homes) else panic("a plan solves the whole group")
  if homes.size == position.size { return for_all }

  draft = @plan.draft_for(@moves, homes)
  if @word_by(draft, position, homes) is some(word) and word.turns < for_all.turns {
    word
  } else {
    for_all
  }
}

// Returns none if the plan leaves one of these points away from home.
fn Solver.word_by(self, plan: Plan, position: [Point], homes: [Point]) -> Word? {
  var macro = Macro.starting_at(position)
  _ = plan.follow(@moves, edit macro)
  if homes.all(home => macro.images[home] == home) { macro.word } else { none }
}
