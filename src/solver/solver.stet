// Finds words for the positions of one factor of a puzzle's group. Nothing in this folder decides
// whether a goal can be reached, and the puzzle checks each answer by playing it.

import ../images { Point }
import ../natural { Natural }
import ./macro { Macro }
import ./nearby { shortest_word }
import ./plan { Plan }
import ./word { Word }

pub type Solver { moves: List<Macro>, plan: Plan }

// `size` is the number of positions that the moves can make.
pub fn Solver.new(degree: Size, moves: [Macro], size: Natural) -> Solver {
  Solver { moves, plan: Plan.new(degree, moves, size) }
}

// Returns a word that brings these points home from the position, which the moves have to be able
// to make.
pub fn Solver.solve(self, position: [Point], homes: [Point]) -> Word {
  if shortest_word(@moves, position, homes) is some(word) { return word }

  for_all = word_by(@plan, position, homes) else panic("a plan solves the whole group")
  if homes.size == position.size { return for_all }

  draft = @plan.draft_for(position.size, @moves, homes)
  if word_by(draft, position, homes) is some(word) and word.turns < for_all.turns {
    word
  } else {
    for_all
  }
}

// Returns none if the plan leaves one of these points away from home.
fn word_by(plan: Plan, position: [Point], homes: [Point]) -> Word? {
  var macro = Macro.starting_at(position)
  _ = plan.follow(edit macro)
  if homes.all(home => macro.images[home] == home) { macro.word } else { none }
}
