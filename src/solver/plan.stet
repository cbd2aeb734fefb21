// A plan solves a position a stage at a time, as people do. Each stage brings one more item home,
// with macros that leave the earlier stages' items where they are.
//
// It's a stabiliser chain, but not a Chain. A Chain is built from long products, which makes it
// quick to build, and would make answers astronomically long.

import ../images { Point, first_moved, identity }
import ../natural { Natural, product_of }
import ./kit { draft_stages }
import ./macro { Macro }
import ./powers { small_powers }
import ./stage { Stage }
import ./word { Word }

// A larger kit than this takes longer to prepare, and hardly shortens the answers.
const max_effort = 100
const max_effort_while_solving = 15

pub type Plan { stages: List<Stage> = [] }

// Returns a plan for every position that the moves can make. `size` is how many there are.
pub fn Plan.new(degree: Size, moves: [Macro], size: Natural) -> Plan {
  macros = (moves + small_powers(degree, moves)).map(macro => Frozen.of(macro))
  var plan = Plan {
    stages: draft_stages(degree, macros, identity(degree), min(degree, max_effort)),
  }

  plan.complete(moves, size)
  plan
}

// Returns a plan for just these points, which is usually much shorter but may get stuck. It's made
// while a player waits, so it has a small kit, and starts with what this plan has found.
pub fn Plan.draft_for(self, degree: Size, moves: [Macro], points: [Point]) -> Plan {
  macros = moves.map(move => Frozen.of(move)) + @stages.flat_map(stage => stage.macros())
  Plan { stages: draft_stages(degree, macros, points, min(degree, max_effort_while_solving)) }
}

// Follows a macro with a way home from each stage. It stops at a stage that doesn't have one, and
// returns how many it got through.
pub fn Plan.follow(self, edit macro: Macro) -> Size {
  for depth, stage in @stages {
    if not stage.has(macro.images[stage.base]) { return depth }
    stage.bring_home(edit macro)
  }

  @stages.size
}

// A draft is often complete already, and seldom lacks more than a few macros.
//
// By Schreier's lemma, a plan solves everything once it solves the moves, and each stage's ways out
// followed by the macros from there on. So each pass adds a point to some stage, and there are
// fewer passes than the square of the degree.
fn Plan.complete(edit self, moves: [Macro], size: Natural) {
  while @size() != size {
    // A stage that grows may drop a macro, so each pass has to try the moves again.
    var has_grown = false
    for move in moves {
      if @learn(move) { has_grown = true }
    }

    if @size() == size { return }
    for depth in 0..@stages.size {
      for macro in @stages[depth..].flat_map(stage => stage.macros()) {
        for point in copy @stages[depth].points {
          if not @learn(@stages[depth].way_out(point, macro)) { continue }
          if @size() == size { return }
          has_grown = true
        }
      }
    }

    if not has_grown { panic("a plan that can't grow solves the whole group") }
  }
}

// If the plan gets stuck on this macro's position, the stage where it does gains what's left of the
// macro. Returns whether it did.
fn Plan.learn(edit self, take macro: Macro) -> Bool {
  // Most are solved already, and that's quicker to find out without writing a word.
  var trial = Macro { images: macro.images, word: Word.too_long() }
  _ = @follow(edit trial)
  moved = first_moved(trial.images) else return false

  depth = @follow(edit macro)
  degree = macro.images.size
  if depth == @stages.size {
    @stages.push(Stage.new(degree, moved, [Frozen.of(macro)]))
  } else {
    @stages[depth] =
      Stage.new(degree, @stages[depth].base, @stages[depth].macros() + [Frozen.of(macro)])
  }

  true
}

// The number of positions that it solves.
fn Plan.size(self) -> Natural { product_of(@stages.map(stage => stage.points.size)) }
