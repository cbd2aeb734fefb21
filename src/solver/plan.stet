// A plan solves a position a stage at a time, as people do. Each stage brings one more item home,
// with macros that leave the earlier stages' items where they are.
//
// It's a stabiliser chain, but not a Chain. A Chain is built from long products, which makes it
// quick to build, and would make answers astronomically long.

import ../images { Point, first_moved, identity, inverse }
import ../natural { Natural, product_of }
import ./kit { draft_stages }
import ./macro { Macro }
import ./moves { MoveSet }
import ./powers { small_powers }
import ./stage { Stage }
import ./triples { Triples }
import ./word { Word }

// A larger kit than this takes longer to prepare, and hardly shortens the answers.
const max_effort = 100
const max_effort_while_solving = 15

// A draft whose ways can't add up to this many turns is left as it is. Its ways often cancel each
// other, as those of a cut and a swap do, so shorter ones would make longer answers.
const long_answer = 200_000.0

pub type Plan { stages: List<Stage> = [] }

// Returns a plan for every position that the moves can make. `size` is how many there are.
pub fn Plan.new(moves: MoveSet, size: Natural) -> Plan {
  macros = (moves.macros + small_powers(moves)).map(macro => Frozen.of(macro))
  effort = min(moves.degree, max_effort)
  var plan = Plan { stages: draft_stages(moves, macros, identity(moves.degree), effort) }
  if plan.needs_mending(size) { plan.mend(moves) }
  plan.complete(moves, size)
  plan
}

// Returns a plan for just these points, which is usually much shorter but may get stuck. It's made
// while a player waits, so it has a small kit, and starts with what this plan has found.
pub fn Plan.draft_for(self, moves: MoveSet, points: [Point]) -> Plan {
  macros = moves.macros.map(move => Frozen.of(move)) + @stages.flat_map(stage => stage.macros())
  Plan { stages: draft_stages(moves, macros, points, min(moves.degree, max_effort_while_solving)) }
}

// Follows a macro with a way home from each stage. It stops at a stage that doesn't have one, and
// returns how many it got through.
pub fn Plan.follow(self, moves: MoveSet, edit macro: Macro) -> Size {
  for depth, stage in @stages {
    if not stage.has(macro.images[stage.base]) { return depth }
    stage.bring_home(moves, edit macro)
  }

  @stages.size
}

// A kit can lose hold of some points, so that a stage has a long way home from them, or none. A
// draft that has half of the positions lacks only one macro, which does no harm.
fn Plan.needs_mending(self, size: Natural) -> Bool {
  @size().times(Natural.of(2)).is_less_than(size)
    or @stages.sum(stage => stage.most_turns()) > long_answer
}

// Gives each stage a cycle of three for any point that has no way home as short. `complete` would
// fill the gaps too, but with words that are made from each other, and soon grow too long.
fn Plan.mend(edit self, moves: MoveSet) {
  degree = moves.degree
  triples = Triples.new(moves, @stages.flat_map(stage => stage.macros())) else return

  // The points that the draft never got to come last.
  drafted = Set.of(@stages.map(stage => stage.base))
  bases = drafted.keys() + identity(degree).filter(point => not drafted.has(point))

  // That has each point once, so it's a permutation that sends each depth to its base. Its inverse
  // gives each point's depth.
  depths = inverse(bases)

  var found = List.filled(degree, List<Frozen<Macro>>()), mended = Set<(Point, Point)>()
  for triple in triples.all {
    // A cycle has to leave the earlier bases alone, so it's for the first stage whose base it
    // moves.
    [a, b, c] = triple.points
    depth = min(depths[a], min(depths[b], depths[c]))
    turns = triples.turns_for(triple)
    is_needless = triple.points.all(point => {
      (@stages.get(depth) is some(stage) and stage.is_within(point, turns))
        or mended.has((depth, point))
    })

    if is_needless { continue }
    mended.extend([(depth, a), (depth, b), (depth, c)])
    found[depth].push(Frozen.of(triples.macro_for(moves, triple)))
  }

  for depth, macros in found {
    if macros.is_empty() { continue }
    if depth < drafted.size {
      @stages[depth].widen(macros)
    } else {
      @stages.push(Stage.new(degree, bases[depth], macros))
    }
  }
}

// A draft is often complete already, and seldom lacks more than a few macros.
//
// By Schreier's lemma, a plan solves everything once it solves the moves, and each stage's ways out
// followed by the macros from there on. So each pass adds a point to some stage, and there are
// fewer passes than the square of the degree.
fn Plan.complete(edit self, moves: MoveSet, size: Natural) {
  while @size() != size {
    // A stage that grows may drop a macro, so each pass has to try the moves again.
    var has_grown = false
    for move in moves.macros {
      if @learn(moves, move) { has_grown = true }
    }

    if @size() == size { return }
    for depth in 0..@stages.size {
      for macro in @stages[depth..].flat_map(stage => stage.macros()) {
        for point in copy @stages[depth].points {
          if not @learn(moves, @stages[depth].way_out(moves, point, macro)) { continue }
          if @size() == size { return }
          has_grown = true
        }
      }
    }

    if not has_grown { panic("a plan that can't grow solves the whole group") }
  }
}

// If the plan gets stuck on this macro's position, the stage where it does gains what's left of the
// macro. Returns whether it did.
fn Plan.learn(edit self, moves: MoveSet, take macro: Macro) -> Bool {
  // Most are solved already, and that's quicker to find out without writing a word.
  var trial = Macro { images: macro.images, word: Word.too_long() }
  _ = @follow(moves, edit trial)
  moved = first_moved(trial.images) else return false

  depth = @follow(moves, edit macro)
  if depth == @stages.size {
    @stages.push(Stage.new(moves.degree, moved, [Frozen.of(macro)]))
  } else {
    @stages[depth].widen([Frozen.of(macro)])
  }

  true
}

// The number of positions that it solves.
fn Plan.size(self) -> Natural { product_of(@stages.map(stage => stage.points.size)) }
