// People finish a puzzle with one macro that cycles three items. They set up any three in its
// places, play it, and undo the setup. That disturbs no other item, so it's as short at a plan's
// last stage as at its first.

import ../images { Point, identity }
import ./kit { best_of }
import ./macro { Macro }
import ./moves { MoveSet }

// These only affect how short the words are, and how long they take to find. The tries are enough
// for every three of 300 items, with two moves.
const macros_per_point = 5
const most_tries = 20_000_000

// Three points, in order, and their setup. That undoes a turn, and goes on as an earlier one does.
pub type Triple { pub readonly points: [Point; 3], setup_size: u32, turn: u32, earlier: u32 }

// The triples have the shortest setups first, so the first is the cycle's own.
pub type Triples { pub readonly all: List<Triple>, cycle: Macro, turns: List<Macro> }

// Returns none if these macros don't lead to a cycle of three.
pub fn Triples.new(moves: MoveSet, macros: [Frozen<Macro>]) -> Triples? {
  cycle = try cycle_of_three(moves, best_of(moves.degree, macros, macros_per_point))
  turns = moves.turns()
  [a, b, c] = cycle.moved_points() else panic("a cycle of three moves three points")
  var all: List<Triple> = [Triple { points: [a, b, c], setup_size: 0, turn: 0, earlier: 0 }]
  var seen = Set.of([all[0].points]), at = 0
  while at < all.size and all.size * turns.size < most_tries {
    for number, turn in turns {
      var points = all[at].points
      for edit point in points { point = turn.images[point] }
      points.sort()
      if seen.has(points) { continue }
      seen.add(points)
      setup_size = all[at].setup_size + 1
      all.push(Triple { points, setup_size, turn: u32(number), earlier: u32(at) })
    }

    at += 1
  }

  Triples { all, cycle, turns }
}

// Its macro has at most this many turns.
pub fn Triples.turns_for(self, triple: Triple) -> F64 {
  F64(@cycle.word.turns) + 2.0 * F64(triple.setup_size)
}

// Returns a macro that cycles the triple, one way or the other.
pub fn Triples.macro_for(self, moves: MoveSet, triple: Triple) -> Macro {
  var setup = Macro.starting_at(identity(moves.degree)), rest = triple
  while rest.setup_size > 0 {
    moves.follow_with(edit setup, @turns[rest.turn].inverse())
    rest = @all[rest.earlier]
  }

  var macro = copy setup
  moves.follow_with(edit macro, @cycle)
  moves.follow_with(edit macro, setup.inverse())
  macro
}

// If none of them is one already, two that share just one point make one.
fn cycle_of_three(moves: MoveSet, macros: [Frozen<Macro>]) -> Macro? {
  moved = macros.map(macro => macro.moved_points())
  var best: Macro? = none
  for at, first in macros {
    if moved[at].size == 3 and is_shorter(first.word.turns, best) { best = Macro { ..first } }
    for second in macros[..at] {
      if is_shorter(2 * (first.word.turns + second.word.turns), best)
          and moved[at].count(point => second.images[point] != point) == 1 {
        best = commutator(moves, first, second)
      }
    }
  }

  best
}

fn is_shorter(turns: Int, best: Macro?) -> Bool {
  if best is some(macro) { turns < macro.word.turns } else { true }
}

// Does both, and then undoes both.
fn commutator(moves: MoveSet, first: Macro, second: Macro) -> Macro {
  var macro = copy first
  moves.follow_with(edit macro, second)
  moves.follow_with(edit macro, first.inverse())
  moves.follow_with(edit macro, second.inverse())
  macro
}
