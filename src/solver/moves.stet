// The moves of one factor of a puzzle. Every macro of that factor's plan is made from them, by
// `follow_with`, which is the only part of the solver that cares whether they commute.

import ../images { Point, follow_with }
import ./macro { Macro }

pub type MoveSet { pub readonly degree: Size, pub readonly macros: List<Macro>, all_commute: Bool }

pub fn MoveSet.new(degree: Size, take macros: List<Macro>, all_commute: Bool) -> MoveSet {
  MoveSet { degree, macros, all_commute }
}

// Returns one turn of each move, and then one backward turn of each.
pub fn MoveSet.turns(self) -> List<Macro> { @macros + @macros.map(move => move.inverse()) }

// Has a macro go on to apply `next` a number of times. The images are squared, so a long cycle is
// cheap.
pub fn MoveSet.follow_with(self, edit macro: Macro, next: Macro, times: Size = 1) {
  for _ in 0..times {
    macro.word.append(next.word)

    // Waiting for the end of a plan won't do, since by then the word can be too long to keep.
    if @all_commute { macro.word = macro.word.gathered() }
  }

  follow_with_power(edit macro.images, next.images, times)
}

fn follow_with_power(edit images: [Point], next: [Point], times: Size) {
  if times % 2 == 1 { follow_with(edit images, next) }

  // allow(may-not-terminate): each call halves `times`.
  if times > 1 {
    follow_with_power(edit images, next.map(image => next[image]), times / 2)
  }
}
