// A macro is a permutation of a puzzle's points, together with a word that makes it.

import ../images { Images, Point, follow_with, inverse }
import ./word { Word }

// `commutes` says that it's made from moves that all commute, so their order doesn't matter.
pub data Macro { images: Images, word: Word, commutes: Bool = false }

pub fn Macro.of_move(move: Size, images: [Point], commutes: Bool = false) -> Macro {
  Macro { images, word: Word.of_move(move, images), commutes }
}

// Returns one that starts from these images, so its word will have just what it's followed with.
pub fn Macro.starting_at(take images: Images) -> Macro { Macro { images, word: Word.empty() } }

pub fn Macro.inverse(self) -> Macro {
  Macro { images: inverse(@images), word: @word.inverse(), commutes: @commutes }
}

pub fn Macro.moved_points(self) -> List<Point> {
  var moved = List<Point>()
  for point, image in @images {
    if image != point { moved.push(Point(point)) }
  }

  moved
}

// Goes on to apply `next` a number of times. The images are squared, so a long cycle is cheap.
pub fn Macro.follow_with(edit self, next: Macro, times: Size = 1) {
  @commutes = @commutes or next.commutes
  for _ in 0..times {
    @word.append(next.word)

    // Waiting for the end of a plan won't do, since by then the word can be too long to keep.
    if @commutes { @word = @word.gathered() }
  }

  follow_with_power(edit @images, next.images, times)
}

fn follow_with_power(edit images: [Point], next: [Point], times: Size) {
  if times % 2 == 1 { follow_with(edit images, next) }

  // allow(may-not-terminate): each call halves `times`.
  if times > 1 {
    follow_with_power(edit images, next.map(image => next[image]), times / 2)
  }
}
