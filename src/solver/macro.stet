// A macro is a permutation of a puzzle's points, together with a word that makes it.

import ../images { Images, Point, inverse }
import ./word { Word }

pub data Macro { images: Images, word: Word }

pub fn Macro.of_move(move: Size, images: [Point]) -> Macro {
  Macro { images, word: Word.of_move(move, images) }
}

// Returns one that starts from these images, so its word will have just what it's followed with.
pub fn Macro.starting_at(take images: Images) -> Macro { Macro { images, word: Word.empty() } }

pub fn Macro.inverse(self) -> Macro { Macro { images: inverse(@images), word: @word.inverse() } }

pub fn Macro.moved_points(self) -> List<Point> {
  var moved = List<Point>()
  for point, image in @images {
    if image != point { moved.push(Point(point)) }
  }

  moved
}
