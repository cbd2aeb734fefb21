// What the solver's tests share.
import ../listing { Listed, small_degree }
import ./macro { Macro }
import ./moves { MoveSet }
import ./word { Word }

pub fn move_set(
  moves: [Listed],
  degree: Size = small_degree,
  all_commute: Bool = false,
) -> MoveSet {
  macros = List.filled_by(moves.size, move => Macro.of_move(move, moves[move]))
  MoveSet.new(degree, macros, all_commute)
}

// Makes one turn at a time, and only forward.
pub fn played(start: Listed, moves: [Listed], word: Word) -> Listed {
  var images = start
  for run in word.runs {
    for _ in 0..run.count.floor_mod(run.order) {
      images = images.map(image => moves[run.move][image])
    }
  }

  images
}
