// When every move disturbs most of the items, so does every short word, and a kit's words would
// double in length at each stage. But a word with one short cycle often has a power that moves only
// that cycle's points, and a macro like that lasts to the end of a plan.

import ../images { identity }
import ./macro { Macro }
import ./moves { MoveSet }
import ./word { cycle_lengths }

// These only affect how short the words are, and how long they take to find.
const words_per_point = 20
const points_to_visit = 4_000_000
const most_points_moved = 3

// Returns powers of short words that move only a few points.
pub fn small_powers(moves: MoveSet) -> List<Macro> {
  degree = moves.degree
  count = min(words_per_point * degree, points_to_visit / max(degree, 1))
  short_words(moves, count).filter_map(word => {
    var power = Macro.starting_at(identity(degree))
    moves.follow_with(edit power, word, try isolating_power(cycle_lengths(word.images)))
    power
  })
}

fn short_words(moves: MoveSet, count: Size) -> List<Macro> {
  turns = moves.turns()
  var words: List<Macro> = [Macro.starting_at(identity(moves.degree))]
  var seen = Set.of([identity(moves.degree)]), at = 0
  while at < words.size and words.size < count {
    for turn in turns {
      var longer = words[at]
      moves.follow_with(edit longer, turn)
      if seen.has(longer.images) { continue }
      seen.add(longer.images)
      words.push(longer)
    }

    at += 1
  }

  words
}

// Returns a cycle's length that the others divide, apart from a few points' worth.
fn isolating_power(lengths: [Size]) -> Size? {
  longest = try lengths.max()
  moved = lengths.filter(length => longest % length != 0).sum()
  if 0 < moved <= most_points_moved { longest } else { none }
}
