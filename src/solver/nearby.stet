// Finds a shortest answer for a position that's only a few turns from its goal. It searches from
// both ends and meets in the middle, so four turns cost about as much as two.

import ../images { Point }
import ./macro { Macro }
import ./moves { MoveSet }
import ./word { Word }

// The work grows with the square of the moves. With more than this, each end only looks one turn.
const most_moves_for_four_turns = 20

// Positions in a list of turns.
type Path = List<Size>

// Returns a word with the fewest turns that brings these points home, if it's within reach.
pub fn shortest_word(moves: MoveSet, position: [Point], homes: [Point]) -> Word? {
  starts = homes.map(home => position[home])
  if starts == homes { return Word.empty() }

  turns = moves.turns()
  reach = if moves.macros.size <= most_moves_for_four_turns { 2 } else { 1 }
  paths = paths_up_to(reach, turns.size)

  // Keeping the places themselves would take over a thousand copies of the points.
  from_home = paths.group_by(path => fingerprint(places_after(path, turns, homes)))
  meetings = paths.filter_map(path => {
    places = places_after(path, turns, starts)
    alike = try from_home.get(fingerprint(places))
    (path, copy try alike.first_where(other => places_after(other, turns, homes) == places))
  })

  (first_half, second_half) = try meetings.min_by(((first, second)) => first.size + second.size)
  var word = Word.empty()
  for turn in first_half { word.append(turns[turn].word) }
  for turn in reverse second_half { word.append(turns[turn].word.inverse()) }
  word
}

// The shorter ones come first.
fn paths_up_to(length: Size, turn_count: Size) -> List<Path> {
  if length == 0 { return [[]] }

  // allow(may-not-terminate): each call is for a shorter length, from at most 2.
  longer = paths_up_to(length - 1, turn_count)
    .flat_map(path => { List.filled_by(turn_count, turn => path + [turn]) })

  [Path()] + longer
}

fn places_after(path: [Size], turns: [Macro], starts: [Point]) -> List<Point> {
  var places = copy starts
  for turn in path {
    for edit place in places { place = turns[turn].images[place] }
  }

  places
}

// This is FNV-1a, a point at a time.
fn fingerprint(places: [Point]) -> u64 {
  var hash: u64 = 0xcbf2_9ce4_8422_2325
  for place in places { hash = (hash ^ u64(place)) *% 0x100_0000_01b3 }
  hash
}
