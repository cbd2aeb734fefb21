// A word is a list of steps, with the moves known by number. It's always in the form that an answer
// needs: no two neighbouring runs have the same move, and each count is as near to zero as can be.

import ../images { Point }

// The most that an answer may have.
pub const max_turns = 1_000_000

// Words can double in length at each stage of a plan. So to keep the work polynomial, one that has
// more runs than an answer has turns is only remembered as being too long. Turns cost no memory,
// and may still cancel, so they're counted for as long as sums of them fit in an Int.
const max_counted_turns = 1 << 56

// `order` is how many turns of the move change nothing.
pub data Run { move: Size, order: Int, count: Int }

pub type Word { pub readonly runs: List<Run> = [], pub readonly turns: Int = 0 }
  claim @turns == turns_of(@runs) or (@turns > max_counted_turns and @runs.is_empty())
  claim every run in @runs { run.count != 0 and -run.order < 2 * run.count <= run.order }
  claim every at in 1..@runs.size { @runs[at - 1].move != @runs[at].move }

pub fn Word.empty() -> Word { Word {} }

// Returns a word that has lost its runs, as does anything that's made from it.
pub fn Word.too_long() -> Word { Word { turns: max_counted_turns + 1 } }

// Returns one turn of the move that has this number and these images.
pub fn Word.of_move(move: Size, images: [Point]) -> Word {
  order = order_of(images)
  if order == 1 { Word {} } else { Word { runs: [Run { move, order, count: 1 }], turns: 1 } }
}

pub fn Word.inverse(self) -> Word {
  runs = @runs.reversed().map(run => Run { ..run, count: nearest_to_zero(-run.count, run.order) })
  Word { runs, turns: @turns }
}

pub fn Word.append(edit self, next: Word) {
  if max(@turns, next.turns) > max_counted_turns {
    self = Word.too_long()
    return
  }

  @turns += next.turns
  var merged = 0
  for run in next.runs {
    last = @runs.last() else break
    if last.move != run.move { break }
    count = nearest_to_zero(last.count + run.count, run.order)
    @turns += count.abs() - last.count.abs() - run.count.abs()
    merged += 1
    _ = @runs.pop()
    if count != 0 { @runs.push(Run { ..run, count }) }
  }

  @runs.extend(next.runs[merged..])
  if @runs.size > max_turns or @turns > max_counted_turns { self = Word.too_long() }
}

// Returns a word with one run for each move, which makes the same permutation if they all commute.
pub fn Word.gathered(self) -> Word {
  claim result.runs.all_distinct(run => run.move) and result.turns <= @turns

  if @turns > max_counted_turns { return Word.too_long() }
  var sorted = copy @runs, runs = List<Run>()
  sorted.sort_by_int(run => run.move)
  for at, run in sorted {
    invariant every kept in runs {
      kept.count != 0 and -kept.order < 2 * kept.count <= kept.order
    }

    invariant every later in 0..runs.size {
      every earlier in 0..later { runs[earlier].move < runs[later].move }
    }

    invariant every kept in runs {
      every left in sorted[at..] { kept.move <= left.move }
    }

    invariant turns_of(runs) <= turns_of(sorted[..at])

    var count = run.count
    if runs.last() is some(last) and last.move == run.move {
      count = nearest_to_zero(last.count + count, run.order)
      _ = runs.pop()
    }

    if count != 0 { runs.push(Run { ..run, count }) }
  }

  Word { runs, turns: runs.sum(run => run.count.abs()) }
}

// A tie goes to the positive count.
fn nearest_to_zero(count: Int, order: Int) -> Int {
  require order > 0
  claim -order < 2 * result <= order and (result - count) % order == 0

  forward = count.floor_mod(order)
  if forward <= order - forward { forward } else { forward - order }
}

// An order that doesn't fit in an Int is given as the largest that does. Neither of them would
// change a count that a word can have.
fn order_of(images: [Point]) -> Int {
  var order = 1
  for length in cycle_lengths(images) {
    order = order.checked_mul(length / length.gcd(order)) else return Int.max_value()
  }

  order
}

pub fn cycle_lengths(images: [Point]) -> List<Size> {
  var lengths = List<Size>(), is_seen = List.filled(images.size, false)
  for start in 0..images.size {
    var point = start, length = 0
    while not is_seen[point] {
      is_seen[point] = true
      point = images[point]
      length += 1
    }

    if length > 0 { lengths.push(length) }
  }

  lengths
}

pub spec fn turns_of(runs: [Run]) -> Int { runs.sum(run => max(run.count, -run.count)) }
