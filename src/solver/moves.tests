import ../listing { Swaps, from_swaps, small_degree, unmoved }
import ./helpers { move_set }

test "following a macro many times at once is the same as one at a time" (
  start: Swaps,
  swaps: Swaps,
  times: u8,
) {
  moves = move_set([from_swaps(swaps)])
  move = moves.macros[0]
  var at_once = Macro.starting_at(from_swaps(start)), one_by_one = copy at_once
  moves.follow_with(edit at_once, move, times)
  for _ in 0..times { moves.follow_with(edit one_by_one, move) }
  expect at_once == one_by_one
}

test "a macro's inverse undoes its images and its word" (first: Swaps, second: Swaps) {
  moves = move_set([from_swaps(first), from_swaps(second)])
  var macro = copy moves.macros[0]
  moves.follow_with(edit macro, moves.macros[1])
  moves.follow_with(edit macro, macro.inverse())
  expect macro == Macro.starting_at(unmoved(small_degree))
}

test "a macro's word is gathered just when its moves are said to commute" {
  all_commute = each(false, true)
  moves = move_set([from_swaps([(0, 1)]), from_swaps([(2, 3)])], all_commute: all_commute)
  var macro = Macro.starting_at(unmoved(small_degree))
  for move in [0, 1, 0] { moves.follow_with(edit macro, moves.macros[move]) }
  expected: List<Size> = if all_commute { [1] } else { [0, 1, 0] }
  expect macro.word.runs.map(run => run.move) == expected
}
