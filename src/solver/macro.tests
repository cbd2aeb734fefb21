import ../listing { Swaps, from_swaps, small_degree, unmoved }

test "following a macro many times at once is the same as one at a time" (
  start: Swaps,
  swaps: Swaps,
  times: u8,
) {
  move = Macro.of_move(0, from_swaps(swaps))
  var at_once = Macro.starting_at(from_swaps(start)), one_by_one = copy at_once
  at_once.follow_with(move, times)
  for _ in 0..times { one_by_one.follow_with(move) }
  expect at_once == one_by_one
}

test "a macro's inverse undoes its images and its word" (first: Swaps, second: Swaps) {
  var macro = Macro.of_move(0, from_swaps(first))
  macro.follow_with(Macro.of_move(1, from_swaps(second)))
  macro.follow_with(macro.inverse())
  expect macro == Macro.starting_at(unmoved(small_degree))
}
