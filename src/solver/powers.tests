import ./helpers { move_set }

test isolating_power {
  [7, 3, 1]    => 7
  [2, 9, 3]    => 9
  [6, 3, 2, 1] => none
  [7, 4]       => none
  [7, 2, 2]    => none
}

test "a move with a long cycle and a swap gives the swap alone" {
  powers = small_powers(move_set([[1, 2, 3, 4, 0, 6, 5]], 7))
  expect powers.all(power => power.images == [0, 1, 2, 3, 4, 6, 5])
  expect powers.first()?.word.turns == 5
}
