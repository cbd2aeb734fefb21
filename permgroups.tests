// No answer depends on how a group is split, but the cost does.

test "a narrowed group has no factors for the blocks that were left out" {
  group = Group<Int>.new(List.filled_by(10, pair => {
    Permutation<Int>.from_cycles([[2 * pair, 2 * pair + 1]])
  }))

  expect group.narrowed_to([7, 6, 1, 0]).factors.map(factor => factor.items) == [[0, 1], [6, 7]]
}
