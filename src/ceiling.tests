import ./images { Images }

fn ceiling_of(generators: [Images], commute: Bool) -> Ceiling {
  var ceiling = Ceiling.new(5)
  for generator in generators { ceiling.raise(generator, commute) }
  ceiling
}

test "with an odd generator, only every order of the moved points reaches the ceiling" {
  ceiling = ceiling_of([[1, 2, 3, 0, 4], [1, 0, 2, 3, 4]], false)
  expect ceiling.is_reached_by([4, 3, 2]) and ceiling.is_reached_by([1, 4, 1, 3, 2])
  expect not ceiling.is_reached_by([4, 3]) and not ceiling.is_reached_by([4, 2])
  expect not ceiling.is_reached_by([4]) and not ceiling.is_reached_by([3, 2])
}

test "with even generators, half as many reach it" {
  ceiling = ceiling_of([[1, 2, 0, 3, 4], [0, 2, 3, 1, 4]], false)
  expect ceiling.is_reached_by([4, 3]) and not ceiling.is_reached_by([4])
}

test "an abelian group reaches it with one orbit, if that has every point that moves" {
  expect ceiling_of([[1, 2, 3, 4, 0]], true).is_reached_by([5])
  expect not ceiling_of([[1, 2, 0, 4, 3]], true).is_reached_by([3])
}

test "a ceiling covers what moves only its points, and what's odd only if a generator is" {
  even = ceiling_of([[1, 2, 0, 3, 4], [0, 2, 3, 1, 4]], false)
  expect even.covers([1, 0, 3, 2, 4])
  expect not even.covers([1, 0, 2, 3, 4]) and not even.covers([0, 1, 3, 4, 2])
  expect ceiling_of([[1, 2, 3, 0, 4]], true).covers([1, 0, 2, 3, 4])
}
