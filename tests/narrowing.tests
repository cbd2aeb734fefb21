// Narrows groups whose answers are known.
import permgroups { Group, Natural, NotClosed }
import ../fixtures/permutations { cut_and_swap, from_cycles, numbers }
import ./compare { all_samples }
import ./puzzles { cube_turns, letters }

fn trial() -> Group<Int> {
  Group<Int>.new([numbers(1, 4), numbers(5, 7), numbers(8, 9)].flat_map(cut_and_swap))
}

test "a narrowed group has parts of elements, and the original is unchanged" {
  group = Group<Int>.new([from_cycles([[1, 2], [3, 4]]), from_cycles([[3, 4, 5]])])
  expect group.size() == Natural.of(6)

  pair = group.narrowed_to([1, 2])
  expect pair.size() == Natural.of(2) and pair.has(from_cycles([[1, 2]]))

  triple = group.narrowed_to([3, 4, 5])
  expect triple.size() == Natural.of(6) and triple.has(from_cycles([[3, 4]]))
  expect not triple.has(from_cycles([[1, 2], [3, 4]]))

  expect group.narrowed_to([]).size() == Natural.of(1)
  expect group.size() == Natural.of(6) and not group.has(from_cycles([[3, 4]]))
}

test "elements that differ only outside the chosen items become one" {
  group = Group<Text>.new([letters("abcd xy"), letters("bd")])
  expect group.size() == Natural.of(8)
  expect group.narrowed_to(["a", "b", "c", "d"]).size() == Natural.of(8)

  pair = group.narrowed_to(["x", "y", "z"])
  expect pair.size() == Natural.of(2) and pair.orbits() == [["x", "y"]]
}

test "a trial can be narrowed to two clinics, sampled, and narrowed again" {
  expect trial().size() == Natural.of(288)

  clinics = trial().narrowed_to([1, 2, 3, 4, 8, 9])
  expect clinics.size() == Natural.of(48) and clinics.orbit(5) == [5]

  samples = all_samples(clinics)
  expect samples.size == 48 and Set.of(samples).size == 48
  expect samples.all(sample => trial().has(sample) and [5, 6, 7].all(at => sample.apply(at) == at))
  expect clinics.narrowed_to([5, 6, 7, 8, 9]).size() == Natural.of(2)
}

test "a stabiliser can be narrowed, with or without the item that it fixes" {
  stabiliser = trial().stabiliser([1])
  expect stabiliser.size() == Natural.of(72)
  expect stabiliser.narrowed_to([2, 3, 4]).size() == Natural.of(6)
  expect stabiliser.narrowed_to([1, 2, 3, 4]).size() == Natural.of(6)
}

test "a cube's corners have twice the arrangements that fixing its edges leaves" {
  // Each face has eight stickers, numbered in rows around its centre.
  corners = numbers(1, 48).filter(sticker => [1, 3, 6, 0].has(sticker % 8))
  edges = numbers(1, 48).filter(sticker => not corners.has(sticker))
  cube = Group<Int>.new(cube_turns())
  beginner = cube.narrowed_to(corners)
  expect beginner.size() == Natural.of(88_179_840)
  expect cube.stabiliser(edges).size() == Natural.of(44_089_920)
  expect cube.narrowed_to(edges).size() == Natural.of(980_995_276_800)

  for turn in cube_turns() {
    expect beginner.has(turn.narrowed_to(corners)) and not cube.has(turn.narrowed_to(corners))
  }

  twist = from_cycles([[1, 9, 35]])
  expect not beginner.has(twist) and not cube.has(twist)
}

test "narrowing to part of an orbit is refused, at the first item that can leave" {
  expect trial().narrowed_to([2, 3, 4]) fails NotClosed { position: 0 }
  expect trial().narrowed_to([9, 8, 8, 20, 6, 5]) fails NotClosed { position: 4 }

  // No generator sends 1 to 3, but their product does.
  chain = Group<Int>.new([from_cycles([[1, 2]]), from_cycles([[2, 3]])])
  expect chain.narrowed_to([1, 2]) fails NotClosed { position: 0 }
}

test "blocks that trade places can be fixed, narrowed and fixed again" {
  blocks = Group<Int>.new([
    from_cycles([[1, 2, 3]]),
    from_cycles([[1, 2]]),
    from_cycles([[1, 4, 7], [2, 5, 8], [3, 6, 9]]),
    from_cycles([[1, 4], [2, 5], [3, 6]]),
  ])

  expect blocks.size() == Natural.of(1296)

  fixed = blocks.stabiliser([1])
  expect fixed.size() == Natural.of(144) and fixed.orbits() == [numbers(2, 3), numbers(4, 9)]
  expect fixed.narrowed_to([2, 3, 4, 5, 6]) fails NotClosed { position: 2 }

  pair = fixed.narrowed_to(numbers(4, 9))
  expect pair.size() == Natural.of(72)
  expect pair.has(from_cycles([[4, 7], [5, 8], [6, 9]])) and not pair.has(from_cycles([[2, 3]]))

  rest = pair.stabiliser([4])
  expect rest.size() == Natural.of(12) and rest.orbits() == [numbers(5, 6), numbers(7, 9)]
}
