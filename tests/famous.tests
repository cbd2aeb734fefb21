// Groups that are too large to list, and whose sizes are known from the literature.
import permgroups { Group, Natural, Permutation }
import ../fixtures/permutations { from_cycles, numbers }
import ./puzzles { cube_turns }

fn mathieu_24() -> Group<Int> {
  Group<Int>.new([
    from_cycles([numbers(1, 23)]),
    from_cycles([[3, 17, 10, 7, 9], [4, 13, 14, 19, 5], [8, 18, 11, 12, 23], [15, 20, 22, 21, 16]]),
    from_cycles([
      [1, 24],
      [2, 23],
      [3, 12],
      [4, 16],
      [5, 18],
      [6, 10],
      [7, 20],
      [8, 14],
      [9, 21],
      [11, 17],
      [13, 22],
      [15, 19],
    ]),
  ])
}

test "Rubik's cube has 43 quintillion positions" {
  expect "{Group<Int>.new(cube_turns()).size()}" == "43252003274489856000"
}

test "a cube can't be solved with one edge flipped, one corner twisted or two edges swapped" {
  cube = Group<Int>.new(cube_turns())
  expect not cube.has(from_cycles([[2, 34]]))
  expect not cube.has(from_cycles([[1, 9, 35]]))
  expect not cube.has(from_cycles([[2, 7], [34, 18]]))
  expect cube.has(from_cycles([[2, 34], [7, 18]]))
}

type Face = Int where 0 <= it < 6

test "a cube can be solved after any turns, but not if an edge is then flipped" (
  faces: List<Face>,
) {
  turns = cube_turns()
  cube = Group<Int>.new(turns)
  var position = Permutation<Int>.identity()
  for face in faces { position = position.then(turns[face]) }
  expect cube.has(position) and not cube.has(position.then(from_cycles([[2, 34]])))
}

test "scrambles of a cube are all solvable, and all different" {
  cube = Group<Int>.new(cube_turns())
  scrambles = List.filled_by(50, _ => cube.sample(Random.below))
  expect scrambles.all(scramble => cube.has(scramble)) and Set.of(scrambles).size == 50
}

test "the Mathieu group on 24 points has its known size" {
  expect mathieu_24().size() == Natural.of(244_823_040)
}

test "fixing its points one by one gives the smaller Mathieu groups, and at last the identity" {
  group = mathieu_24()
  sizes = numbers(1, 5).map(last => group.stabiliser(numbers(1, last)).size())
  expect sizes == [10_200_960, 443_520, 20_160, 960, 48].map(Natural.of)
  expect group.stabiliser(numbers(1, 5)).orbits().map(orbit => orbit.size).sorted() == [3, 16]
  expect group.stabiliser(numbers(1, 24)).generators() == []
}

test "each of a cube's stickers has 24 places, and its stabiliser has a 24th of the positions" {
  cube = Group<Int>.new(cube_turns())
  expect cube.orbits().size == 2
  for sticker in 1..=48 {
    expect cube.orbit(sticker).size == 24
    expect cube.stabiliser([sticker]).size().times(Natural.of(24)) == cube.size()
  }
}

test "a cut and one swap give every order of a deck of cards" {
  deck = Group<Int>.new([from_cycles([numbers(1, 52)]), from_cycles([[1, 2]])])
  expect "{deck.size()}" == "80658175170943878571660636856403766975289505440883277824000000000000"
}

test "cycles of three give just the even permutations" {
  even = Group<Int>.new(numbers(1, 13).map(first => from_cycles([numbers(first, first + 2)])))
  expect even.size() == Natural.of(653_837_184_000)
  expect even.has(from_cycles([[1, 2], [14, 15]])) and not even.has(from_cycles([[14, 15]]))
}

test "every item of a long cycle can be fixed at once" {
  items = numbers(1, 50_000)
  rotations = Group<Int>.new([from_cycles([items])])
  expect rotations.size() == Natural.of(50_000)
  expect rotations.stabiliser(items).size() == Natural.of(1)
}

// There are more of these items than the chain has levels, and the first few fix only one cycle.
test "fixing many items goes on until none of them moves" {
  powers = Group<Int>.new([from_cycles([[1, 2], [3, 4, 5, 6], numbers(7, 14), numbers(15, 30)])])
  expect powers.stabiliser(numbers(1, 7)).size() == Natural.of(2)
}

// Neither group is as large as its generators' ceiling, and both have routes of several steps.
test "groups on over 500 items have their known sizes" {
  prime = 503
  residues = numbers(0, prime - 1)
  shift = from_cycles([residues])
  scale = Permutation<Int>.from_images(residues, residues.map(residue => residue * 5 % prime))
  affine = Group<Int>.new([shift, scale])
  expect affine.size() == Natural.of(prime * (prime - 1))
  expect affine.has(affine.sample(Random.below)) and not affine.has(from_cycles([[1, 2, 3]]))

  reflect = Permutation<Int>.from_images(residues, residues.reversed())
  expect Group<Int>.new([shift, reflect]).size() == Natural.of(2 * prime)
}
