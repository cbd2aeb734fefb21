// Fixes beads of large necklaces and narrows them, and fails if an answer is wrong or slow.
import permgroups { Group, Natural, NotClosed, Permutation }
import random
import ../fixtures/permutations { cycle, mapping, span }
import ./checks { Failure, in_time }

// Sends each of the beads, which are numbered from 1, to `sum` less its number, around the ring.
fn mirror(beads: Size, sum: Int) -> Permutation<Int> {
  mapping(span(1, beads), bead => (sum - bead - 1).floor_mod(beads) + 1)
}

fn checked(
  name: Str,
  limit: Duration,
  size: Int,
  make: fn() -> Group<Int> fails NotClosed,
) -> Group<Int> {
  group = in_time(name, limit, make)
  if group.size() != Natural.of(size) { fail Failure { name, problem: "wrong size" } }
  group
}

// Its faces, -2 and -1, swap when it's turned over.
fn check_necklace(count: Size, limit: Duration) {
  faces = cycle([-2, -1])
  beads = span(1, count)
  flips = [mirror(count, count + 1), mirror(count, 2)]
  necklace = Group<Int>.new(flips.map(flip => faces.then(flip)) + [cycle(beads)])

  name = "{count} beads"
  fixed = checked("{name}, with one fixed", limit, 2, () => necklace.stabiliser([1]))
  part = checked("{name}, narrowed to them", limit, 2 * count, () => necklace.narrowed_to(beads))
  whole = checked(
    "{name}, narrowed to all",
    limit,
    2 * count,
    () => necklace.narrowed_to([-2, -1] + beads),
  )
  if not fixed.has(faces.then(flips[1])) or not part.has(flips[0]) or whole.has(flips[0]) {
    fail Failure { name, problem: "wrong members" }
  }
}

// This one has a clasp of six items too, which narrowing may leave out. Each call is made on what
// the last returned, whose generators are no longer the ones that were quick to build from.
fn check_drawn_necklace(edit rng: random.Rng) {
  // Building a necklace is only quick by luck, which a prime number of beads and this order of
  // generators make sure of. src/chain.tests has the other numbers.
  var count = rng.between(15_000, 25_000)
  while span(2, count.isqrt()).any(divisor => count % divisor == 0) { count += 1 }

  beads = span(1, count)
  faces: List<Int> = [-2, -1]
  clasp = span(-8, 6)
  flip = cycle(faces).then(mirror(count, rng.below(count)))
  var group = Group<Int>.new([flip.then(cycle(clasp)), cycle(beads)])

  one_part = if rng.chance(0.5) { clasp } else { faces }
  for kept in [clasp + faces, one_part, []] {
    size = if kept.has(-5) { 6 * count } else { 2 * count }
    name = "{count} beads and {kept}"
    group = checked("{name}, narrowed to", 2s, size, () => group.narrowed_to(kept + beads))
    bead = rng.between(1, count)
    _ = checked("{name}, with {bead} fixed", 2s, size / count, () => group.stabiliser([bead]))
  }
}

fn main() {
  var rng = random.new(1)
  for _ in 0..20 { check_drawn_necklace(edit rng) }
  check_necklace(20_000, 2s)
  check_necklace(100_000, 10s)
}
