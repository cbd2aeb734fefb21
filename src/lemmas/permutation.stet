// The lemmas that the proofs about permutations use.

part of permutation

proof fn every_item_is_an_image<T: Ordered + Key + Copy + Owned>(moves: [Move<T>]) {
  require is_bijection(moves)
  claim every move in moves {
    any other in moves { other.image == move.item }
  }

  pigeonhole(moves, move => move.image, moves.map(move => move.item))
}

pub proof fn joined_without_repeats<T: Exact + Equal>(a: [T], b: [T]) {
  require has_no_repeats(a), has_no_repeats(b), every item in b { not a.has(item) }
  claim has_no_repeats(a + b)
}

// No item leaves a cycle, and none enters it.
proof fn cycle_is_closed<T: Ordered + Key + Copy + Owned>(permutation: Permutation<T>, cycle: [T]) {
  require permutation.has_cycle(cycle)
  claim every item: T { cycle.has(item) == cycle.has(permutation.apply(item)) }
}

// If no item leaves or enters a set, the set has all of a cycle or none of it.
proof fn cycle_is_all_or_nothing<T: Ordered + Key + Copy + Owned>(
  permutation: Permutation<T>,
  cycle: [T],
  set: Set<T>,
) {
  require permutation.has_cycle(cycle)
  require every item: T { set.has(item) == set.has(permutation.apply(item)) }
  claim every at in 0..cycle.size { set.has(cycle[at]) == set.has(cycle[0]) }
}
