// This file is only here for its proofs, and the package's users can't import it.
import ./permgroups { Group, Puzzle, Step }
import ./src/permutation { Permutation }
import ./src/recipe { Recipe, can_make, can_make_product, image_after }

pub fn rebuilt_from_its_cycles(original: Permutation<Int>) -> Permutation<Int> {
  claim succeeds and result == original

  cycles = original.cycles()
  rebuilt = Permutation<Int>.from_cycles(cycles)
  prove every cycle in cycles {
    every at in 0..cycle.size {
      rebuilt.apply(cycle[at]) == cycle[if at + 1 == cycle.size { 0 } else { at + 1 }]
        and original.apply(cycle[at]) == rebuilt.apply(cycle[at])
    }
  }

  proof permutation.equality_compares_images(rebuilt, original)
  rebuilt
}

// Numbers that are in range are never refused, and are used as they're given. A claim can only
// speak of a source that has no state, so this one works each number out from its limit.
pub fn sampled_by_remainders(group: Group<Int>, seed: Size) -> Permutation<Int> {
  claim succeeds and group.has_element(result)
  claim if succeeds {
    every at, limits in group.limits() {
      every depth, limit in limits {
        limit > 0 and group.numbers_for(result)[at].get(depth) == seed % limit
      }
    }
  }

  group.sample(limit => seed % limit)
}

// The laws from here on use only what callers see, so they'd catch a slip in `can_make` too.
pub fn has_each_generator(generators: [Permutation<Int>], at: Size) -> Bool {
  require at < generators.size
  claim result

  spec once = Recipe<Int> { steps: [generators[at]] }
  prove once.makes(generators, generators[at])
  Group<Int>.new(generators).has(generators[at])
}

pub fn has_products(
  generators: [Permutation<Int>],
  first: Permutation<Int>,
  second: Permutation<Int>,
) -> Bool {
  claim result

  group = Group<Int>.new(generators)
  both = first.then(second)
  proof if can_make(generators, first) and can_make(generators, second) {
    can_make_product(generators, first, second, both)
  }

  not group.has(first) or not group.has(second) or group.has(both)
}

// No member takes an item out of its orbit, and none of its stabiliser's moves it at all.
pub fn keeps_item_in_place(group: Group<Int>, item: Int, member: Permutation<Int>) -> Bool {
  claim result

  image = member.apply(item)
  (not group.has(member) or group.orbit(item).has(image))
    and (not group.stabiliser([item]).has(member) or image == item)
}

pub fn is_rebuilt_from_its_generators(group: Group<Int>, candidate: Permutation<Int>) -> Bool {
  claim result

  Group<Int>.new(group.generators()).has(candidate) == group.has(candidate)
}

// Nothing that's narrowed moves an item that wasn't chosen.
pub fn member_leaves_the_unchosen_alone(
  group: Group<Int>,
  member: Permutation<Int>,
  items: [Int],
  other: Int,
) -> Bool {
  require not items.has(other)
  claim if succeeds { result }

  not group.narrowed_to(items).has(member) or member.apply(other) == other
}

pub fn part_leaves_the_unchosen_alone(shuffle: Permutation<Int>, items: [Int], other: Int) -> Bool {
  require not items.has(other)
  claim if succeeds { result }

  shuffle.narrowed_to(items).apply(other) == other
}

// If a group can be narrowed, so can each of its members, and none of them is lost.
pub fn has_each_member_narrowed(group: Group<Int>, member: Permutation<Int>, items: [Int]) -> Bool {
  claim succeeds and result

  narrowed = group.narrowed_to(items) catch _ { return true }
  not group.has(member) or narrowed.has(member.narrowed_to(items))
}

// A player who follows an answer is never refused, and never left short of the goal.
pub fn is_solved_by_its_answer(puzzle: Puzzle<Int>, position: Permutation<Int>, item: Int) -> Bool {
  claim succeeds and result

  :steps(steps) = puzzle.solve(position) else return true
  position.then(puzzle.play(steps)).apply(item) == item
}

pub fn has_items_solved_by_its_answer(
  puzzle: Puzzle<Int>,
  position: Permutation<Int>,
  items: [Int],
) -> Bool {
  claim succeeds and result

  :steps(steps) = puzzle.solve_items(position, items) else return true
  end = position.then(puzzle.play(steps))
  items.all(item => end.apply(item) == item)
}

// A player who can reach the goal, by any steps at all, is never told to give up.
pub fn is_solvable_if_steps_solve_it(
  puzzle: Puzzle<Int>,
  position: Permutation<Int>,
  steps: [Step],
) -> Bool {
  claim if succeeds { result }

  end = position.then(puzzle.play(steps))
  end != Permutation<Int>.identity() or puzzle.solve(position) is not :unsolvable
}

pub fn has_solvable_items_if_steps_solve_them(
  puzzle: Puzzle<Int>,
  position: Permutation<Int>,
  items: [Int],
  steps: [Step],
) -> Bool {
  claim if succeeds { result }

  end = position.then(puzzle.play(steps))
  items.any(item => end.apply(item) != item)
    or puzzle.solve_items(position, items) is not :unsolvable
}
