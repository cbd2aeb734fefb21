// Builds every order of some items from far more generators than that needs, and fails if an answer
// is wrong or slow.
import permgroups { Group, Permutation }
import random
import ../fixtures/permutations { cycle, plain_product, span }
import ./checks { Failure, in_time }

const time_to_build = 30s

fn built(name: Str, generators: [Permutation<Int>], size_factors: [Int]) -> Group<Int> {
  group = in_time("{name}, built", time_to_build, () => Group<Int>.new(generators))
  if group.size() != plain_product(size_factors) { fail Failure { name, problem: "wrong size" } }
  group
}

fn check_all_swaps() {
  items = span(1, 700)
  swaps = items.flat_map(first => items[first..].map(second => cycle([first, second])))
  name = "all swaps of 700 items"
  if not built(name, swaps, items).has(cycle(items))
      or built("{name}, and a pair", swaps + [cycle([701, 702])], items + [2])
        .has(cycle([700, 701])) {
    fail Failure { name, problem: "wrong members" }
  }
}

// Cycles of odd lengths make just the even orders, until a swap comes, wherever that is in the
// list.
fn check_drawn_cycles() {
  var rng = random.new(1)
  kinds: List<List<Int>> = [[2, 3, 4], [3, 5]]
  for lengths in kinds {
    for has_late_swap in [false, true] {
      items = span(1, rng.between(600, 650))
      var cycles =
        List.filled_by(100_000, _ => { cycle(rng.sample(items, lengths[rng.below(lengths.size)])) })

      if has_late_swap {
        cycles.insert(rng.between(50_000, 100_000), cycle(rng.sample(items, 2)))
      }

      has_odd = has_late_swap or lengths.any(length => length % 2 == 0)
      _ = built(
        "cycles of {lengths} on {items.size} items",
        cycles,
        if has_odd { items } else { items[2..] },
      )
    }
  }
}

fn main() {
  check_drawn_cycles()
  check_all_swaps()
}
