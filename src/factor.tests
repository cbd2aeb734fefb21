// No answer depends on how a group is split, but the cost does.

type Item = Int where 0 <= it < 12
type Pairs = List<(Item, Item)> where it.size <= 8

fn cycle(items: [Int]) -> Permutation<Int> { Permutation<Int>.from_cycles([items]) }

fn items_by_factor(generators: [Permutation<Int>]) -> List<List<Int>> {
  factors_of(generators).map(factor => factor.items).sorted()
}

test "each fixed block gets a factor of its own, however the generators are ordered" {
  blocks = List.filled_by(10, block => List.filled_by(4, at => 4 * block + at))
  cuts = blocks.map(block => cycle(block))
  swaps = blocks.reversed().map(block => cycle(block[..2]))
  expect items_by_factor(cuts + swaps) == blocks
}

test "items share a factor only if generators link them" (pairs: Pairs) {
  swaps = pairs.filter(((first, second)) => first != second)
  var linked = List<List<Int>>()
  for (first, second) in swaps {
    touched = linked.filter(items => items.has(first) or items.has(second))
    linked.retain(items => not touched.has(items))
    linked.push(Set.of(touched.flatten() + [first, second]).keys().sorted())
  }

  expect items_by_factor(swaps.map(((first, second)) => cycle([first, second]))) == linked.sorted()
}
