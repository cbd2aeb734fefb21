// No answer depends on how a group is split, but the cost does.
import ../fixtures/permutations { cut_and_swap, cycle, span }

type Item = Int where 0 <= it < 12
type Pairs = List<(Item, Item)> where it.size <= 8

fn items_by_factor(generators: [Permutation<Int>]) -> List<List<Int>> {
  factors_of(generators).map(factor => factor.items).sorted()
}

test "each fixed block gets a factor of its own, however the generators are ordered" {
  blocks = List.filled_by(10, block => span(4 * block, 4))
  cuts = blocks.map(block => cycle(block))
  swaps = blocks.reversed().map(block => cycle(block[..2]))
  expect items_by_factor(cuts + swaps) == blocks
}

test "items share a factor only if generators link them" (pairs: Pairs) {
  swaps = pairs.filter(((first, second)) => first != second)
  var linked = List<List<Int>>()
  for (first, second) in swaps {
    touched = linked.filter(items => items.has(first) or items.has(second))
    linked.retain(items => not touched.has(items))
    linked.push(Set.of(touched.flatten() + [first, second]).keys().sorted())
  }

  expect items_by_factor(swaps.map(((first, second)) => cycle([first, second]))) == linked.sorted()
}

type Width = Int where 2 <= it <= 100
type Widths = List<Width> where it.size <= 6

fn images_kept(factor: Factor<Int>) -> Int {
  factor.chain.levels.sum(level => level.orbit.steps.sum(step => step.size))
}

// With routes, each of a block's levels has a few steps for each time that its orbit doubles.
fn images_for_routes(width: Width) -> Int { 2 * width.bit_width() * width * width }

test "however many blocks a group has, it keeps at most one budget more than routes need" (
  widths: Widths,
) {
  set_time_limit(120s)
  var generators = List<Permutation<Int>>()
  for block, width in widths { generators.append(cut_and_swap(span(100 * block, width))) }

  // Any one of the blocks could have single steps.
  budget = (widths.max() else 0).pow(3) / 2
  expect factors_of(generators, budget).sum(images_kept) <= budget + widths.sum(images_for_routes)
}

test "a factor that's alone has single steps if they fit in the budget" {
  generators = cut_and_swap(span(0, 40))
  expect factors_of(generators, 40.pow(3) / 2).sum(images_kept) == 40 * (39 * 40 / 2)
}
