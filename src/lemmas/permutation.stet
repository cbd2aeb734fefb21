// The lemmas that the proofs about permutations use.

part of permutation

proof fn every_item_is_an_image<T: Ordered + Key + Copy + Owned>(arrows: [Arrow<T>]) {
  require is_bijection(arrows)
  claim every arrow in arrows {
    any other in arrows { other.image == arrow.item }
  }

  pigeonhole(arrows, arrow => arrow.image, arrows.map(arrow => arrow.item))
}

pub proof fn joined_without_repeats<T: Exact + Equal>(a: [T], b: [T]) {
  require has_no_repeats(a), has_no_repeats(b), every item in b { not a.has(item) }
  claim has_no_repeats(a + b)
}

// No item leaves a cycle, and none enters it.
proof fn cycle_is_closed<T: Ordered + Key + Copy + Owned>(permutation: Permutation<T>, cycle: [T]) {
  require permutation.has_cycle(cycle)
  claim every item: T { cycle.has(item) == cycle.has(permutation.apply(item)) }
}

// If no item leaves or enters a set, the set has all of a cycle or none of it.
proof fn cycle_is_all_or_nothing<T: Ordered + Key + Copy + Owned>(
  permutation: Permutation<T>,
  cycle: [T],
  set: Set<T>,
) {
  require permutation.has_cycle(cycle)
  require every item: T { set.has(item) == set.has(permutation.apply(item)) }
  claim every at in 0..cycle.size { set.has(cycle[at]) == set.has(cycle[0]) }
}

// Any rearrangement of some items is a Permutation, whether or not the program ever makes it.
pub spec fn rearrangement<T: Ordered + Key + Copy + Owned>(
  items: [T],
  images: [T],
) -> Permutation<T> {
  require items.size == images.size, items.size <= 1 << 32
  require every later in 0..items.size {
    every earlier in 0..later { items[earlier] < items[later] }
  }

  require has_no_repeats(images), every image in images { items.has(image) }
  claim every at, item in items { result.apply(item) == images[at] }
  claim every item: T { items.has(item) or result.apply(item) == item }

  arrows = range_list(0, items.size).map(at => Arrow { item: items[at], image: images[at] })
  prove every at, item in items { arrows[at] == Arrow { item, image: images[at] } }
  prove is_in_order(arrows) and is_bijection(arrows)
  Permutation { arrows: arrows.filter(arrow => arrow.item != arrow.image) }
}

pub proof fn is_one_to_one<T: Ordered + Key + Copy + Owned>(permutation: Permutation<T>) {
  claim every a: T {
    every b: T {
      if permutation.apply(a) == permutation.apply(b) { a == b }
    }
  }
}

pub proof fn stays_however_turned<T: Ordered + Key + Copy + Owned>(
  permutation: Permutation<T>,
  count: Int,
  item: T,
) {
  require permutation.apply(item) == item
  decreases if count < 0 { -count } else { count }
  claim permutation.turned(count, item) == item

  if count > 0 { stays_however_turned(permutation, count - 1, item) }
  if count < 0 { stays_however_turned(permutation, count + 1, item) }
}

proof fn turns_around_cycle<T: Ordered + Key + Copy + Owned>(
  permutation: Permutation<T>,
  cycle: [T],
  count: Int,
  at: Int,
) {
  require permutation.has_cycle(cycle), 0 <= at < cycle.size
  decreases if count < 0 { -count } else { count }
  claim permutation.turned(count, cycle[at])
    == cycle[(at + count.floor_mod(cycle.size)) % cycle.size]

  is_one_to_one(permutation)
  if count > 0 { turns_around_cycle(permutation, cycle, count - 1, at) }
  if count < 0 { turns_around_cycle(permutation, cycle, count + 1, at) }
}

// A Permutation holds a list, which can't be of any length. So to say that a product exists, a
// proof needs some sets that have all of its items.
pub proof fn product_exists<T: Ordered + Key + Copy + Owned>(
  first: Permutation<T>,
  second: Permutation<T>,
  some_items: Set<T>,
  other_items: Set<T>,
) {
  require first.moves_only(some_items, other_items), second.moves_only(some_items, other_items)
  claim any both: Permutation<T> { both.is_product_of(first, second) }

  all = some_items.keys() + other_items.keys()
  has_few_arrows(first, all)
  has_few_arrows(second, all)
  prove first.arrows.size <= 1 << 33 and second.arrows.size <= 1 << 33
  prove first.then(second) returns _
  both = first.then(second)
  prove both.is_product_of(first, second)
}

proof fn has_few_arrows<T: Ordered + Key + Copy + Owned>(permutation: Permutation<T>, items: [T]) {
  require every item: T { permutation.apply(item) == item or items.has(item) }
  claim permutation.arrows.size <= items.size

  pigeonhole(permutation.arrows, arrow => arrow.item, items)
}

pub spec fn Permutation.is_product_of(self, first: Permutation<T>, second: Permutation<T>) -> Bool {
  every item: T { @apply(item) == second.apply(first.apply(item)) }
}

pub spec fn Permutation.moves_only(self, some_items: Set<T>, other_items: Set<T>) -> Bool {
  every item: T {
    @apply(item) == item or some_items.has(item) or other_items.has(item)
  }
}
