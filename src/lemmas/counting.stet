// A chain's products of ways home are all different. So if there are as many as a group can have,
// they're the whole group, and the chain is complete.

part of chain

// Some elements of a group.
spec data Listing { elements: List<Images> }

spec fn is_listing_from(group: Generated, elements: [Images]) -> Bool {
  elements.all_distinct(element => element) and every element in elements { group.has(element) }
}

// The group has at most this many elements.
spec fn fits_in(group: Generated, size: Int) -> Bool {
  every listing: Listing {
    if is_listing_from(group, listing.elements) { listing.elements.size <= size }
  }
}

// Each of the first, followed by each of the second.
spec fn pairings(firsts: [Images], seconds: [Images]) -> [Images] {
  claim result.size == firsts.size * seconds.size
  claim every first in firsts {
    every second in seconds { result.has(product(first, second)) }
  }

  claim every element in result {
    any first in firsts {
      any second in seconds { element == product(first, second) }
    }
  }

  last = firsts.last() else return []
  pairings(firsts[..firsts.size - 1], seconds) + seconds.map(second => product(last, second))
}

spec fn are_told_apart(firsts: [Images], seconds: [Images]) -> Bool {
  every i, a in firsts {
    every j, b in firsts {
      every c in seconds {
        every d in seconds {
          if product(a, c) == product(b, d) { i == j }
        }
      }
    }
  }
}

proof fn pairings_differ(firsts: [Images], seconds: [Images], degree: Int) {
  require every first in firsts { permutes(first, degree) }
  require every second in seconds { permutes(second, degree) }
  require seconds.all_distinct(second => second), are_told_apart(firsts, seconds)
  claim pairings(firsts, seconds).all_distinct(element => element)

  if firsts.last() is some(last) {
    start = firsts[..firsts.size - 1]
    pairings_differ(start, seconds, degree)
    prove every c in seconds {
      every d in seconds {
        if product(last, c) == product(last, d) { c == d }
      }
    } by {
      images.cancel_first(last, c, d, degree)
    }

    added = seconds.map(second => product(last, second))
    joined_lists_differ(pairings(start, seconds), added)
  }
}

proof fn joined_lists_differ(a: [Images], b: [Images]) {
  require a.all_distinct(element => element), b.all_distinct(element => element)
  require every element in b { not a.has(element) }
  claim (a + b).all_distinct(element => element)
}

spec fn ways_home_of(level: Level) -> [Images] {
  level.orbit.points.map(point => level.orbit.ways_home[point])
}

// Every product of one way home from each level, from this depth on.
spec fn Chain.products_from(self, depth: Int) -> [Images] {
  decreases @levels.size - depth

  level = @levels.get(depth) else return [unmoved(@degree)]
  pairings(ways_home_of(level), @products_from(depth + 1))
}

proof fn products_are_a_listing(chain: Chain, depth: Int) {
  require 0 <= depth <= chain.levels.size
  decreases chain.levels.size - depth
  claim is_listing_from(chain.group_at(depth), chain.products_from(depth))

  if depth == chain.levels.size { return }

  level = chain.levels[depth]
  ways = ways_home_of(level)
  rests = chain.products_from(depth + 1)
  products_are_a_listing(chain, depth + 1)
  prove every way in ways {
    every rest in rests { level.group().has(product(way, rest)) }
  } by {
    generated.has_product(level.group(), way, rest)
  }

  prove every rest in rests { rest[level.orbit.base] == level.orbit.base } by {
    generated.element_fixes(chain.group_at(depth + 1), rest, level.orbit.base)
  }

  ways_are_told_apart(level, rests)
  pairings_differ(ways, rests, chain.degree)
}

// A product sends just its way home's point to the base.
proof fn ways_are_told_apart(level: Level, rests: [Images]) {
  require every rest in rests {
    permutes(rest, level.orbit.degree()) and rest[level.orbit.base] == level.orbit.base
  }

  claim are_told_apart(ways_home_of(level), rests)
}

proof fn counts_its_products(chain: Chain, depth: Int) {
  require 0 <= depth <= chain.levels.size
  decreases chain.levels.size - depth
  claim chain.products_from(depth).size == multiplied(chain.lengths_from(depth))
  claim chain.products_from(depth).size >= 1

  if depth < chain.levels.size {
    counts_its_products(chain, depth + 1)
    prove chain.lengths_from(depth)[1..] == chain.lengths_from(depth + 1)
    natural.multiplied_from_the_front(chain.lengths_from(depth))
  }
}

proof fn complete_chain_lists(chain: Chain, depth: Int, element: [Point]) {
  require chain.is_complete(), 0 <= depth <= chain.levels.size, chain.group_at(depth).has(element)
  decreases chain.levels.size - depth
  claim chain.products_from(depth).has(element)

  if chain.levels.get(depth) is some(level) {
    number = first_number(level, element)
    rest = past_way_home(level, number, element)
    splits_at_its_way_home(level, element)
    complete_chain_lists(chain, depth + 1, rest)
    prove product(ways_home_of(level)[number], rest) == element
  }
}

proof fn fits_in_its_size(chain: Chain) {
  require chain.is_complete()
  claim fits_in(chain.group(), chain.products_from(0).size)

  prove every element: Images {
    if chain.group().has(element) { chain.products_from(0).has(element) }
  } by {
    complete_chain_lists(chain, 0, element)
  }

  prove every listing: Listing {
    if is_listing_from(chain.group(), listing.elements) {
      listing.elements.size <= chain.products_from(0).size
    }
  } by {
    pigeonhole(listing.elements, element => element, chain.products_from(0))
  }
}

// Two complete chains for one group have the same size, whatever their bases.
proof fn has_one_size(first: Chain, second: Chain) {
  require first.is_complete(), second.is_complete(), first.group().is_same_as(second.group())
  claim multiplied(first.limits()) == multiplied(second.limits())

  is_no_larger(first, second)
  is_no_larger(second, first)  // The argument is the same either way around.
}

proof fn is_no_larger(part: Chain, whole: Chain) {
  require whole.is_complete(), part.group().is_within(whole.group())
  claim multiplied(part.limits()) <= multiplied(whole.limits())

  counts_its_products(part, 0)
  counts_its_products(whole, 0)
  products_are_a_listing(part, 0)
  fits_in_its_size(whole)
}

spec fn Chain.lists_all_from(self, depth: Int) -> Bool {
  every element: Images {
    if @group_at(depth).has(element) { @products_from(depth).has(element) }
  }
}

proof fn full_listing_is_complete(chain: Chain, depth: Int) {
  require 0 <= depth <= chain.levels.size, chain.lists_all_from(depth)
  decreases chain.levels.size - depth
  claim chain.is_complete_from(depth)

  if chain.levels.get(depth) is some(level) {
    below = chain.group_at(depth + 1)
    products_are_a_listing(chain, depth + 1)
    prove every element: Images {
      if level.fixes_base(element) { chain.products_from(depth + 1).has(element) }
    } by {
      needs_no_way_home(chain, depth, element)
    }

    prove every element: Images {
      if below.has(element) { level.fixes_base(element) }
    } by {
      generated.element_fixes(below, element, level.orbit.base)
    }

    full_listing_is_complete(chain, depth + 1)
  }
}

// A product that fixes the base starts with the base's own way home, which does nothing.
proof fn needs_no_way_home(chain: Chain, depth: Int, element: [Point]) {
  require 0 <= depth < chain.levels.size, chain.levels[depth].fixes_base(element)
  require chain.products_from(depth).has(element)
  claim chain.products_from(depth + 1).has(element)

  level = chain.levels[depth]
  rests = chain.products_from(depth + 1)
  products_are_a_listing(chain, depth + 1)
  prove every at, way in ways_home_of(level) {
    every rest in rests {
      if element == product(way, rest) { element == rest }
    }
  } by {
    generated.element_fixes(chain.group_at(depth + 1), rest, level.orbit.base)
    images.images_differ(element, chain.degree, level.orbit.points[at], level.orbit.base)
  }
}

proof fn size_is_enough(chain: Chain, wanted: Generated, size: Int) {
  require chain.group().is_within(wanted), fits_in(wanted, size)
  require chain.products_from(0).size == size
  claim chain.is_complete() and wanted.is_within(chain.group())

  products = chain.products_from(0)
  products_are_a_listing(chain, 0)
  prove every element: Images {
    if wanted.has(element) { products.has(element) }
  } by {
    if not products.has(element) {
      joined_lists_differ(products, [element])
      longer = Listing { elements: products + [element] }
      prove is_listing_from(wanted, longer.elements)
      prove longer.elements.size <= size
    }
  }

  full_listing_is_complete(chain, 0)
}
