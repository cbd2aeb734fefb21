// Narrowing two elements and then composing them is the same as narrowing their product. So the
// generators' parts make just the elements' parts, and each of those is the part of as many
// elements as fix all of the points.

part of chain

// It does to the points' positions what the whole does to the points.
pub spec fn is_part(part: [Point], whole: [Point], points: [Point]) -> Bool {
  part.size == points.size and every at, point in points {
    part[at] < points.size and whole.get(point) == points[part[at]]
  }
}

spec fn has_part_of(group: Generated, whole: [Point], points: [Point]) -> Bool {
  any part: Images { group.has(part) and is_part(part, whole, points) }
}

spec fn has_whole_of(group: Generated, part: [Point], points: [Point]) -> Bool {
  any whole: Images { group.has(whole) and is_part(part, whole, points) }
}

// The one group has just the parts of the other's elements.
pub spec fn has_just_parts(parts: Generated, wholes: Generated, points: [Point]) -> Bool {
  (every whole: Images {
    if wholes.has(whole) { has_part_of(parts, whole, points) }
  })
    and every part: Images {
      if parts.has(part) { has_whole_of(wholes, part, points) }
    }
}

proof fn parts_multiply(
  parts: Generated,
  wholes: Generated,
  points: [Point],
  part: [Point],
  whole: [Point],
  at: Int,
) {
  require are_paired(parts, wholes, points), 0 <= at < parts.generators.size
  require parts.has(part), wholes.has(whole), is_part(part, whole, points)

  spec next_part = product(part, parts.generators[at])
  spec next_whole = product(whole, wholes.generators[at])
  claim has_part_of(parts, next_whole, points) and has_whole_of(wholes, next_part, points)

  generated.has_one_more(parts, part, parts.generators[at])
  generated.has_one_more(wholes, whole, wholes.generators[at])
}

// Each of the one's generators is the part of the other's at that position.
spec fn are_paired(parts: Generated, wholes: Generated, points: [Point]) -> Bool {
  parts.degree == points.size
    and parts.generators.size == wholes.generators.size
    and every at, part in parts.generators {
      permutes(part, parts.degree)
        and permutes(wholes.generators[at], wholes.degree)
        and is_part(part, wholes.generators[at], points)
    }
}

proof fn parts_make_parts(parts: Generated, wholes: Generated, points: [Point]) {
  require are_paired(parts, wholes, points), every point in points { point < wholes.degree }
  require points.size <= max_degree, 0 <= wholes.degree <= max_degree
  claim has_just_parts(parts, wholes, points)

  generated.has_unmoved(parts)
  generated.has_unmoved(wholes)
  prove every part: Images {
    every whole: Images {
      every at in 0..parts.generators.size {
        if parts.has(part) and wholes.has(whole) and is_part(part, whole, points) {
          has_part_of(parts, product(whole, wholes.generators[at]), points)
            and has_whole_of(wholes, product(part, parts.generators[at]), points)
        }
      }
    }
  } by {
    parts_multiply(parts, wholes, points, part, whole, at)
  }

  prove every whole: Images {
    if wholes.has(whole) { has_part_of(parts, whole, points) }
  } by {
    generated.holds_throughout(wholes, whole, other => has_part_of(parts, other, points))
  }

  prove every part: Images {
    if parts.has(part) { has_whole_of(wholes, part, points) }
  } by {
    generated.holds_throughout(parts, part, other => has_whole_of(wholes, other, points))
  }
}

// The first of the chain's products that has this part.
spec fn Chain.whole_of(self, part: [Point], points: [Point]) -> [Point] {
  products = @products_from(0)
  at = products.find_where(whole => is_part(part, whole, points)) else return []
  products[at]
}

proof fn finds_a_whole(chain: Chain, part: [Point], points: [Point]) {
  require chain.is_complete(), has_whole_of(chain.group(), part, points)

  spec found = chain.whole_of(part, points)
  claim chain.group().has(found) and is_part(part, found, points)

  products_are_a_listing(chain, 0)
  prove every whole: Images {
    if chain.group().has(whole) { chain.products_from(0).has(whole) }
  } by {
    complete_chain_lists(chain, 0, whole)
  }
}

proof fn has_one_part(a: [Point], b: [Point], whole: [Point], points: [Point]) {
  require is_part(a, whole, points), is_part(b, whole, points), points.all_distinct(point => point)
  claim a == b
}

// A whole for each part, followed by each element that fixes the points, is a different element.
proof fn parts_fit(chain: Chain, unseen: Chain, points: [Point], parts: [Images]) {
  require chain.is_complete(), unseen.group().is_stabiliser(chain.group(), points)
  require points.all_distinct(point => point), parts.all_distinct(part => part)
  require every part in parts { has_whole_of(chain.group(), part, points) }
  claim parts.size * unseen.products_from(0).size <= chain.products_from(0).size

  wholes = parts.map(part => chain.whole_of(part, points))
  rests = unseen.products_from(0)
  products_are_a_listing(unseen, 0)
  prove every at, whole in wholes {
    chain.group().has(whole) and is_part(parts[at], whole, points)
  } by {
    finds_a_whole(chain, parts[at], points)
  }

  prove every at, whole in wholes {
    every rest in rests {
      chain.group().has(product(whole, rest)) and is_part(parts[at], product(whole, rest), points)
    }
  } by {
    generated.has_product(chain.group(), whole, rest)
  }

  prove every i, a in wholes {
    every j, b in wholes {
      every c in rests {
        every d in rests {
          if product(a, c) == product(b, d) { i == j }
        }
      }
    }
  } by {
    has_one_part(parts[i], parts[j], product(a, c), points)
  }

  pairings_differ(wholes, rests, chain.degree)
  fits_in_its_size(chain)
}

proof fn parts_fit_in(chain: Chain, unseen: Chain, points: [Point], parts: Generated, size: Int) {
  require chain.is_complete(), unseen.group().is_stabiliser(chain.group(), points)
  require points.all_distinct(point => point), has_just_parts(parts, chain.group(), points)
  require size * multiplied(unseen.limits()) == multiplied(chain.limits())
  claim fits_in(parts, size)

  counts_its_products(chain, 0)
  counts_its_products(unseen, 0)
  prove every listing: Listing {
    if is_listing_from(parts, listing.elements) { listing.elements.size <= size }
  } by {
    parts_fit(chain, unseen, points, listing.elements)
  }
}
