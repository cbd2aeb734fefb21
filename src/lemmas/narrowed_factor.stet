// Narrowed factors make up the narrowed group between them.

part of factor

// It has the whole factor's chosen items, and does to them just what that one's elements do.
spec fn Factor.is_narrowed_from(self, whole: Factor<T>, chosen: Set<T>) -> Bool {
  (every item: T {
    @items.has(item) == (whole.items.has(item) and chosen.has(item))
  })
    and (every element: Permutation<T> {
      if whole.allows(element) { @allows(element) }
    })
    and every candidate: Permutation<T> {
      if @allows(candidate) { whole.can_match(candidate, @items) }
    }
}

// One of its elements sends these items where the candidate does.
spec fn Factor.can_match(self, candidate: Permutation<T>, items: [T]) -> Bool {
  any element: Permutation<T> {
    @owns(element) and every item in items { element.apply(item) == candidate.apply(item) }
  }
}

// There's a narrowed factor for each that has a chosen item, and no other.
pub spec fn are_narrowed_from<T: Ordered + Key + Copy + Owned>(
  parts: [Factor<T>],
  factors: [Factor<T>],
  chosen: Set<T>,
) -> Bool {
  are_apart(parts)
    and (every part in parts {
      any factor in factors { part.is_narrowed_from(factor, chosen) }
    })
    and every factor in factors {
      every item in factor.items {
        not chosen.has(item) or any part in parts { part.items.has(item) }
      }
    }
}

proof fn matches_what_it_allows<T: Ordered + Key + Copy + Owned>(factor: Factor<T>) {
  claim every candidate: Permutation<T> {
    if factor.allows(candidate) { factor.can_match(candidate, factor.items) }
  } by {
    images = images_of(factor.items, candidate)
    element = rearrangement(factor.items, items_at(factor.items, images))
    prove is_just(element, factor.items, images) and factor.owns(element)
  }
}

proof fn narrows_as_its_chain<T: Ordered + Key + Copy + Owned>(
  part: Factor<T>,
  whole: Factor<T>,
  points: [Point],
) {
  require part.items.size == points.size
  require every at, point in points { whole.items.get(point) == part.items[at] }
  require has_just_parts(part.chain.group(), whole.chain.group(), points)
  claim every element: Permutation<T> {
    if whole.allows(element) { part.allows(element) }
  } by {
    prove every images: Images {
      if is_part(images, images_of(whole.items, element), points) {
        acts_as(element, part.items, images)
      }
    }
  }

  claim every candidate: Permutation<T> {
    if part.allows(candidate) { whole.can_match(candidate, part.items) }
  } by {
    prove every images: Images {
      if whole.chain.group().has(images)
          and is_part(images_of(part.items, candidate), images, points) {
        whole.can_match(candidate, part.items)
      }
    } by {
      element = rearrangement(whole.items, items_at(whole.items, images))
      prove is_just(element, whole.items, images)
    }
  }
}

// Every element keeps to the chosen items and the others, which a proof needs to multiply two.
pub proof fn parts_have_narrowed_elements<T: Ordered + Key + Copy + Owned>(
  parts: [Factor<T>],
  factors: [Factor<T>],
  items: [T],
  chosen: Set<T>,
  others: Set<T>,
  candidate: Permutation<T>,
) {
  require every item: T { chosen.has(item) == items.has(item) }
  require are_apart(factors), are_narrowed_from(parts, factors, chosen)
  require all_move_only(factors, chosen, others)
  claim product_has(parts, candidate) == has_whole_of(factors, items, candidate)

  if product_has(parts, candidate) {
    identity = Permutation<T>.identity()
    finishes_element(parts, factors, items, chosen, others, candidate, 0, identity)
  }

  prove every element: Permutation<T> {
    if product_has(factors, element) and candidate.is_narrowed_from(element, items) {
      product_has(parts, candidate)
    }
  } by {
    prove every part in parts { part.allows(candidate) } by {
      prove acts_as(candidate, part.items, images_of(part.items, element))
    }
  }
}

spec fn has_whole_of<T: Ordered + Key + Copy + Owned>(
  factors: [Factor<T>],
  items: [T],
  candidate: Permutation<T>,
) -> Bool {
  any element: Permutation<T> {
    product_has(factors, element) and candidate.is_narrowed_from(element, items)
  }
}

spec fn all_move_only<T: Ordered + Key + Copy + Owned>(
  factors: [Factor<T>],
  chosen: Set<T>,
  others: Set<T>,
) -> Bool {
  every element: Permutation<T> {
    if product_has(factors, element) { element.moves_only(chosen, others) }
  }
}

// It does what the candidate does to the first few parts, and moves no other chosen item.
spec fn matches_first_parts<T: Ordered + Key + Copy + Owned>(
  element: Permutation<T>,
  parts: [Factor<T>],
  count: Int,
  chosen: Set<T>,
  candidate: Permutation<T>,
) -> Bool {
  require 0 <= count <= parts.size

  every item: T {
    not chosen.has(item)
      or element.apply(item)
        == if (any at in 0..count { parts[at].items.has(item) }) {
          candidate.apply(item)
        } else {
          item
        }
  }
}

// An element for the candidate is one from each factor, one after another.
proof fn finishes_element<T: Ordered + Key + Copy + Owned>(
  parts: [Factor<T>],
  factors: [Factor<T>],
  items: [T],
  chosen: Set<T>,
  others: Set<T>,
  candidate: Permutation<T>,
  count: Int,
  so_far: Permutation<T>,
) {
  require every item: T { chosen.has(item) == items.has(item) }
  require are_apart(factors), are_narrowed_from(parts, factors, chosen)
  require all_move_only(factors, chosen, others), product_has(parts, candidate)
  require 0 <= count <= parts.size, product_has(factors, so_far)
  require matches_first_parts(so_far, parts, count, chosen, candidate)
  decreases parts.size - count
  claim has_whole_of(factors, items, candidate)

  part = parts.get(count) else {
    prove candidate.is_narrowed_from(so_far, items)
    return
  }

  prove every factor in factors {
    every next: Permutation<T> {
      if part.is_narrowed_from(factor, chosen)
          and factor.owns(next)
          and (every item in part.items { next.apply(item) == candidate.apply(item) }) {
        has_whole_of(factors, items, candidate)
      }
    }
  } by {
    has_what_is_owned(factors, next)
    permutation.product_exists(so_far, next, chosen, others)
    prove every both: Permutation<T> {
      if both.is_product_of(so_far, next) { has_whole_of(factors, items, candidate) }
    } by {
      has_one_then_the_other(factors, so_far, next, both)
      matches_one_more_part(so_far, next, both, parts, count, chosen, candidate)
      finishes_element(parts, factors, items, chosen, others, candidate, count + 1, both)
    }
  }
}

proof fn matches_one_more_part<T: Ordered + Key + Copy + Owned>(
  so_far: Permutation<T>,
  next: Permutation<T>,
  both: Permutation<T>,
  parts: [Factor<T>],
  count: Int,
  chosen: Set<T>,
  candidate: Permutation<T>,
) {
  require are_apart(parts), product_has(parts, candidate), 0 <= count < parts.size
  require every part in parts {
    every item in part.items { chosen.has(item) }
  }

  require matches_first_parts(so_far, parts, count, chosen, candidate),
    both.is_product_of(so_far, next)
  require every item: T {
    not chosen.has(item)
      or next.apply(item) == if parts[count].items.has(item) { candidate.apply(item) } else { item }
  }

  claim matches_first_parts(both, parts, count + 1, chosen, candidate)

  prove every part in parts {
    every item in part.items { part.items.has(candidate.apply(item)) }
  }
}
