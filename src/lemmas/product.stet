// Factors that share no items make up the whole group between them.

part of factor

// The generator at this index is in the same set as the first that moves each of these items.
spec fn is_linked<T: Ordered + Key + Copy + Owned>(
  linked: UnionFind,
  first_mover: Map<T, Size>,
  index: Int,
  items: [T],
) -> Bool {
  every item in items {
    first_mover.get(item) is some(first)
      and linked.smallest_in_set(first) == linked.smallest_in_set(index)
  }
}

spec fn is_rooted<T: Ordered + Key + Copy + Owned>(
  linked: UnionFind,
  first_mover: Map<T, Size>,
  root: Int,
  generator: Permutation<T>,
) -> Bool {
  every item: T {
    generator.apply(item) == item
      or (first_mover.get(item) is some(first) and linked.smallest_in_set(first) == root)
  }
}

// An item's first mover decides which family can move it.
proof fn roots_keep_families_apart<T: Ordered + Key + Copy + Owned>(
  linked: UnionFind,
  first_mover: Map<T, Size>,
  families: [MapEntry<Size, List<Permutation<T>>>],
) {
  require families.all_distinct(family => family.key)
  require every family in families {
    every member in family.value { is_rooted(linked, first_mover, family.key, member) }
  }

  claim every later in 0..families.size {
    every earlier in 0..later {
      share_no_item(families[earlier].value, families[later].value)
    }
  }
}

spec fn share_no_item<T: Ordered + Key + Copy + Owned>(
  a: [Permutation<T>],
  b: [Permutation<T>],
) -> Bool {
  opaque

  every item: T { not is_moved_by(a, item) or not is_moved_by(b, item) }
}

// The families have the generators and nothing else, and no item is moved by two of them.
spec fn are_families_of<T: Ordered + Key + Copy + Owned>(
  families: [List<Permutation<T>>],
  generators: [Permutation<T>],
) -> Bool {
  (every generator in generators {
    any family in families { family.has(generator) }
  })
    and (every family in families {
      every member in family { generators.has(member) }
    })
    and every later in 0..families.size {
      every earlier in 0..later { share_no_item(families[earlier], families[later]) }
    }
}

spec fn is_moved_by<T: Ordered + Key + Copy + Owned>(
  generators: [Permutation<T>],
  item: T,
) -> Bool {
  any generator in generators { generator.apply(item) != item }
}

proof fn families_make_factors<T: Ordered + Key + Copy + Owned>(
  generators: [Permutation<T>],
  families: [List<Permutation<T>>],
  factors: [Factor<T>],
) {
  require are_families_of(families, generators), factors.size == families.size
  require every at, factor in factors {
    factor.is_made_by(families[at])
      and (every member in families[at] { factor.owns(member) })
      and every item in factor.items { is_moved_by(families[at], item) }
  }

  claim are_factors_of(factors, generators)

  prove every at, factor in factors { factor.is_made_by(generators) } by {
    is_made_by_more(factor, families[at], generators)
  }
}

pub proof fn is_made_by_more<T: Ordered + Key + Copy + Owned>(
  factor: Factor<T>,
  few: [Permutation<T>],
  more: [Permutation<T>],
) {
  require factor.is_made_by(few), every generator in few { more.has(generator) }
  claim factor.is_made_by(more)
}

pub proof fn product_is_generated<T: Ordered + Key + Copy + Owned>(
  factors: [Factor<T>],
  generators: [Permutation<T>],
) {
  require are_factors_of(factors, generators)
  claim every candidate: Permutation<T> {
    product_has(factors, candidate) == can_make(generators, candidate)
  } by {
    has_just_what_is_made(factors, generators, candidate)
  }
}

proof fn has_just_what_is_made<T: Ordered + Key + Copy + Owned>(
  factors: [Factor<T>],
  generators: [Permutation<T>],
  candidate: Permutation<T>,
) {
  require are_factors_of(factors, generators)
  claim product_has(factors, candidate) == can_make(generators, candidate)

  if product_has(factors, candidate) {
    finishes_recipe(factors, generators, candidate, 0, Recipe<T> { steps: [] })
  }

  prove every recipe: Recipe<T> {
    if recipe.makes(generators, candidate) { product_has(factors, candidate) }
  } by {
    prove every step in recipe.steps { product_has(factors, step) } by {
      has_what_is_owned(factors, step)
    }

    has_what_is_made(factors, recipe.steps, candidate)
  }
}

// An element of one factor is the identity on the rest.
proof fn has_what_is_owned<T: Ordered + Key + Copy + Owned>(
  factors: [Factor<T>],
  element: Permutation<T>,
) {
  require are_apart(factors), any factor in factors { factor.owns(element) }
  claim product_has(factors, element)

  prove every at, factor in factors {
    every owner in 0..factors.size {
      if factors[owner].owns(element) { factor.allows(element) }
    }
  } by {
    if at != owner { allows_what_leaves_it_alone(factor, element) }
  }
}

proof fn allows_what_leaves_it_alone<T: Ordered + Key + Copy + Owned>(
  factor: Factor<T>,
  element: Permutation<T>,
) {
  require every item in factor.items { element.apply(item) == item }
  claim factor.allows(element)

  generated.has_unmoved(factor.chain.group())
}

proof fn has_what_is_made<T: Ordered + Key + Copy + Owned>(
  factors: [Factor<T>],
  steps: [Permutation<T>],
  candidate: Permutation<T>,
) {
  require every step in steps { product_has(factors, step) }
  require every item: T { image_after(steps, item) == candidate.apply(item) }
  claim product_has(factors, candidate)

  prove every item: T {
    candidate.apply(item) == item or any factor in factors { factor.items.has(item) }
  } by {
    stays_put(steps, item)
  }

  prove every factor in factors { factor.allows(candidate) } by {
    follows_steps(factor, steps)
    prove acts_as(candidate, factor.items, images_after(factor.items, steps))
  }
}

proof fn stays_put<T: Ordered + Key + Copy + Owned>(steps: [Permutation<T>], item: T) {
  require every step in steps { step.apply(item) == item }
  claim image_after(steps, item) == item

  if steps.size > 0 { stays_put(steps[..steps.size - 1], item) }
}

spec fn images_after<T: Ordered + Key + Copy + Owned>(
  items: [T],
  steps: [Permutation<T>],
) -> [Point] {
  last = steps.last() else return unmoved(items.size)
  product(images_after(items, steps[..steps.size - 1]), images_of(items, last))
}

proof fn follows_steps<T: Ordered + Key + Copy + Owned>(
  factor: Factor<T>,
  steps: [Permutation<T>],
) {
  require every step in steps { factor.allows(step) }

  spec images = images_after(factor.items, steps)
  claim factor.chain.group().has(images)
  claim every at, item in factor.items { factor.items.get(images[at]) == image_after(steps, item) }

  if steps.last() is some(last) {
    start = steps[..steps.size - 1]
    follows_steps(factor, start)
    generated.has_product(
      factor.chain.group(),
      images_after(factor.items, start),
      images_of(factor.items, last),
    )
  }
}

// These steps do what the candidate does to the first few factors, and leave the rest alone.
spec fn does_first_factors<T: Ordered + Key + Copy + Owned>(
  steps: [Permutation<T>],
  factors: [Factor<T>],
  count: Int,
  candidate: Permutation<T>,
) -> Bool {
  require 0 <= count <= factors.size

  every item: T {
    image_after(steps, item)
      == if (any at in 0..count { factors[at].items.has(item) }) {
        candidate.apply(item)
      } else {
        item
      }
  }
}

// A recipe for the candidate is one for its part in each factor, one after another.
proof fn finishes_recipe<T: Ordered + Key + Copy + Owned>(
  factors: [Factor<T>],
  generators: [Permutation<T>],
  candidate: Permutation<T>,
  count: Int,
  so_far: Recipe<T>,
) {
  require are_factors_of(factors, generators),
    product_has(factors, candidate),
    0 <= count <= factors.size
  require so_far.uses_only(generators), does_first_factors(so_far.steps, factors, count, candidate)
  decreases factors.size - count
  claim can_make(generators, candidate)

  if factors.get(count) is some(factor) {
    images = images_of(factor.items, candidate)
    prove has_recipe(generators, factor.items, images)
    prove every part: Recipe<T> {
      if part.uses_only(generators) and is_recipe_for(part.steps, factor.items, images) {
        can_make(generators, candidate)
      }
    } by {
      does_one_more_factor(so_far.steps, part.steps, factors, count, candidate)
      finishes_recipe(factors, generators, candidate, count + 1, Recipe<T> {
        steps: so_far.steps + part.steps,
      })
    }
  }
}

proof fn does_one_more_factor<T: Ordered + Key + Copy + Owned>(
  so_far: [Permutation<T>],
  part: [Permutation<T>],
  factors: [Factor<T>],
  count: Int,
  candidate: Permutation<T>,
) {
  require are_apart(factors), product_has(factors, candidate), 0 <= count < factors.size
  require does_first_factors(so_far, factors, count, candidate)
  require is_recipe_for(part, factors[count].items, images_of(factors[count].items, candidate))
  claim does_first_factors(so_far + part, factors, count + 1, candidate)

  prove every item: T {
    image_after(so_far + part, item) == image_after(part, image_after(so_far, item))
  } by {
    one_then_the_other(so_far, part, item)
  }

  prove every factor in factors {
    every item in factor.items { factor.items.has(candidate.apply(item)) }
  }
}

// The factors account for as many moved items as there are just when they have them all.
pub proof fn counts_agree<T: Ordered + Key + Copy + Owned>(
  factors: [Factor<T>],
  candidate: Permutation<T>,
  moved: [T],
) {
  require are_apart(factors), moved.all_distinct(item => item)
  require every item: T { moved.has(item) == (candidate.apply(item) != item) }
  claim (factors.sum(factor => moved_among(factor.items, candidate).size) == moved.size)
    == moves_only_items_of(factors, candidate)

  found = moved_in(factors, candidate)
  lists_moved_items(factors, candidate)
  pigeonhole(found, item => item, moved)
  if moves_only_items_of(factors, candidate) { pigeonhole(moved, item => item, found) }
}

pub spec fn moved_among<T: Ordered + Key + Copy + Owned>(
  items: [T],
  candidate: Permutation<T>,
) -> [T] {
  items.filter(item => candidate.apply(item) != item)
}

spec fn moved_in<T: Ordered + Key + Copy + Owned>(
  factors: [Factor<T>],
  candidate: Permutation<T>,
) -> [T] {
  last = factors.last() else return []
  moved_in(factors[..factors.size - 1], candidate) + moved_among(last.items, candidate)
}

proof fn lists_moved_items<T: Ordered + Key + Copy + Owned>(
  factors: [Factor<T>],
  candidate: Permutation<T>,
) {
  require are_apart(factors)

  spec found = moved_in(factors, candidate)
  claim found.size == factors.sum(factor => moved_among(factor.items, candidate).size)
  claim found.all_distinct(item => item)
  claim every item: T {
    found.has(item)
      == (candidate.apply(item) != item and any factor in factors { factor.items.has(item) })
  }

  if factors.last() is some(last) {
    start = factors[..factors.size - 1]
    lists_moved_items(start, candidate)
    permutation.joined_without_repeats(
      moved_in(start, candidate),
      moved_among(last.items, candidate),
    )
  }
}

pub proof fn has_one_then_the_other<T: Ordered + Key + Copy + Owned>(
  factors: [Factor<T>],
  first: Permutation<T>,
  second: Permutation<T>,
  both: Permutation<T>,
) {
  require product_has(factors, first), product_has(factors, second)
  require every item: T { both.apply(item) == second.apply(first.apply(item)) }
  claim product_has(factors, both)

  has_what_is_made(factors, [first, second], both)
}

pub proof fn has_identity<T: Ordered + Key + Copy + Owned>(
  factors: [Factor<T>],
  identity: Permutation<T>,
) {
  require every item: T { identity.apply(item) == item }
  claim product_has(factors, identity)

  has_what_is_made(factors, [], identity)
}

// Turning an element any number of times, either way, gives an element.
pub proof fn has_turns<T: Ordered + Key + Copy + Owned>(
  factors: [Factor<T>],
  element: Permutation<T>,
  count: Int,
  turned: Permutation<T>,
) {
  require product_has(factors, element)
  require every item: T { turned.apply(item) == element.turned(count, item) }
  claim product_has(factors, turned)

  prove every item: T {
    if element.apply(item) == item { turned.apply(item) == item }
  } by {
    permutation.stays_however_turned(element, count, item)
  }

  prove every factor in factors { factor.allows(turned) } by {
    follows_turns(factor, element, count)
    prove acts_as(turned, factor.items, images_turned(images_of(factor.items, element), count))
  }
}

spec fn images_turned(numbered: [Point], count: Int) -> [Point] {
  decreases if count < 0 { -count } else { count }

  if count > 0 { return product(images_turned(numbered, count - 1), numbered) }
  if count == 0 { return unmoved(numbered.size) }
  product(images_turned(numbered, count + 1), images.inverse_of(numbered))
}

proof fn follows_turns<T: Ordered + Key + Copy + Owned>(
  factor: Factor<T>,
  element: Permutation<T>,
  count: Int,
) {
  require factor.allows(element)
  decreases if count < 0 { -count } else { count }

  spec numbered = images_of(factor.items, element)
  spec turned = images_turned(numbered, count)
  claim factor.chain.group().has(turned)
  claim every at, item in factor.items {
    factor.items.get(turned[at]) == element.turned(count, item)
  }

  group = factor.chain.group()
  generated.has_unmoved(group)
  if count > 0 {
    follows_turns(factor, element, count - 1)
    generated.has_product(group, images_turned(numbered, count - 1), numbered)
  }

  if count < 0 {
    follows_turns(factor, element, count + 1)
    permutation.is_one_to_one(element)
    images.inverse_undoes(numbered, group.degree)

    // A backward turn is a product with the inverse, which the group has too.
    generated.has_inverse(group, numbered)
  }
}
