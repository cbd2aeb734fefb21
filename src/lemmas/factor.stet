// What a chain shows about points holds of the items at those positions.

part of factor

spec fn images_of<T: Ordered + Key + Copy + Owned>(
  items: [T],
  permutation: Permutation<T>,
) -> [Point] {
  opaque

  claim result.size == items.size

  items.map(item => as_point(items.find(permutation.apply(item)) else 0))
}

proof fn has_one_numbering<T: Ordered + Key + Copy + Owned>(
  permutation: Permutation<T>,
  items: [T],
  images: [Point],
) {
  about acts_as(permutation, items, images)
  claim if is_rising(items) and acts_as(permutation, items, images) {
    images_of(items, permutation) == images
  }
}

// It acts as the images do, and moves nothing else.
spec fn is_just<T: Ordered + Key + Copy + Owned>(
  permutation: Permutation<T>,
  items: [T],
  images: [Point],
) -> Bool {
  acts_as(permutation, items, images)
    and every item: T { items.has(item) or permutation.apply(item) == item }
}

spec fn is_recipe_for<T: Ordered + Key + Copy + Owned>(
  steps: [Permutation<T>],
  items: [T],
  images: [Point],
) -> Bool {
  images.size == items.size
    and (every at, item in items { items.get(images[at]) == image_after(steps, item) })
    and every item: T { items.has(item) or image_after(steps, item) == item }
}

spec fn has_recipe<T: Ordered + Key + Copy + Owned>(
  generators: [Permutation<T>],
  items: [T],
  images: [Point],
) -> Bool {
  opaque

  any recipe: Recipe<T> {
    recipe.uses_only(generators) and is_recipe_for(recipe.steps, items, images)
  }
}

proof fn has_this_recipe<T: Ordered + Key + Copy + Owned>(
  generators: [Permutation<T>],
  items: [T],
  images: [Point],
  recipe: Recipe<T>,
) {
  require recipe.uses_only(generators), is_recipe_for(recipe.steps, items, images)
  claim has_recipe(generators, items, images)
}

proof fn one_more_step<T: Ordered + Key + Copy + Owned>(
  generators: [Permutation<T>],
  items: [T],
  so_far: [Point],
  step: Permutation<T>,
  images: [Point],
) {
  require has_recipe(generators, items, so_far), permutes(so_far, items.size)
  require generators.has(step), is_just(step, items, images)
  claim has_recipe(generators, items, product(so_far, images))

  prove every recipe: Recipe<T> {
    if recipe.uses_only(generators) and is_recipe_for(recipe.steps, items, so_far) {
      has_recipe(generators, items, product(so_far, images))
    }
  } by {
    steps = recipe.steps + [step]

    has_this_recipe(generators, items, product(so_far, images), Recipe<T> { steps })
  }
}

// If a factor's chain is for these generators' images, it has just what they make.
proof fn is_generated<T: Ordered + Key + Copy + Owned>(
  factor: Factor<T>,
  generators: [Permutation<T>],
  numbered: [Images],
) {
  spec group = Generated { degree: factor.items.size, generators: numbered }

  require factor.chain.group().is_same_as(group), numbered.size == generators.size
  require every at, generator in generators {
    is_just(generator, factor.items, numbered[at]) and permutes(numbered[at], group.degree)
  }

  claim every generator in generators { factor.owns(generator) }
  claim factor.is_made_by(generators)

  items = factor.items
  prove every at, generator in generators { factor.owns(generator) } by {
    generated.has_generator(group, numbered[at])
  }

  has_this_recipe(generators, items, unmoved(items.size), Recipe<T> { steps: [] })
  prove every so_far: Images {
    every at, images in numbered {
      if group.has(so_far) and has_recipe(generators, items, so_far) {
        has_recipe(generators, items, product(so_far, images))
      }
    }
  } by {
    one_more_step(generators, items, so_far, generators[at], images)
  }

  prove every element: Images {
    if group.has(element) { has_recipe(generators, items, element) }
  } by {
    generated.holds_throughout(group, element, other => has_recipe(generators, items, other))
  }
}

pub proof fn numbers_tell_parts_apart<T: Ordered + Key + Copy + Owned>(
  factor: Factor<T>,
  a: Permutation<T>,
  b: Permutation<T>,
) {
  require factor.allows(a), factor.allows(b)
  claim is_below(factor.numbers_for(a), factor.limits())
  claim if factor.numbers_for(a) == factor.numbers_for(b) {
    every item in factor.items { a.apply(item) == b.apply(item) }
  }

  numbers_tell_elements_apart(factor.chain, images_of(factor.items, a), images_of(factor.items, b))
}

// An element fills the factor's items from among themselves, which leaves no room for another.
proof fn lets_nothing_in<T: Ordered + Key + Copy + Owned>(
  factor: Factor<T>,
  element: Permutation<T>,
  item: T,
) {
  require factor.allows(element), factor.items.has(element.apply(item))
  claim factor.items.has(item)

  numbered = images_of(factor.items, element)
  images.inverse_undoes(numbered, factor.items.size)
}

pub proof fn inherits_commuting<T: Ordered + Key + Copy + Owned>(
  factor: Factor<T>,
  generators: [Permutation<T>],
) {
  require factor.is_made_by(generators), commute_with_each(generators, generators)
  claim factor.has_commuting_elements()

  group = factor.chain.group()
  prove every first in group.generators {
    every second in group.generators { product(first, second) == product(second, first) }
  } by {
    generated.has_generator(group, first)
    generated.has_generator(group, second)
    made_images_commute(generators, factor.items, first, second)
  }
}

proof fn made_images_commute<T: Ordered + Key + Copy + Owned>(
  generators: [Permutation<T>],
  items: [T],
  first: [Point],
  second: [Point],
) {
  require is_rising(items), commute_with_each(generators, generators)
  require has_recipe(generators, items, first), has_recipe(generators, items, second)
  require permutes(first, items.size), permutes(second, items.size)
  claim product(first, second) == product(second, first)

  prove every one: Recipe<T> {
    every other: Recipe<T> {
      if one.uses_only(generators)
          and other.uses_only(generators)
          and is_recipe_for(one.steps, items, first)
          and is_recipe_for(other.steps, items, second) {
        product(first, second) == product(second, first)
      }
    }
  } by {
    prove every at, item in items { second[first[at]] == first[second[at]] } by {
      steps_commute(one.steps, other.steps, item)
    }
  }
}
