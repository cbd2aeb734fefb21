// Narrowing two permutations and then composing them is the same as narrowing their product. So the
// narrowed generators make just the narrowed elements.

part of recipe

pub proof fn parts_make_narrowed_elements<T: Ordered + Key + Copy + Owned>(
  generators: [Permutation<T>],
  parts: [Permutation<T>],
  items: [T],
  chosen: Set<T>,
  others: Set<T>,
  candidate: Permutation<T>,
) {
  require are_parts_of(parts, generators, items), make_only_moves_of(generators, chosen, others)
  claim can_make(parts, candidate) == any element: Permutation<T> {
    can_make(generators, element) and candidate.is_narrowed_from(element, items)
  }

  prove every recipe: Recipe<T> {
    if recipe.makes(parts, candidate) {
      any element: Permutation<T> {
        can_make(generators, element) and candidate.is_narrowed_from(element, items)
      }
    }
  } by {
    has_whole_element(generators, parts, items, chosen, others, recipe.steps)
  }

  prove every element: Permutation<T> {
    every recipe: Recipe<T> {
      if recipe.makes(generators, element) and candidate.is_narrowed_from(element, items) {
        can_make(parts, candidate)
      }
    }
  } by {
    has_narrow_recipe(generators, parts, items, recipe.steps)
  }
}

// The parts are the generators, narrowed, though any that does nothing may be left out.
pub spec fn are_parts_of<T: Ordered + Key + Copy + Owned>(
  parts: [Permutation<T>],
  generators: [Permutation<T>],
  items: [T],
) -> Bool {
  (every generator in generators { generator.keeps_to(items) })
    and (every part in parts {
      any generator in generators { part.is_narrowed_from(generator, items) }
    })
    and every generator in generators {
      (every item in items { generator.apply(item) == item })
        or any part in parts { part.is_narrowed_from(generator, items) }
    }
}

pub spec fn make_only_moves_of<T: Ordered + Key + Copy + Owned>(
  generators: [Permutation<T>],
  chosen: Set<T>,
  others: Set<T>,
) -> Bool {
  every element: Permutation<T> {
    if can_make(generators, element) { element.moves_only(chosen, others) }
  }
}

// They do to the items what the whole steps do, and move nothing else.
spec fn are_narrowed_steps<T: Ordered + Key + Copy + Owned>(
  steps: [Permutation<T>],
  whole: [Permutation<T>],
  items: [T],
) -> Bool {
  (every item in items { items.has(image_after(whole, item)) }) and every item: T {
    image_after(steps, item) == if items.has(item) { image_after(whole, item) } else { item }
  }
}

spec fn can_narrow<T: Ordered + Key + Copy + Owned>(
  parts: [Permutation<T>],
  whole: [Permutation<T>],
  items: [T],
) -> Bool {
  any recipe: Recipe<T> {
    recipe.uses_only(parts) and are_narrowed_steps(recipe.steps, whole, items)
  }
}

proof fn has_narrow_recipe<T: Ordered + Key + Copy + Owned>(
  generators: [Permutation<T>],
  parts: [Permutation<T>],
  items: [T],
  whole: [Permutation<T>],
) {
  require are_parts_of(parts, generators, items), every step in whole { generators.has(step) }
  claim can_narrow(parts, whole, items)

  if whole.last() is some(last) {
    start = whole[..whole.size - 1]
    has_narrow_recipe(generators, parts, items, start)
    prove every recipe: Recipe<T> {
      if recipe.uses_only(parts) and are_narrowed_steps(recipe.steps, start, items) {
        can_narrow(parts, whole, items)
      }
    } by {
      if every item in items { last.apply(item) == item } {
        prove are_narrowed_steps(recipe.steps, whole, items)
      }

      prove every part in parts {
        if part.is_narrowed_from(last, items) { can_narrow(parts, whole, items) }
      } by {
        longer = Recipe<T> { steps: recipe.steps + [part] }
        prove every item: T {
          image_after(longer.steps, item) == part.apply(image_after(recipe.steps, item))
        }

        prove longer.uses_only(parts) and are_narrowed_steps(longer.steps, whole, items)
      }
    }
  } else {
    empty = Recipe<T> { steps: [] }
    prove empty.uses_only(parts) and are_narrowed_steps(empty.steps, whole, items)
  }
}

// The steps make this element, narrowed.
spec fn is_part_of<T: Ordered + Key + Copy + Owned>(
  steps: [Permutation<T>],
  element: Permutation<T>,
  items: [T],
) -> Bool {
  element.keeps_to(items) and every item: T {
    image_after(steps, item) == if items.has(item) { element.apply(item) } else { item }
  }
}

spec fn can_widen<T: Ordered + Key + Copy + Owned>(
  generators: [Permutation<T>],
  steps: [Permutation<T>],
  items: [T],
) -> Bool {
  any element: Permutation<T> {
    can_make(generators, element) and is_part_of(steps, element, items)
  }
}

proof fn has_whole_element<T: Ordered + Key + Copy + Owned>(
  generators: [Permutation<T>],
  parts: [Permutation<T>],
  items: [T],
  chosen: Set<T>,
  others: Set<T>,
  steps: [Permutation<T>],
) {
  require are_parts_of(parts, generators, items), make_only_moves_of(generators, chosen, others)
  require every step in steps { parts.has(step) }
  claim can_widen(generators, steps, items)

  if steps.last() is some(last) {
    start = steps[..steps.size - 1]
    has_whole_element(generators, parts, items, chosen, others, start)
    prove every element: Permutation<T> {
      every generator in generators {
        if can_make(generators, element)
            and is_part_of(start, element, items)
            and last.is_narrowed_from(generator, items) {
          can_widen(generators, steps, items)
        }
      }
    } by {
      prove Recipe<T> { steps: [generator] }.makes(generators, generator)
      permutation.product_exists(element, generator, chosen, others)
      prove every both: Permutation<T> {
        if both.is_product_of(element, generator) { can_widen(generators, steps, items) }
      } by {
        can_make_product(generators, element, generator, both)
        prove is_part_of(steps, both, items)
      }
    }
  } else {
    unmoved = Permutation<T>.identity()
    prove Recipe<T> { steps: [] }.makes(generators, unmoved)
  }
}
