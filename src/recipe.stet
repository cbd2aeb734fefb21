// What it means for generators to make a permutation of items. The claims about groups are stated
// in these terms, and none of this is compiled.

import ./permutation { Permutation }

// Permutations to apply one after another.
pub spec data Recipe<T: Ordered + Key + Copy + Owned> { steps: List<Permutation<T>> }

// Some of the generators, in some order and each as often as it's wanted, send every item where the
// candidate does.
pub spec fn can_make<T: Ordered + Key + Copy + Owned>(
  generators: [Permutation<T>],
  candidate: Permutation<T>,
) -> Bool {
  any recipe: Recipe<T> { recipe.makes(generators, candidate) }
}

pub spec fn Recipe.makes(self, generators: [Permutation<T>], candidate: Permutation<T>) -> Bool {
  @uses_only(generators) and every item: T { image_after(@steps, item) == candidate.apply(item) }
}

pub spec fn Recipe.uses_only(self, generators: [Permutation<T>]) -> Bool {
  every step in @steps { generators.has(step) }
}

pub spec fn image_after<T: Ordered + Key + Copy + Owned>(steps: [Permutation<T>], item: T) -> T {
  last = steps.last() else return item
  last.apply(image_after(steps[..steps.size - 1], item))
}

pub proof fn one_then_the_other<T: Ordered + Key + Copy + Owned>(
  first: [Permutation<T>],
  second: [Permutation<T>],
  item: T,
) {
  claim image_after(first + second, item) == image_after(second, image_after(first, item))

  if second.size > 0 { one_then_the_other(first, second[..second.size - 1], item) }
}

pub proof fn can_make_product<T: Ordered + Key + Copy + Owned>(
  generators: [Permutation<T>],
  first: Permutation<T>,
  second: Permutation<T>,
  both: Permutation<T>,
) {
  require can_make(generators, first), can_make(generators, second)
  require every item: T { both.apply(item) == second.apply(first.apply(item)) }
  claim can_make(generators, both)

  prove every start: Recipe<T> {
    every end: Recipe<T> {
      if start.makes(generators, first) and end.makes(generators, second) {
        can_make(generators, both)
      }
    }
  } by {
    whole = Recipe<T> { steps: start.steps + end.steps }
    prove every item: T { image_after(whole.steps, item) == both.apply(item) } by {
      one_then_the_other(start.steps, end.steps, item)
    }
  }
}

// Each of the first does the same before or after each of the second.
pub spec fn commute_with_each<T: Ordered + Key + Copy + Owned>(
  first: [Permutation<T>],
  second: [Permutation<T>],
) -> Bool {
  every one in first {
    every other in second { one.commutes_with(other) }
  }
}

pub proof fn steps_commute<T: Ordered + Key + Copy + Owned>(
  first: [Permutation<T>],
  second: [Permutation<T>],
  item: T,
) {
  require commute_with_each(first, second)
  claim image_after(second, image_after(first, item))
    == image_after(first, image_after(second, item))

  if first.last() is some(last) {
    start = first[..first.size - 1]
    steps_commute(start, second, item)
    commutes_with_steps(last, second, image_after(start, item))
  }
}

proof fn commutes_with_steps<T: Ordered + Key + Copy + Owned>(
  one: Permutation<T>,
  steps: [Permutation<T>],
  item: T,
) {
  require every step in steps { one.commutes_with(step) }
  claim image_after(steps, one.apply(item)) == one.apply(image_after(steps, item))

  if steps.size > 0 { commutes_with_steps(one, steps[..steps.size - 1], item) }
}
