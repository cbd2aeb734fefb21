// What some generators can make is a group, and is the least one that has them.

part of generated

pub proof fn has_what_it_spells(group: Generated, spelling: Spelling, element: [Point]) {
  require group.spells(spelling.letters, element)
  claim group.has(element)
}

pub proof fn has_unmoved(group: Generated) {
  require 0 <= group.degree <= max_degree
  claim group.has(unmoved(group.degree))
}

pub proof fn has_generator(group: Generated, generator: [Point]) {
  require group.generators.has(generator), permutes(generator, group.degree)
  claim group.has(generator)

  images.unmoved_changes_nothing(generator, group.degree)
  has_what_it_spells(group, Spelling { letters: [generator] }, generator)
}

// Induction: what's true of the identity, and stays true after each generator, is true of them all.
pub proof fn holds_throughout(group: Generated, element: [Point], holds: fn([Point]) -> Bool) {
  require group.has(element), holds(unmoved(group.degree))
  require every so_far: Images {
    every generator in group.generators {
      if group.has(so_far) and holds(so_far) and permutes(generator, group.degree) {
        holds(product(so_far, generator))
      }
    }
  }

  claim holds(element)

  prove every spelling: Spelling {
    if group.spells(spelling.letters, element) { holds(element) }
  } by {
    holds_of_spelling(group, spelling.letters, holds)
  }
}

proof fn holds_of_spelling(group: Generated, letters: [Images], holds: fn([Point]) -> Bool) {
  require group.spells(letters, spelled_by(letters, group.degree)), holds(unmoved(group.degree))
  require every so_far: Images {
    every generator in group.generators {
      if group.has(so_far) and holds(so_far) and permutes(generator, group.degree) {
        holds(product(so_far, generator))
      }
    }
  }

  claim holds(spelled_by(letters, group.degree))

  if letters.size > 0 {
    start = letters[..letters.size - 1]
    has_what_it_spells(group, Spelling { letters: start }, spelled_by(start, group.degree))
    holds_of_spelling(group, start, holds)
  }
}

pub proof fn has_one_more(group: Generated, element: [Point], generator: [Point]) {
  require group.has(element), group.generators.has(generator), permutes(generator, group.degree)
  claim group.has(product(element, generator))

  prove every spelling: Spelling {
    if group.spells(spelling.letters, element) { group.has(product(element, generator)) }
  } by {
    has_what_it_spells(
      group,
      Spelling { letters: spelling.letters + [generator] },
      product(element, generator),
    )
  }
}

pub proof fn has_product(group: Generated, first: [Point], second: [Point]) {
  require group.has(first), group.has(second)
  claim group.has(product(first, second))

  prove every so_far: Images {
    every generator in group.generators {
      if group.has(so_far)
          and group.has(product(first, so_far))
          and permutes(generator, group.degree) {
        group.has(product(first, product(so_far, generator)))
      }
    }
  } by {
    has_one_more(group, product(first, so_far), generator)
    images.regroup(first, so_far, generator, group.degree)
  }

  holds_throughout(group, second, element => group.has(product(first, element)))
}

// A group that has some generators has all that they can make.
pub proof fn is_subgroup(subgroup: Generated, group: Generated) {
  require subgroup.degree == group.degree,
    every generator in subgroup.generators { group.has(generator) }
  claim subgroup.is_within(group)

  prove every element: Images {
    if subgroup.has(element) { group.has(element) }
  } by {
    has_subgroup(group, subgroup, element)
  }
}

proof fn has_subgroup(group: Generated, subgroup: Generated, element: [Point]) {
  require subgroup.degree == group.degree, subgroup.has(element)
  require every generator in subgroup.generators { group.has(generator) }
  claim group.has(element)

  has_unmoved(group)
  prove every so_far: Images {
    every generator in subgroup.generators {
      if group.has(so_far) { group.has(product(so_far, generator)) }
    }
  } by {
    has_product(group, so_far, generator)
  }

  holds_throughout(subgroup, element, other => group.has(other))
}

pub proof fn none_make_only_unmoved(group: Generated) {
  require group.generators.is_empty()
  claim every element: Images {
    if group.has(element) { element == unmoved(group.degree) }
  }
}

// More generators can make all that fewer could.
pub proof fn has_after_joining(group: Generated, more: [Images], element: [Point]) {
  require group.has(element)
  claim group.joined_by(more).has(element)
}

pub proof fn joining_grows(group: Generated, element: [Point]) {
  require permutes(element, group.degree)
  require every generator in group.generators { permutes(generator, group.degree) }

  spec larger = group.joined_by([element])
  claim larger.has_grown_from(group, [element])

  has_generator(larger, element)
  prove every other: Images {
    if group.has(other) { larger.has(other) }
  } by {
    has_after_joining(group, [element], other)
  }

  prove every generator in group.generators { group.has(generator) }

  prove every bound: Generated {
    if group.is_within(bound) and bound.has(element) { larger.is_within(bound) }
  } by {
    is_subgroup(larger, bound)
  }
}

// A product with one of a group's elements is in the group just when its other factor is.
pub proof fn has_either_or_neither(group: Generated, first: [Point], second: [Point]) {
  require permutes(first, group.degree), group.has(second)
  claim group.has(product(first, second)) == group.has(first)

  if group.has(first) { has_product(group, first, second) }
  if group.has(product(first, second)) {
    has_inverse(group, second)
    images.cancel(first, second, group.degree)
  }
}

pub proof fn element_keeps_to(group: Generated, element: [Point], points: [Point]) {
  require group.has(element), every point in points { point < group.degree }
  require every generator in group.generators { keeps_to(generator, points) }
  claim keeps_to(element, points)

  holds_throughout(group, element, other => keeps_to(other, points))
}

pub proof fn element_commutes(group: Generated, element: [Point], other: [Point]) {
  require group.has(element), permutes(other, group.degree), group.commutes_with(other)
  claim product(element, other) == product(other, element)

  prove every so_far: Images {
    every generator in group.generators {
      if group.has(so_far)
          and permutes(generator, group.degree)
          and product(so_far, other) == product(other, so_far) {
        product(product(so_far, generator), other) == product(other, product(so_far, generator))
      }
    }
  } by {
    images.regroup(so_far, generator, other, group.degree)
    images.regroup(so_far, other, generator, group.degree)
    images.regroup(other, so_far, generator, group.degree)
  }

  holds_throughout(group, element, each => product(each, other) == product(other, each))
}

pub proof fn element_fixes(group: Generated, element: [Point], point: Int) {
  require group.has(element), group.fixes(point), 0 <= point < group.degree
  claim element[point] == point

  holds_throughout(group, element, other => other.get(point) == point)
}

// A spelling has no inverses, but needs none, since some power of each element undoes it.
pub proof fn has_inverse(group: Generated, element: [Point]) {
  require group.has(element)
  claim group.has(inverse_of(element))

  has_inverse_from(group, element, 0)
}

// Some power of the element fixes one more point, and the inverse can be made from that power's.
proof fn has_inverse_from(group: Generated, element: [Point], point: Int) {
  require group.has(element), 0 <= point <= group.degree
  require every fixed in 0..point { element[fixed] == fixed }
  decreases group.degree - point
  claim group.has(inverse_of(element))

  degree = group.degree
  if point == degree { return }

  comes_back(element, degree, point)
  prove every count in 1..degree + 1 {
    if power(element, count)[point] == point { group.has(inverse_of(element)) }
  } by {
    whole = power(element, count)
    all_but_one = power(element, count - 1)
    has_power(group, element, count - 1)
    has_inverse_from(group, whole, point + 1)
    has_product(group, inverse_of(whole), all_but_one)
    images.inverse_undoes(whole, degree)
    images.inverse_undoes(element, degree)
    images.regroup(inverse_of(whole), all_but_one, element, degree)
    images.cancel(product(inverse_of(whole), all_but_one), element, degree)
    images.unmoved_changes_nothing(inverse_of(element), degree)
  }
}

spec fn power(element: [Point], count: Int) -> [Point] {
  claim if permutes(element, element.size) { permutes(result, element.size) }

  if count <= 0 { unmoved(element.size) } else { product(power(element, count - 1), element) }
}

proof fn has_power(group: Generated, element: [Point], count: Int) {
  require group.has(element)
  claim group.has(power(element, count))
  claim every point in 0..group.degree {
    if element[point] == point { power(element, count)[point] == point }
  }

  if count <= 0 {
    has_unmoved(group)
  } else {
    has_power(group, element, count - 1)
    has_product(group, power(element, count - 1), element)
  }
}

// A point that never came back would visit more points than there are.
proof fn comes_back(element: [Point], degree: Int, point: Int) {
  require permutes(element, degree), 0 <= point < degree
  claim any count in 1..degree + 1 { power(element, count)[point] == point }

  if every count in 1..degree + 1 { power(element, count)[point] != point } {
    prove every later in 0..degree + 1 {
      every earlier in 0..later {
        power(element, earlier)[point] != power(element, later)[point]
      }
    }

    pigeonhole_in_range(
      range_list(0, degree + 1),
      count => power(element, count).get(point) else 0,
      0,
      degree,
    )
  }
}
