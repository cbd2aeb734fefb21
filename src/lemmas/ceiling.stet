// A level that has reached its ceiling is complete, whatever Schreier generators it has left.

part of chain

spec fn Chain.lengths_from(self, depth: Int) -> [Size] {
  require 0 <= depth <= @levels.size

  @levels[depth..].map(level => level.orbit.points.size)
}

spec fn moves_only(element: [Point], movable: [Int]) -> Bool {
  every point, image in element { image == point or movable.has(point) }
}

spec fn all_move_only(group: Generated, movable: [Int]) -> Bool {
  every element: Images {
    if group.has(element) { moves_only(element, movable) }
  }
}

// The count has to come down to this. With two points left, the only even order is the identity.
spec fn last_factor(is_even_only: Bool) -> Int {
  if is_even_only { 2 } else { 1 }
}

spec fn all_are_even(group: Generated) -> Bool {
  every element: Images {
    if group.has(element) { is_even(element) }
  }
}

proof fn elements_are_like_generators(group: Generated) {
  claim all_move_only(group, group.moved_points())
  claim if has_only_even_generators(group) { all_are_even(group) }

  prove every element: Images {
    every point in 0..group.degree {
      if group.has(element) and group.fixes(point) { element[point] == point }
    }
  } by {
    generated.element_fixes(group, element, point)
  }

  prove every element: Images {
    if has_only_even_generators(group) and group.has(element) { is_even(element) }
  } by {
    parity.element_is_even(group, element)
  }
}

proof fn has_each_order(chain: Chain, element: [Point]) {
  spec group = chain.group()

  require has_every_order(group, chain.limits()), permutes(element, chain.degree)
  require every point, image in element { image == point or not group.fixes(point) }
  require is_even(element) or not has_only_even_generators(group)

  claim group.has(element)

  moved = group.moved_points()
  elements_are_like_generators(group)
  level_has_it(chain, 0, moved, moved.size, has_only_even_generators(group), element)
}

proof fn ceiling_is_enough(chain: Chain, depth: Int) {
  require 0 <= depth < chain.levels.size,
    is_at_ceiling(chain.group_at(depth), chain.lengths_from(depth))
  claim chain.is_complete_at(depth)

  level = chain.levels[depth]
  group = level.group()
  moved = group.moved_points()
  is_even_only = has_only_even_generators(group)
  elements_are_like_generators(group)
  generated.has_unmoved(chain.group_at(depth + 1))
  prove every element: Images {
    if level.fixes_base(element) { chain.group_at(depth + 1).has(element) }
  } by {
    if group.is_abelian() and level.orbit.points.size == moved.size {
      abelian_has_no_stabiliser(level, element)
    } else {
      next_level_has_it(chain, depth, moved, moved.size, is_even_only, element)
    }
  }
}

// An orbit of several points is among those that can move. If it's as long, it has them all.
proof fn orbit_is_movable(level: Level, movable: [Int]) {
  require all_move_only(level.group(), movable), level.orbit.points.size > 1
  claim level.orbit.points.size <= movable.size and movable.has(level.orbit.base)
  claim if level.orbit.points.size == movable.size {
    every point in movable {
      any found in level.orbit.points { found == point }
    }
  }

  orbit = level.orbit
  other = if orbit.points[0] == orbit.base { orbit.points[1] } else { orbit.points[0] }
  images.images_differ(orbit.ways_home[other], orbit.degree(), other, orbit.base)
  prove moves_only(orbit.ways_home[other], movable)
  prove every point in orbit.points {
    moves_only(orbit.ways_home[point], movable) and movable.has(point)
  }

  pigeonhole(orbit.points, point => Int(point), movable)
}

// An element that fixes the base commutes with each way home, and so fixes the whole orbit.
proof fn abelian_has_no_stabiliser(level: Level, element: [Point]) {
  spec moved = level.group().moved_points()

  require level.group().is_abelian(), level.orbit.points.size == moved.size
  require all_move_only(level.group(), moved), level.fixes_base(element)

  claim element == unmoved(level.orbit.degree())

  group = level.group()
  if moved.size == 1 {
    too_few_to_move(element, group.degree, moved, false)
    return
  }

  orbit_is_movable(level, moved)

  // The generators commute with each other, and so with whatever they make.
  prove every generator in group.generators {
    product(generator, element) == product(element, generator)
  }

  prove every point in level.orbit.points { element[point] == point } by {
    way_home = level.orbit.ways_home[point]
    generated.element_commutes(group, way_home, element)
    images.images_differ(way_home, group.degree, point, element[point])
  }
}

proof fn too_few_to_move(element: [Point], degree: Int, movable: [Int], is_even_only: Bool) {
  require permutes(element, degree), moves_only(element, movable)
  require movable.size <= last_factor(is_even_only), is_even(element) or not is_even_only
  claim element == unmoved(degree)

  prove every point in 0..degree { element[point] == point } by {
    image = Int(element[point])
    images.images_differ(element, degree, image, element[image])
    parity.one_swap_is_odd(element, degree, min(point, image), max(point, image))
  }
}

// No orbit is longer than the points that can move, so a count that starts above them stays there.
proof fn count_is_stuck(chain: Chain, depth: Int, movable: [Int], factor: Int) {
  require 0 <= depth <= chain.levels.size, all_move_only(chain.group_at(depth), movable)
  require factor > 1, factor > movable.size
  decreases chain.levels.size - depth
  claim factor_left(factor, chain.lengths_from(depth)) == factor

  if chain.levels.get(depth) is some(level) {
    if level.orbit.points.size > 1 { orbit_is_movable(level, movable) }
    count_is_stuck(chain, depth + 1, movable, factor)
  }
}

// The levels from `depth` on move only these points, and their orbits count down from `factor` far
// enough for every order of them. The element is one of those orders.
spec fn is_counted(
  chain: Chain,
  depth: Int,
  movable: [Int],
  factor: Int,
  is_even_only: Bool,
  element: [Point],
) -> Bool {
  0 <= depth <= chain.levels.size
    and movable.size <= factor
    and factor_left(factor, chain.lengths_from(depth)) <= last_factor(is_even_only)
    and all_move_only(chain.group_at(depth), movable)
    and permutes(element, chain.degree)
    and moves_only(element, movable)
    and (not is_even_only or (all_are_even(chain.group_at(depth)) and is_even(element)))
}

// The levels below can't move the base.
proof fn base_is_spent(chain: Chain, depth: Int, movable: [Int]) {
  require 0 <= depth < chain.levels.size, all_move_only(chain.group_at(depth), movable)

  spec base = chain.levels[depth].orbit.base
  spec rest = movable.filter(point => point != base)
  claim all_move_only(chain.group_at(depth + 1), rest)
  claim rest.size <= movable.size - Int(movable.has(base))
  claim chain.lengths_from(depth)[1..] == chain.lengths_from(depth + 1)

  prove every element: Images {
    if chain.group_at(depth + 1).has(element) { element[base] == base }
  } by {
    generated.element_fixes(chain.group_at(depth + 1), element, base)
  }
}

proof fn next_level_has_it(
  chain: Chain,
  depth: Int,
  movable: [Int],
  factor: Int,
  is_even_only: Bool,
  element: [Point],
) {
  require is_counted(chain, depth, movable, factor, is_even_only, element),
    depth < chain.levels.size
  require element[chain.levels[depth].orbit.base] == chain.levels[depth].orbit.base
  decreases (chain.levels.size - depth, 0)
  claim chain.group_at(depth + 1).has(element)

  if movable.size <= last_factor(is_even_only) {
    too_few_to_move(element, chain.degree, movable, is_even_only)
    generated.has_unmoved(chain.group_at(depth + 1))
    return
  }

  level = chain.levels[depth]
  is_whole = level.orbit.points.size == factor
  if is_whole { orbit_is_movable(level, movable) }
  base_is_spent(chain, depth, movable)
  rest = movable.filter(point => point != level.orbit.base)
  level_has_it(chain, depth + 1, rest, factor - Int(is_whole), is_even_only, element)
}

proof fn level_has_it(
  chain: Chain,
  depth: Int,
  movable: [Int],
  factor: Int,
  is_even_only: Bool,
  element: [Point],
) {
  require is_counted(chain, depth, movable, factor, is_even_only, element)
  decreases (chain.levels.size - depth, 1)
  claim chain.group_at(depth).has(element)

  if movable.size <= last_factor(is_even_only) {
    too_few_to_move(element, chain.degree, movable, is_even_only)
    generated.has_unmoved(chain.group_at(depth))
    return
  }

  level = chain.levels[depth]
  base = level.orbit.base
  if element[base] == base {
    next_level_has_it(chain, depth, movable, factor, is_even_only, element)
    return
  }

  // The base can move, so the count only goes on if its orbit has every point that can.
  if level.orbit.points.size != factor {
    base_is_spent(chain, depth, movable)
    count_is_stuck(chain, depth + 1, movable.filter(point => point != base), factor)
  }

  orbit_is_movable(level, movable)
  images.images_differ(element, chain.degree, base, element[base])
  prove level.orbit.points.has(element[base])
  way_home = level.orbit.ways_home[element[base]]
  prove moves_only(way_home, movable)
  parity.parities_add(element, way_home, chain.degree, 0)
  next_level_has_it(chain, depth, movable, factor, is_even_only, product(element, way_home))
  generated.has_either_or_neither(level.group(), element, way_home)
}
