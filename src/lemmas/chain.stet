// What stays true while a chain is built.

part of chain

// The element belongs at this depth, since it's in the level above and fixes that one's base.
spec fn Chain.can_take(self, depth: Int, element: [Point]) -> Bool {
  permutes(element, @degree)
    and if @levels.get(depth - 1) is some(above) { above.fixes_base(element) } else { true }
}

spec fn Chain.keeps_bases(self, earlier: Chain) -> Bool {
  @degree == earlier.degree
    and earlier.levels.size <= @levels.size
    and every at, level in earlier.levels { @levels[at].orbit.base == level.orbit.base }
}

// Only the level at this depth has changed, and it has forgotten nothing that it tried.
spec fn Chain.differs_only_at(self, earlier: Chain, depth: Int) -> Bool {
  @keeps_bases(earlier)
    and @levels.size <= max(earlier.levels.size, depth + 1)
    and (every at, level in earlier.levels { at == depth or identical(@levels[at], level) })
    and (@has_kept_tries_at(depth) or not earlier.has_kept_tries_at(depth))
}

// Each Schreier generator that a level has returned is in the group below it.
spec fn Chain.has_kept_tries(self) -> Bool {
  every depth in 0..@levels.size { @has_kept_tries_at(depth) }
}

spec fn Chain.has_kept_tries_at(self, depth: Int) -> Bool {
  level = @levels.get(depth) else return true
  level.has_tried_only(@group_at(depth + 1))
}

// What's left of an element is it times a member of the group, which changes neither whether a
// larger group has it, nor whether it moves a point that the group fixes.
spec fn is_divided(element: [Point], left: [Point], group: Generated) -> Bool {
  permutes(element, group.degree)
    and permutes(left, group.degree)
    and (every bound: Generated {
      if group.is_within(bound) { bound.has(left) == bound.has(element) }
    })
    and every point in 0..group.degree {
      if group.fixes(point) and element[point] == point { left[point] == point }
    }
}

proof fn divides_further(element: [Point], left: [Point], member: [Point], group: Generated) {
  require is_divided(element, left, group), group.has(member)
  claim is_divided(element, product(left, member), group)

  prove every bound: Generated {
    if group.is_within(bound) { bound.has(product(left, member)) == bound.has(left) }
  } by {
    generated.has_either_or_neither(bound, left, member)
  }

  prove every point in 0..group.degree {
    if group.fixes(point) { member[point] == point }
  } by {
    generated.element_fixes(group, member, point)
  }
}

proof fn empty_levels_are_complete(chain: Chain) {
  require every level in chain.levels { level.group().generators.is_empty() }
  claim chain.is_complete() and chain.has_kept_tries()
}

// If these points are a complete chain's first bases, the rest of it has just what fixes them.
proof fn below_bases_is_stabiliser(chain: Chain, points: [Point]) {
  require chain.is_complete(), points.size <= chain.levels.size
  require every at, point in points { chain.levels[at].orbit.base == point }
  claim chain.group_at(points.size).is_stabiliser(chain.group(), points)

  if points.last() is some(base) {
    below = chain.group_at(points.size)
    below_bases_is_stabiliser(chain, points[..points.size - 1])
    prove every element: Images {
      if below.has(element) { element[base] == base }
    } by {
      generated.element_fixes(below, element, base)
    }
  }
}

// It takes each stray from its home to where it is.
spec fn scatters(scramble: [Point], strays: [Stray], degree: Int) -> Bool {
  permutes(scramble, degree) and every stray in strays { scramble.get(stray.home) == stray.place }
}

// However the group might have scattered the strays, the subgroup can undo what this element
// doesn't.
spec fn is_on_course(
  element: [Point],
  group: Generated,
  subgroup: Generated,
  strays: [Stray],
) -> Bool {
  every scramble: Images {
    if group.has(scramble) and scatters(scramble, strays, group.degree) {
      subgroup.has(product(scramble, element))
    }
  }
}

proof fn starts_on_course(group: Generated, strays: [Stray]) {
  claim is_on_course(unmoved(group.degree), group, group, strays)

  claim every element: Images {
    if group.has(element) and brings_home(element, strays) {
      group.has(inverse_of(element)) and scatters(inverse_of(element), strays, group.degree)
    }
  } by {
    generated.has_inverse(group, element)
  }
}
