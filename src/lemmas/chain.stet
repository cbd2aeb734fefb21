// What stays true while a chain is built.

part of chain

// The element belongs at this depth, since it's in the level above and fixes that one's base.
spec fn Chain.can_take(self, depth: Int, element: [Point]) -> Bool {
  permutes(element, @degree)
    and if @levels.get(depth - 1) is some(above) { above.fixes_base(element) } else { true }
}

spec fn Chain.keeps_bases(self, earlier: Chain) -> Bool {
  @degree == earlier.degree
    and earlier.levels.size <= @levels.size
    and every at, level in earlier.levels { @levels[at].orbit.base == level.orbit.base }
}

spec fn Chain.differs_only_at(self, earlier: Chain, depth: Int) -> Bool {
  @keeps_bases(earlier)
    and @levels.size <= max(earlier.levels.size, depth + 1)
    and every at, level in earlier.levels { at == depth or identical(@levels[at], level) }
}

// What's left of an element is it times a member of the group, which changes neither whether a
// larger group has it, nor whether it moves a point that the group fixes.
spec fn is_divided(element: [Point], left: [Point], group: Generated) -> Bool {
  permutes(element, group.degree)
    and permutes(left, group.degree)
    and (every bound: Generated {
      if group.is_within(bound) { bound.has(left) == bound.has(element) }
    })
    and every point in 0..group.degree {
      if group.fixes(point) and element[point] == point { left[point] == point }
    }
}

proof fn divides_further(element: [Point], left: [Point], member: [Point], group: Generated) {
  require is_divided(element, left, group), group.has(member)
  claim is_divided(element, product(left, member), group)

  prove every bound: Generated {
    if group.is_within(bound) { bound.has(product(left, member)) == bound.has(left) }
  } by {
    generated.has_either_or_neither(bound, left, member)
  }

  prove every point in 0..group.degree {
    if group.fixes(point) { member[point] == point }
  } by {
    generated.element_fixes(group, member, point)
  }
}
