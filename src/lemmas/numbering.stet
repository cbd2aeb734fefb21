// Each element of a complete chain is picked by just one list of numbers.

part of chain

// The product of the ways home that the numbers pick, from this depth on.
spec fn Chain.picked(self, depth: Int, numbers: [Size]) -> [Point] {
  decreases @levels.size - depth
  claim permutes(result, @degree)

  level = @levels.get(depth) else return unmoved(@degree)
  point = level.orbit.points.get(numbers.get(depth) else 0) else level.orbit.base
  product(level.orbit.ways_home[point], @picked(depth + 1, numbers))
}

// The later ways home fix this base, so the first is from the point that the element sends to it.
spec fn Chain.numbers_from(self, depth: Int, element: [Point]) -> [Size] {
  decreases @levels.size - depth

  level = @levels.get(depth) else return []
  number = first_number(level, element)
  [number] + @numbers_from(depth + 1, past_way_home(level, number, element))
}

spec fn first_number(level: Level, element: [Point]) -> Size {
  claim result < level.orbit.points.size

  level.orbit.points.find_where(point => element.get(point) == level.orbit.base) else 0
}

// What the element does after this way home.
spec fn past_way_home(level: Level, number: Size, element: [Point]) -> [Point] {
  require number < level.orbit.points.size

  product(inverse_of(level.orbit.ways_home[level.orbit.points[number]]), element)
}

proof fn picked_has_its_numbers(chain: Chain, depth: Int, numbers: [Size]) {
  require 0 <= depth <= chain.levels.size, is_below(numbers, chain.limits())
  decreases chain.levels.size - depth

  spec element = chain.picked(depth, numbers)
  claim chain.group_at(depth).has(element)
    and chain.numbers_from(depth, element) == numbers[depth..]

  if depth == chain.levels.size { return }

  level = chain.levels[depth]
  point = level.orbit.points[numbers[depth]]
  way_home = level.orbit.ways_home[point]
  rest = chain.picked(depth + 1, numbers)
  picked_has_its_numbers(chain, depth + 1, numbers)
  generated.has_product(level.group(), way_home, rest)
  generated.element_fixes(chain.group_at(depth + 1), rest, level.orbit.base)
  images.images_differ(
    element,
    chain.degree,
    point,
    level.orbit.points[first_number(level, element)],
  )
  prove first_number(level, element) == numbers[depth]
  images.inverse_undoes(way_home, chain.degree)
  prove past_way_home(level, numbers[depth], element) == rest
}

// An element is a way home, followed by an element that fixes the base.
proof fn splits_at_its_way_home(level: Level, element: [Point]) {
  require level.group().has(element)

  spec number = first_number(level, element)
  spec way_home = level.orbit.ways_home[level.orbit.points[number]]
  spec rest = past_way_home(level, number, element)
  claim level.fixes_base(rest) and product(way_home, rest) == element

  generated.has_inverse(level.group(), element)
  goes_home(level, inverse_of(element))
  images.inverse_undoes(element, level.orbit.degree())
  images.inverse_undoes(way_home, level.orbit.degree())
  prove element[level.orbit.points[number]] == level.orbit.base
  generated.has_inverse(level.group(), way_home)
  generated.has_product(level.group(), inverse_of(way_home), element)
}

pub proof fn numbers_tell_elements_apart(chain: Chain, a: [Point], b: [Point]) {
  require chain.is_complete(), chain.group().has(a), chain.group().has(b)
  claim is_below(chain.numbers_for(a), chain.limits())
  claim if chain.numbers_for(a) == chain.numbers_for(b) { a == b }

  numbers_are_below_limits(chain, 0, a)
  if chain.numbers_for(a) == chain.numbers_for(b) { same_numbers_same_element(chain, 0, a, b) }
}

proof fn numbers_are_below_limits(chain: Chain, depth: Int, element: [Point]) {
  require 0 <= depth <= chain.levels.size
  decreases chain.levels.size - depth
  claim is_below(chain.numbers_from(depth, element), chain.lengths_from(depth))

  if chain.levels.get(depth) is some(level) {
    numbers_are_below_limits(
      chain,
      depth + 1,
      past_way_home(level, first_number(level, element), element),
    )
  }
}

proof fn same_numbers_same_element(chain: Chain, depth: Int, a: [Point], b: [Point]) {
  require chain.is_complete(), 0 <= depth <= chain.levels.size
  require chain.group_at(depth).has(a), chain.group_at(depth).has(b)
  require chain.numbers_from(depth, a) == chain.numbers_from(depth, b)
  decreases chain.levels.size - depth
  claim a == b

  if chain.levels.get(depth) is some(level) {
    number = first_number(level, a)
    prove chain.numbers_from(depth, a)[0] == number and first_number(level, b) == number
    splits_at_its_way_home(level, a)
    splits_at_its_way_home(level, b)
    same_numbers_same_element(
      chain,
      depth + 1,
      past_way_home(level, number, a),
      past_way_home(level, number, b),
    )
  } else {
    generated.none_make_only_unmoved(chain.group_at(depth))
  }
}
