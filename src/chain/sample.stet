// Picks an element by a number for each level, which is how a group is sampled.

part of chain

// Whether there's a number for each level, and it's below the length of that level's orbit.
pub fn Chain.accepts(self, numbers: [Size]) -> Bool {
  claim result == is_below(numbers, @limits())

  numbers.size == @levels.size
    and every depth, level in @levels { numbers[depth] < level.orbit.points.size }
}

// Returns the product of one way home from each level, which that level's number picks.
internal fn Chain.element(self, numbers: [Size]) -> Images {
  proved require is_below(numbers, @limits())
  claim @group().has(result) and @numbers_for(result) == numbers

  var element = identity(@degree)
  proof picked_has_its_numbers(self, 0, numbers)
  proof unmoved_changes_nothing(@picked(0, numbers), @degree)
  for depth, level in @levels {
    invariant product(element, @picked(depth, numbers)) == @picked(0, numbers)

    point = level.orbit.points[numbers[depth]]
    proof regroup(element, level.orbit.ways_home[point], @picked(depth + 1, numbers), @degree)
    level.orbit.send_home(point, edit element)
  }

  element
}

// The numbers that pick this element.
pub spec fn Chain.numbers_for(self, element: [Point]) -> [Size] { @numbers_from(0, element) }

pub spec fn is_below(numbers: [Size], limits: [Size]) -> Bool {
  numbers.size == limits.size and every at, number in numbers { number < limits[at] }
}
