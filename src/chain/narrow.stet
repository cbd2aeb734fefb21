// Narrows a chain to some of its orbits.

part of chain

// Returns a chain for what the elements do to these points, which have to be whole orbits. It knows
// them by their positions in the list.
internal fn Chain.narrowed(self, points: [Point], longest_route: u8) -> Chain {
  require longest_route >= 1, points.size <= max_degree
  proved require @is_complete(), points.all_distinct(point => point)
  proved require every point in points { point < @degree }
  claim result.degree == points.size and result.is_complete()
  claim has_just_parts(result.group(), @group(), points)

  var positions = List<Point?>.filled(@degree, none)
  for at, point in points { positions[point] = Point(at) }

  parts = @generators().map(whole => part_of(whole, points, positions))
  spec wanted = Generated { degree: points.size, generators: parts }
  proof parts_make_parts(wanted, @group(), points)

  // Finding the size takes a stabiliser of the whole group, whose cost grows with its levels. Doing
  // without takes a try for each point of an orbit, so that's cheaper if they're all short.
  if orbits_of(points.size, parts).all(orbit => orbit.size <= @levels.size) {
    return Chain.new(points.size, parts, longest_route)
  }

  // Elements become one just when they differ by one that fixes all of the points. So the narrowed
  // size is how many times smaller the group of those is than the whole.
  var unseen = self
  size = product_of(unseen.fix(points))
  proof parts_fit_in(self, unseen, points, wanted, size.value())
  Chain.of_known_size(points.size, [], parts, longest_route, size)
}

fn part_of(whole: [Point], points: [Point], positions: [Point?]) -> Images {
  proved require permutes(whole, positions.size), points.size <= max_degree
  proved require points.all_distinct(point => point)
  proved require every point, position in positions {
    if position is some(at) { points.get(at) == point }
  }

  claim is_part(result, whole, points) and permutes(result, points.size)

  points.map(point => positions[whole[point]] else panic("the points are whole orbits"))
}
