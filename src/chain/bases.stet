// Changes a chain's bases. Once some points are the first bases, the rest of the chain is their
// stabiliser.

part of chain

// Returns a chain for the subgroup that fixes each of these points.
internal fn Chain.stabiliser(self, points: [Point]) -> Chain {
  proved require @is_complete()
  claim result.degree == @degree and result.is_complete()
  claim result.group().is_stabiliser(@group(), points)

  var subgroup = self, left = points.filter(point => @moves(point))
  while not left.is_empty() {
    invariant subgroup.degree == @degree
      and subgroup.is_complete()
      and subgroup.group().is_within(@group())
    invariant every element: Images {
      if @group().has(element) and fixes_all(element, points) { subgroup.group().has(element) }
    }

    invariant every point in left { points.has(point) }
    invariant every element: Images {
      every point in points {
        if subgroup.group().has(element) and not left.has(point) { fixes_all(element, [point]) }
      }
    }

    // Each of them costs a level, and fixing a few often fixes all the rest.
    subgroup = subgroup.below_bases(left.first_items(subgroup.levels.size))
    left.retain(point => subgroup.moves(point))
  }

  subgroup
}

// Builds a chain for the same group that has these as its first bases, and returns the rest of it.
fn Chain.below_bases(self, points: [Point]) -> Chain {
  proved require @is_complete()
  claim result.degree == @degree and result.is_complete()
  claim result.group().is_stabiliser(@group(), points)

  rebased = @rebased(points)
  proof below_bases_is_stabiliser(rebased, points)
  rebased.below(points.size)
}

fn Chain.rebased(self, points: [Point]) -> Chain {
  proved require @is_complete()
  claim result.degree == @degree and result.is_complete() and result.group().is_same_as(@group())
  claim points.size <= result.levels.size
  claim every at, point in points { result.levels[at].orbit.base == point }

  proof fits_in_its_size(self)
  Chain.of_known_size(@degree, points, @generators(), @longest_route, @size(), Natural.of(1))
}

// Drops the levels above this depth.
fn Chain.below(take self, depth: Size) -> Chain {
  proved require depth <= @levels.size, @is_complete()
  claim result.degree == old @degree and result.is_complete()
  claim result.group() == (old self).group_at(depth)

  @levels.remove_range(0, depth)

  self
}
