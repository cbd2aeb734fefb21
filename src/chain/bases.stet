// Changes a chain's bases. Once some points are the first bases, the rest of the chain is their
// stabiliser.

part of chain

// Returns a chain for the subgroup that fixes each of these points.
internal fn Chain.stabiliser(self, points: [Point]) -> Chain {
  proved require @is_complete()
  claim result.degree == @degree and result.is_complete()
  claim result.group().is_stabiliser(@group(), points)

  var subgroup = self
  _ = subgroup.fix(points)
  subgroup
}

// Cuts the chain down to the subgroup that fixes each of these points. Returns the lengths of the
// orbits that it drops, which multiply to how many times smaller the group has become.
fn Chain.fix(edit self, points: [Point]) -> List<Size> {
  spec whole = (old self).group()
  proved require @is_complete()
  claim @degree == old @degree and @is_complete() and @group().is_stabiliser(whole, points)
  claim multiplied(result) * multiplied(@limits()) == multiplied((old self).limits())

  var dropped = List<Size>(), left = points.filter(point => @moves(point))
  while not left.is_empty() {
    invariant @degree == old @degree and @is_complete() and @group().is_within(whole)
    invariant every element: Images {
      if whole.has(element) and fixes_all(element, points) { @group().has(element) }
    }

    invariant every point in left { points.has(point) }
    invariant every element: Images {
      every point in points {
        if @group().has(element) and not left.has(point) { fixes_all(element, [point]) }
      }
    }

    invariant multiplied(dropped) * multiplied(@limits()) == multiplied((old self).limits())

    // Each of them costs a level, and fixing a few often fixes all the rest.
    batch = left.first_items(@levels.size)
    rebased = @rebased(batch)
    proof below_bases_is_stabiliser(rebased, batch)
    proof natural.multiplied_across(dropped, rebased.limits(), batch.size)
    dropped.extend(rebased.orbit_lengths()[..batch.size])
    self = rebased.below(batch.size)
    left.retain(point => @moves(point))
  }

  dropped
}

// Returns a chain for the same group that has these as its first bases.
fn Chain.rebased(self, points: [Point]) -> Chain {
  proved require @is_complete()
  claim result.degree == @degree and result.is_complete() and result.group().is_same_as(@group())
  claim points.size <= result.levels.size
  claim every at, point in points { result.levels[at].orbit.base == point }
  claim multiplied(result.limits()) == multiplied(@limits()) by { has_one_size(self, result) }

  proof fits_in_its_size(self)
  Chain.of_known_size(@degree, points, @generators(), @longest_route, @size())
}

// Drops the levels above this depth.
fn Chain.below(take self, depth: Size) -> Chain {
  proved require depth <= @levels.size, @is_complete()
  claim result.degree == old @degree and result.is_complete()
  claim result.group() == (old self).group_at(depth)
  claim result.limits() == (old self).limits()[depth..]

  @levels.remove_range(0, depth)

  self
}
