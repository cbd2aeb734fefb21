// A limit on a group's size that can be read from its generators. Once a chain is that large it
// has the whole group, and its remaining Schreier generators needn't be tried. That saves nearly
// all of the work for the commonest large groups, such as every order of a deck.

import ./generated { Generated }
import ./images { Point, permutes, product }
import ./parity { is_even, is_odd }

pub type Ceiling {
  pub readonly is_moved: List<Bool>,
  moved_count: Size = 0,
  has_odd_element: Bool = false,
  // Whether the generators all commute. The first level's ceiling is where a chain, its factor and
  // a puzzle all find that out.
  pub readonly is_abelian: Bool = true,
}

pub fn Ceiling.new(degree: Size) -> Ceiling {
  claim result.describes(Generated { degree, generators: [] })

  Ceiling { is_moved: List.filled(degree, false) }
}

// `commutes` says whether the generator commutes with all of the earlier ones.
internal fn Ceiling.raise(edit self, generator: [Point], commutes: Bool) {
  proved require permutes(generator, @is_moved.size)
  claim every group: Generated {
    if (old self).describes(group) and commutes == group.commutes_with(generator) {
      @describes(group.joined_by([generator]))
    }
  }

  for point, image in generator {
    if image != point { @is_moved[point] = true }
  }

  @moved_count = @is_moved.count(is_moved => is_moved)
  @has_odd_element = @has_odd_element or is_odd(generator)
  @is_abelian = @is_abelian and commutes
}

// Whether a chain of the group's elements that has these orbits must have all of them.
pub fn Ceiling.is_reached_by(self, orbit_lengths: [Size]) -> Bool {
  claim every group: Generated {
    if result and @describes(group) { is_at_ceiling(group, orbit_lengths) }
  }

  prove every group: Generated {
    if @describes(group) { group.moved_points().size == @moved_count }
  } by {
    counts_moved_points(group, @is_moved)
  }

  // An abelian group that has one orbit has just one element for each of its points.
  (@is_abelian and orbit_lengths.first() == @moved_count) or @is_filled_by(orbit_lengths)
}

// Whether a chain that has these orbits must have every permutation that `covers` accepts.
pub fn Ceiling.is_filled_by(self, orbit_lengths: [Size]) -> Bool {
  claim every group: Generated {
    if result and @describes(group) { has_every_order(group, orbit_lengths) }
  }

  prove every group: Generated {
    if @describes(group) { group.moved_points().size == @moved_count }
  } by {
    counts_moved_points(group, @is_moved)
  }

  // No group on m points is larger than m!, or half of that if its elements are all even.
  var next_factor: Int = @moved_count
  for at, length in orbit_lengths {
    invariant factor_left(next_factor, orbit_lengths[at..])
      == factor_left(@moved_count, orbit_lengths)

    if length == next_factor { next_factor -= 1 }
  }

  next_factor <= if @has_odd_element { 1 } else { 2 }
}

// Whether the permutation moves only points that the group does, and is even if the group is.
internal fn Ceiling.covers(self, images: [Point]) -> Bool {
  proved require permutes(images, @is_moved.size)
  claim every group: Generated {
    if result and @describes(group) {
      (every point, image in images { image == point or not group.fixes(point) })
        and (is_even(images) or not has_only_even_generators(group))
    }
  }

  (every point, image in images { image == point or @is_moved[point] })
    and (@has_odd_element or not is_odd(images))
}

// What it says of this group's generators is true.
pub spec fn Ceiling.describes(self, group: Generated) -> Bool {
  opaque

  claim if result {
    @is_moved.size == group.degree and @is_abelian == group.is_abelian()
  }

  claim if result {
    every point, is_moved in @is_moved { is_moved != group.fixes(point) }
  }

  @is_moved.size == group.degree
    and (every point, is_moved in @is_moved { is_moved != group.fixes(point) })
    and @moved_count == @is_moved.count(is_moved => is_moved)
    and @has_odd_element != has_only_even_generators(group)
    and @is_abelian == group.is_abelian()
}

// The proofs about chains show that a level with these orbits has nothing left to find.
pub spec fn is_at_ceiling(group: Generated, orbit_lengths: [Size]) -> Bool {
  (group.is_abelian() and orbit_lengths.first() == group.moved_points().size)
    or has_every_order(group, orbit_lengths)
}

// These orbits are enough for every order of the points that move, or for every even one.
pub spec fn has_every_order(group: Generated, orbit_lengths: [Size]) -> Bool {
  factor_left(group.moved_points().size, orbit_lengths)
    <= if has_only_even_generators(group) { 2 } else { 1 }
}

pub spec fn has_only_even_generators(group: Generated) -> Bool {
  every generator in group.generators { is_even(generator) }
}

// Counts down from `factor` as its numbers turn up in order, and returns the first that doesn't.
pub spec fn factor_left(factor: Int, lengths: [Size]) -> Int {
  first = lengths.first() else return factor
  factor_left(if first == factor { factor - 1 } else { factor }, lengths[1..])
}

proof fn counts_moved_points(group: Generated, is_moved: [Bool]) {
  require every point, moves in is_moved { moves != group.fixes(point) }
  claim range_list(0, is_moved.size).filter(point => not group.fixes(point)).size
    == is_moved.count(moves => moves)

  if is_moved.size > 0 { counts_moved_points(group, is_moved[..is_moved.size - 1]) }
}
