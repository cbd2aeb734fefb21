// A limit on a group's size that can be read from its generators. Once a chain is that large it
// has the whole group, and its remaining Schreier generators needn't be tried. That saves nearly
// all of the work for the commonest large groups, such as every order of a deck.

import ./images { Point, is_odd }

pub type Ceiling {
  pub readonly is_moved: List<Bool>,
  moved_count: Size = 0,
  has_odd_element: Bool = false,
  is_abelian: Bool = true,
}

pub fn Ceiling.new(degree: Size) -> Ceiling { Ceiling { is_moved: List.filled(degree, false) } }

// `commutes` says whether the generator commutes with all of the earlier ones.
pub fn Ceiling.raise(edit self, generator: [Point], commutes: Bool) {
  for point, image in generator {
    if image != point { @is_moved[point] = true }
  }

  @moved_count = @is_moved.count(is_moved => is_moved)
  @has_odd_element = @has_odd_element or is_odd(generator)
  @is_abelian = @is_abelian and commutes
}

// Whether a chain of the group's elements that has these orbits must have all of them.
pub fn Ceiling.is_reached_by(self, orbit_lengths: [Size]) -> Bool {
  // An abelian group that has one orbit has just one element for each of its points.
  if @is_abelian and orbit_lengths.first() == @moved_count { return true }

  // No group on m points is larger than m!, or half of that if its elements are all even.
  var next_factor: Int = @moved_count
  for length in orbit_lengths {
    if length == next_factor { next_factor -= 1 }
  }

  next_factor <= if @has_odd_element { 1 } else { 2 }
}
