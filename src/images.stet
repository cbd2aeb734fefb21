// Permutations of the points from 0 up to a degree, which is how a chain sees them.

pub type Point = u32

// The image of each point, at that point's position.
pub type Images = List<Point>

pub fn identity(degree: Size) -> Images { List.filled_by(degree, point => Point(point)) }

pub fn inverse(images: [Point]) -> Images {
  var sources = List.filled(images.size, Point(0))
  for point, image in images { sources[image] = Point(point) }
  sources
}

// Changes a permutation so that it goes on to apply `next`.
pub fn follow_with(edit images: [Point], next: [Point]) {
  for edit image in images { image = next[image] }
}

// Returns none for the identity.
pub fn first_moved(images: [Point]) -> Point? {
  for point, image in images {
    if image != point { return Point(point) }
  }

  none
}
