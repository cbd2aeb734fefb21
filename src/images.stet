// Permutations of the points from 0 up to a degree, which is how a chain sees them.

import graph { UnionFind }

// This only affects how long a chain takes to build.
const extra_blending_rounds = 16

pub type Point = u32

// The image of each point, at that point's position.
pub type Images = List<Point>

pub fn identity(degree: Size) -> Images { List.filled_by(degree, point => Point(point)) }

pub fn inverse(images: [Point]) -> Images {
  var sources = List.filled(images.size, Point(0))
  for point, image in images { sources[image] = Point(point) }
  sources
}

// Changes a permutation so that it goes on to apply `next`.
pub fn follow_with(edit images: [Point], next: [Point]) {
  for edit image in images { image = next[image] }
}

// Returns two long products of the generators, which usually generate most of their group. Each
// round multiplies in the other product, so their lengths grow as the Fibonacci numbers do.
pub fn blend(degree: Size, generators: [Images]) -> List<Images> {
  if generators.is_empty() { return [] }
  var older = identity(degree), newer = identity(degree)
  for round in 0..generators.size + extra_blending_rounds {
    follow_with(edit older, newer)
    follow_with(edit older, generators[round % generators.size])
    swap(edit older, edit newer)
  }

  [older, newer]
}

// Whether it takes an odd number of swaps to make.
pub fn is_odd(take images: Images) -> Bool {
  var swaps = 0
  for point in 0..images.size {
    // Each swap puts one more image in its own place.
    while images[point] != point {
      decreases images.size - swaps

      images.swap(point, images[point])
      swaps += 1
    }
  }

  swaps % 2 == 1
}

pub fn commute(a: [Point], b: [Point]) -> Bool {
  for point, image in a {
    if b[image] != a[b[point]] { return false }
  }

  true
}

// Returns the orbits, each in order, with those of the points that never move.
pub fn orbits_of(degree: Size, generators: [Images]) -> List<List<Point>> {
  var linked = UnionFind.new()
  for generator in generators {
    for point, image in generator { _ = linked.union(point, image) }
  }

  identity(degree).group_by(point => linked.find(point)).values()
}

// Returns none for the identity.
pub fn first_moved(images: [Point]) -> Point? {
  for point, image in images {
    if image != point { return Point(point) }
  }

  none
}
