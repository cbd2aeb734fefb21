// Permutations of the points from 0 up to a degree, which is how a chain sees them.

part lemmas/images

import ./generated { Generated }

// These only affect how long a chain takes to build.
const extra_blending_rounds = 20
const products_per_blend = 6

pub type Point = u32

// A Point can number this many.
pub const max_degree = 1 << 32

// The image of each point, at that point's position.
pub type Images = List<Point>

pub fn identity(degree: Size) -> Images {
  claim result == unmoved(degree) and permutes(result, degree)

  List.filled_by(degree, point => Point(point))
}

pub fn inverse(images: [Point]) -> Images {
  claim if permutes(images, images.size) { result == inverse_of(images) }

  var sources = List.filled(images.size, Point(0))
  for point, image in images { sources[image] = Point(point) }

  proof if permutes(images, images.size) { inverse_undoes(images, images.size) }
  sources
}

// Changes a permutation so that it goes on to apply `next`.
pub fn follow_with(edit images: [Point], next: [Point]) {
  claim images == product(old images, next)

  for edit image in images { image = next[image] }
}

// Returns a few long products of the generators, any two of which usually generate most of their
// group. Each round multiplies the last two, so their lengths grow as the Fibonacci numbers do.
internal fn blend(degree: Size, generators: [Images]) -> List<Images> {
  spec group = Generated { degree, generators }
  proved require every generator in generators { permutes(generator, degree) }
  claim every element in result { group.has(element) }

  if generators.is_empty() { return [] }
  rounds = generators.size + extra_blending_rounds
  var older = identity(degree), newer = identity(degree), products = List<Images>()
  for round in 0..rounds {
    proof generated.has_product(group, older, newer)
    proof generated.has_one_more(group, product(older, newer), generators[round % generators.size])
    follow_with(edit older, newer)
    follow_with(edit older, generators[round % generators.size])
    swap(edit older, edit newer)
    if rounds - round <= products_per_blend { products.push(newer) }
  }

  products
}

pub fn commute(a: [Point], b: [Point]) -> Bool {
  claim if permutes(a, a.size) and permutes(b, a.size) {
    result == (product(a, b) == product(b, a))
  }

  for point, image in a {
    if b[image] != a[b[point]] { return false }
  }

  true
}

// Returns none for the identity.
pub fn first_moved(images: [Point]) -> Point? {
  claim if permutes(images, images.size) { (result is none) == (images == unmoved(images.size)) }
  claim if result is some(point) { point < images.size and images[point] != point }

  for point, image in images {
    if image != point { return Point(point) }
  }

  none
}

// Each point below the degree is the image of just one of them.
pub spec fn permutes(images: [Point], degree: Int) -> Bool {
  opaque

  claim if result { images.size == degree and degree <= max_degree }
  claim if result {
    every point in 0..degree { images[point] < degree }
  }

  images.size == degree
    and degree <= max_degree
    and (every point in 0..degree { images[point] < degree })
    and images.all_distinct(image => image)
}

// The permutation that moves nothing.
pub spec fn unmoved(degree: Int) -> [Point] {
  opaque

  claim if 0 <= degree <= max_degree {
    result.size == degree and every point in 0..degree { result[point] == point }
  }

  range_list(0, degree).map(point => as_point(point))
}

// The permutation that applies one and then the other.
pub spec fn product(first: [Point], second: [Point]) -> [Point] {
  opaque

  claim result.size == first.size
  claim every point in 0..first.size {
    if first[point] < second.size { result[point] == second[first[point]] }
  }

  first.map(image => second.get(image) else image)
}

pub spec fn inverse_of(images: [Point]) -> [Point] {
  opaque

  claim result.size == images.size

  range_list(0, images.size)
    .map(point => as_point(images.find_where(image => image == point) else 0))
}

pub spec fn as_point(number: Int) -> Point {
  if 0 <= number < max_degree { Point(number) } else { 0 }
}
