// What it means for generators to make a permutation. The claims about chains are stated in these
// terms, and none of this is compiled.

part lemmas/generated

import ./images { Images, Point, inverse_of, max_degree, permutes, product, unmoved }

// The group that some permutations of the points below `degree` generate.
pub spec data Generated { degree: Int, generators: List<Images> }

// Generators in any order, each as often as it's wanted.
pub spec data Spelling { letters: List<Images> }

pub spec fn Generated.has(self, images: [Point]) -> Bool {
  opaque

  claim if result { permutes(images, @degree) }

  any spelling: Spelling { @spells(spelling.letters, images) }
}

pub spec fn Generated.spells(self, letters: [Images], images: [Point]) -> Bool {
  opaque

  claim if result { permutes(images, @degree) }

  0 <= @degree <= max_degree
    and (every letter in letters { @generators.has(letter) and permutes(letter, @degree) })
    and spelled_by(letters, @degree) == images
}

pub spec fn spelled_by(letters: [Images], degree: Int) -> [Point] {
  claim if 0 <= degree <= max_degree and (every letter in letters { permutes(letter, degree) }) {
    permutes(result, degree)
  }

  last = letters.last() else return unmoved(degree)
  product(spelled_by(letters[..letters.size - 1], degree), last)
}

// Whether this is a subgroup of the other.
pub spec fn Generated.is_within(self, other: Generated) -> Bool {
  every element: Images {
    if @has(element) { other.has(element) }
  }
}

pub spec fn Generated.is_same_as(self, other: Generated) -> Bool {
  @is_within(other) and other.is_within(self)
}

// This is the least group that has the smaller one and these elements.
pub spec fn Generated.has_grown_from(self, smaller: Generated, added: [Images]) -> Bool {
  @has_grown_at_most_by(smaller, added) and every element in added { @has(element) }
}

// It has the smaller group, and nothing that can't be made from that and these elements.
pub spec fn Generated.has_grown_at_most_by(self, smaller: Generated, added: [Images]) -> Bool {
  smaller.is_within(self) and every bound: Generated {
    if smaller.is_within(bound) and (every element in added { bound.has(element) }) {
      @is_within(bound)
    }
  }
}

// Whether every generator, and so every element, leaves this point where it is.
pub spec fn Generated.fixes(self, point: Int) -> Bool {
  every generator in @generators { generator.get(point) == point }
}

// It has just those elements of the whole group that leave each of these points where it is.
pub spec fn Generated.is_stabiliser(self, whole: Generated, points: [Point]) -> Bool {
  every element: Images {
    @has(element) == (whole.has(element) and fixes_all(element, points))
  }
}

// Some element sends the one point to the other.
pub spec fn Generated.sends(self, start: Int, end: Int) -> Bool {
  opaque

  claim if result { 0 <= start < @degree and 0 <= end < @degree }

  any element: Images { @has(element) and element.get(start) == end }
}

pub spec fn Generated.moved_points(self) -> [Int] {
  range_list(0, @degree).filter(point => not @fixes(point))
}

pub spec fn Generated.commutes_with(self, other: [Point]) -> Bool {
  every generator in @generators { product(generator, other) == product(other, generator) }
}

pub spec fn Generated.is_abelian(self) -> Bool {
  every generator in @generators { @commutes_with(generator) }
}

pub spec fn Generated.joined_by(self, more: [Images]) -> Generated {
  Generated { degree: @degree, generators: @generators + more }
}

// It sends each of these points to one of them.
pub spec fn keeps_to(images: [Point], points: [Point]) -> Bool {
  every point in points { images.get(point) is some(image) and points.has(image) }
}

pub spec fn fixes_all(images: [Point], points: [Point]) -> Bool {
  every point in points { point >= images.size or images[point] == point }
}
