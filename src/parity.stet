// Whether a permutation is odd or even. Even ones only ever make even ones, which halves a ceiling.

part lemmas/parity

import ./generated { Generated }
import ./images {
  Images, Point, inverse_of, inverse_undoes, max_degree, permutes, product, unmoved,
}

// Whether it takes an odd number of swaps to make.
internal fn is_odd(take images: Images) -> Bool {
  spec start = old images
  proved require permutes(images, images.size)
  claim result == not is_even(start)

  var swaps = 0
  for point in 0..images.size {
    invariant is_even(start) == (is_even(images) == (swaps % 2 == 0))

    // Each swap puts one more image in its own place.
    while images[point] != point {
      decreases images.size - swaps

      proof a_swap_changes_parity(images, start.size, point, images[point])
      images.swap(point, images[point])
      swaps += 1
    }
  }

  proof unmoved_is_even(start.size)
  swaps % 2 == 1
}

// An even number of its pairs of images are out of order.
pub spec fn is_even(images: [Point]) -> Bool {
  opaque

  pairs_out_of_order(images) % 2 == 0
}

spec fn pairs_out_of_order(images: [Point]) -> Int {
  last = images.last() else return 0
  rest = images[..images.size - 1]
  pairs_out_of_order(rest) + rest.count(image => image > last)
}
