// The laws of a group, for permutations of points.

part of images

pub proof fn images_differ(images: [Point], degree: Int, a: Int, b: Int) {
  require permutes(images, degree), 0 <= a < degree, 0 <= b < degree
  claim (images[a] == images[b]) == (a == b)
}

pub proof fn unmoved_permutes(degree: Int) {
  about unmoved(degree)
  claim if 0 <= degree <= max_degree { permutes(unmoved(degree), degree) }
}

pub proof fn product_permutes(first: [Point], second: [Point], degree: Int) {
  about product(first, second), permutes(first, degree)
  claim if permutes(first, degree) and permutes(second, degree) {
    permutes(product(first, second), degree)
  }
}

pub proof fn inverse_undoes(images: [Point], degree: Int) {
  require permutes(images, degree)

  spec undo = inverse_of(images)
  claim every point in 0..degree { undo[point] < degree and images[undo[point]] == point }
  claim every point in 0..degree { undo[images[point]] == point }
  claim permutes(undo, degree)
  claim product(images, undo) == unmoved(degree) and product(undo, images) == unmoved(degree)

  pigeonhole_in_range(images, image => image, 0, degree)
}

pub proof fn unmoved_changes_nothing(images: [Point], degree: Int) {
  require permutes(images, degree)
  claim product(images, unmoved(degree)) == images and product(unmoved(degree), images) == images
}

pub proof fn regroup(a: [Point], b: [Point], c: [Point], degree: Int) {
  require permutes(a, degree), permutes(b, degree), permutes(c, degree)
  claim product(product(a, b), c) == product(a, product(b, c))
}

// What follows a permutation can be undone.
pub proof fn cancel(first: [Point], second: [Point], degree: Int) {
  require permutes(first, degree), permutes(second, degree)
  claim product(product(first, second), inverse_of(second)) == first
  claim product(product(first, inverse_of(second)), second) == first

  inverse_undoes(second, degree)
}

// So can what comes before it.
pub proof fn cancel_first(first: [Point], a: [Point], b: [Point], degree: Int) {
  require permutes(first, degree), permutes(a, degree), permutes(b, degree)
  require product(first, a) == product(first, b)
  claim a == b

  inverse_undoes(first, degree)
  regroup(inverse_of(first), first, a, degree)
  regroup(inverse_of(first), first, b, degree)
}
