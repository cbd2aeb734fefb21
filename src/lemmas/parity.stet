// Each swap changes a permutation's parity, and so parities add.

part of parity

spec fn swapped(images: [Point], a: Int, b: Int) -> [Point] {
  require 0 <= a < images.size, 0 <= b < images.size

  images.with_item_at(a, images[b]).with_item_at(b, images[a])
}

proof fn unmoved_is_even(degree: Int) {
  require 0 <= degree <= max_degree
  claim is_even(unmoved(degree))

  rising_is_in_order(unmoved(degree))
}

proof fn rising_is_in_order(rising: [Point]) {
  require every point in 0..rising.size { rising[point] == point }
  claim pairs_out_of_order(rising) == 0

  if rising.size > 0 { rising_is_in_order(rising[..rising.size - 1]) }
}

proof fn swapping_neighbours(list: [Point], at: Int) {
  require 0 <= at < list.size - 1, list[at] < list[at + 1]
  claim pairs_out_of_order(swapped(list, at, at + 1)) == pairs_out_of_order(list) + 1

  after = swapped(list, at, at + 1)
  rest = list[..list.size - 1]
  if at + 2 < list.size {
    swapping_neighbours(rest, at)
    prove after[..list.size - 1] == swapped(rest, at, at + 1)
  } else {
    prove after[..at + 1][..at] == list[..at] and rest[..at] == list[..at]
  }
}

// Any swap is an odd number of swaps of neighbours.
proof fn a_swap_changes_parity(list: [Point], degree: Int, a: Int, b: Int) {
  require permutes(list, degree), 0 <= a < b < degree
  decreases b - a
  claim permutes(swapped(list, a, b), degree) and is_even(swapped(list, a, b)) != is_even(list)

  if b == a + 1 {
    if list[a] < list[b] {
      swapping_neighbours(list, a)
    } else {
      swapping_neighbours(swapped(list, a, b), a)
    }
  } else {
    first = swapped(list, b - 1, b)
    second = swapped(first, a, b - 1)
    a_swap_changes_parity(list, degree, b - 1, b)
    a_swap_changes_parity(first, degree, a, b - 1)
    a_swap_changes_parity(second, degree, b - 1, b)
  }
}

// The swaps that sort the first permutation turn the product into the second.
pub proof fn parities_add(first: [Point], second: [Point], degree: Int, sorted_up_to: Int) {
  require permutes(first, degree), permutes(second, degree), 0 <= sorted_up_to <= degree
  require every point in 0..sorted_up_to { first[point] == point }
  decreases degree - sorted_up_to
  claim is_even(product(first, second)) == (is_even(first) == is_even(second))

  if sorted_up_to == degree {
    unmoved_is_even(degree)
  } else if first[sorted_up_to] == sorted_up_to {
    parities_add(first, second, degree, sorted_up_to + 1)
  } else {
    inverse_undoes(first, degree)
    source = inverse_of(first)[sorted_up_to]
    nearer = swapped(first, sorted_up_to, source)
    a_swap_changes_parity(product(first, second), degree, sorted_up_to, source)
    parities_add(nearer, second, degree, sorted_up_to + 1)
  }
}

pub proof fn element_is_even(group: Generated, element: [Point]) {
  require group.has(element), every generator in group.generators { is_even(generator) }
  claim is_even(element)

  unmoved_is_even(group.degree)
  prove every so_far: Images {
    every generator in group.generators {
      if group.has(so_far) and is_even(so_far) and permutes(generator, group.degree) {
        is_even(product(so_far, generator))
      }
    }
  } by {
    parities_add(so_far, generator, group.degree, 0)
  }

  generated.holds_throughout(group, element, other => is_even(other))
}

pub proof fn one_swap_is_odd(list: [Point], degree: Int, a: Int, b: Int) {
  require permutes(list, degree), 0 <= a < b < degree, list[a] == b, list[b] == a
  require every point in 0..degree { point == a or point == b or list[point] == point }
  claim not is_even(list)

  unmoved_is_even(degree)
  a_swap_changes_parity(list, degree, a, b)
}
