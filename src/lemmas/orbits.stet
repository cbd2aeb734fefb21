// The orbit of an item's position in its factor's chain is its orbit in the whole group.

part of factor

spec fn Factor.sends(self, start: T, end: T) -> Bool {
  @items.find(start) is some(from)
    and @items.find(end) is some(to)
    and @chain.group().sends(from, to)
}

spec fn items_at<T: Ordered + Key + Copy + Owned>(items: [T], points: [Point]) -> [T] {
  require every point in points { point < items.size }

  points.map(point => items[point])
}

proof fn orbit_of_items<T: Ordered + Key + Copy + Owned>(factor: Factor<T>, points: [Point]) {
  require is_orbit(factor.chain.group(), points)
  claim factor.has_orbit(items_at(factor.items, points))
}

pub proof fn orbits_are_the_products<T: Ordered + Key + Copy + Owned>(factors: [Factor<T>]) {
  require are_apart(factors)
  claim every factor in factors {
    every orbit: List<T> {
      if factor.has_orbit(orbit) { is_product_orbit(factors, orbit) }
    }
  } by {
    orbit_is_the_products(factors, factor, orbit)
  }
}

proof fn orbit_is_the_products<T: Ordered + Key + Copy + Owned>(
  factors: [Factor<T>],
  factor: Factor<T>,
  orbit: [T],
) {
  require are_apart(factors), factors.has(factor), factor.has_orbit(orbit)
  claim is_product_orbit(factors, orbit)

  prove every start in orbit {
    every end: T {
      factor.sends(start, end) == product_sends(factors, start, end)
    }
  } by {
    if factor.sends(start, end) { some_element_sends(factors, factor, start, end) }
    prove every element: Permutation<T> {
      if product_has(factors, element) and element.apply(start) == end { factor.sends(start, end) }
    } by {
      element_sends(factor, element, start)
    }
  }
}

proof fn element_sends<T: Ordered + Key + Copy + Owned>(
  factor: Factor<T>,
  element: Permutation<T>,
  start: T,
) {
  require factor.allows(element), factor.items.has(start)
  claim factor.sends(start, element.apply(start))
}

proof fn some_element_sends<T: Ordered + Key + Copy + Owned>(
  factors: [Factor<T>],
  factor: Factor<T>,
  start: T,
  end: T,
) {
  require are_apart(factors), factors.has(factor), factor.sends(start, end)
  claim product_sends(factors, start, end)

  from = factor.items.find(start) else 0
  to = factor.items.find(end) else 0
  prove every images: Images {
    if factor.chain.group().has(images) and images.get(from) == to {
      product_sends(factors, start, end)
    }
  } by {
    element = rearrangement(factor.items, items_at(factor.items, images))
    prove acts_as(element, factor.items, images)
    has_what_is_owned(factors, element)
  }
}

pub proof fn stranger_is_alone<T: Ordered + Key + Copy + Owned>(factors: [Factor<T>], item: T) {
  require every factor in factors { not factor.items.has(item) }
  claim is_product_orbit(factors, [item])

  none_move = rearrangement<T>([], [])
  prove every factor in factors { factor.allows(none_move) } by {
    allows_what_leaves_it_alone(factor, none_move)
  }

  prove product_has(factors, none_move) and product_sends(factors, item, item)
}

pub spec fn is_product_orbit<T: Ordered + Key + Copy + Owned>(
  factors: [Factor<T>],
  orbit: [T],
) -> Bool {
  has_no_repeats(orbit) and every start in orbit {
    every end: T { orbit.has(end) == product_sends(factors, start, end) }
  }
}

pub spec fn product_sends<T: Ordered + Key + Copy + Owned>(
  factors: [Factor<T>],
  start: T,
  end: T,
) -> Bool {
  any element: Permutation<T> {
    product_has(factors, element) and element.apply(start) == end
  }
}
