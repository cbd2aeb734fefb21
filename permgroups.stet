// Permutation groups over any items that can be ordered. A group is made from a few generators, and
// answers questions about all that they generate without listing it.

pub module

import ./src/chain { is_below }
import ./src/factor {
  Factor, are_apart, counts_agree, factors_of, is_made_by_more, product_has, product_is_generated,
}
import ./src/natural
import ./src/permutation
import ./src/recipe { can_make }

pub type Natural = natural.Natural
pub type Permutation<T: Ordered + Key + Copy + Owned> = permutation.Permutation<T>
pub type NotAPermutation = permutation.NotAPermutation

// All the permutations that can be made by composing some generators. An item that no generator
// moves stays where it is.
pub type Group<T: Ordered + Key + Copy + Owned> { factors: List<Factor<T>> }
  claim are_apart(@factors)

// The source of random numbers was asked for one from 0 up to `limit`, and gave one that isn't.
pub data BadDraw { limit: Int, number: Int }

pub BadDraw is Shown {
  fn text(self) -> Text {
    "asked for a random number from 0 to {@limit - 1}, but got {@number}"
  }
}

// This does the slow work, so keep the group if you'll ask it more than one question.
pub fn Group.new(generators: [Permutation<T>]) -> Group<T> uses nothing {
  claim every candidate: Permutation<T> {
    result.has_element(candidate) == can_make(generators, candidate)
  }

  factors = factors_of(generators)
  proof product_is_generated(factors, generators)
  Group { factors }
}

// Returns the exact number of elements, which books call the group's order.
pub fn Group.size(self) -> Natural {
  var size = Natural.of(1)
  for factor in @factors {
    for length in factor.orbit_lengths() { size = size.times(Natural.of(length)) }
  }

  size
}

// Whether this permutation can be made from the generators.
pub fn Group.has(self, candidate: Permutation<T>) -> Bool {
  claim result == @has_element(candidate)

  proof counts_agree(@factors, candidate, candidate.moved_items())
  moves_no_other_item =
    @factors.sum(factor => factor.count_moved(candidate)) == candidate.moved_items().size
  moves_no_other_item and @factors.all(factor => factor.agrees_with(candidate))
}

// Returns permutations that generate the group. They needn't be those that it was made from.
pub fn Group.generators(self) -> List<Permutation<T>> {
  claim every candidate: Permutation<T> { can_make(result, candidate) == @has_element(candidate) }

  generators = @factors.flat_map(factor => factor.generators())
  prove every factor in @factors { factor.is_made_by(generators) } by {
    is_made_by_more(factor, factor.generators(), generators)
  }

  proof product_is_generated(@factors, generators)
  generators
}

// Returns the items that some element sends this one to, in order. The item itself is among them.
pub fn Group.orbit(self, item: T) -> List<T> {
  factor = @factors.first_where(factor => factor.has_item(item)) else return [item]
  factor.orbits().first_where(orbit => orbit.has(item)) else [item]
}

// Returns the orbits of the items that some element moves. Each is in order, and so is the list.
pub fn Group.orbits(self) -> List<List<T>> { @factors.flat_map(factor => factor.orbits()).sorted() }

// Returns the subgroup that leaves each of these items where it is. This can take as long as making
// the group did, so fix several items in one call.
pub fn Group.stabiliser(self, items: [T]) -> Group<T> uses nothing {
  claim every candidate: Permutation<T> {
    result.has_element(candidate)
      == (@has_element(candidate) and every item in items { candidate.apply(item) == item })
  }

  fixed = Set.of(items)
  Group { factors: @factors.map(factor => factor.stabiliser(fixed)) }
}

// Returns a random element. `below(n)` has to return a number from 0 to n - 1, as `Random.below`
// does. A group always asks for the same limits, and each list of answers gives a different
// element, so the result is uniform if the answers are uniform and independent.
pub fn Group.sample<T: Ordered + Key + Copy + Owned, E>(
  self,
  below: fn(Int) -> Int fails E,
) -> Permutation<T> fails BadDraw | E uses nothing {
  @element(@factors.map(factor => factor.orbit_lengths().map(limit => draw(limit, below))))
}

// Returns the element that these numbers pick. There's a list of them for each factor.
fn Group.element(self, numbers: [List<Size>]) -> Permutation<T> {
  proved require @allows(numbers)

  var items = List<T>(), images = List<T>()
  for at, factor in @factors {
    items.extend(factor.items)
    images.append(factor.element_images(numbers[at]))
  }

  Permutation<T>.from_images(items, images) catch _ { panic("factors have no items in common") }
}

fn draw<E>(limit: Size, below: fn(Int) -> Int fails E) -> Size fails BadDraw | E {
  claim if succeeds { result < limit }

  number = below(limit)
  if number < 0 or number >= limit { fail BadDraw { limit, number } }
  number
}

// What `has` tests, for claims to use.
pub spec fn Group.has_element(self, candidate: Permutation<T>) -> Bool {
  product_has(@factors, candidate)
}

// Each of these numbers is below the limit that `sample` asks for in its place.
spec fn Group.allows(self, numbers: [List<Size>]) -> Bool {
  numbers.size == @factors.size
    and every at, factor in @factors { is_below(numbers[at], factor.limits()) }
}
