// Permutation groups over any items that can be ordered. A group is made from a few generators, and
// answers questions about all that they generate without listing it. A puzzle, in src/puzzle.stet,
// also gives the moves that solve a position.

pub module

part src/puzzle

import ./src/chain { is_below }
import ./src/factor {
  Factor, acts_as, are_apart, counts_agree, factors_of, has_identity, has_one_then_the_other,
  has_turns, inherits_commuting, is_made_by_more, moves_only_items_of, narrowed_factors,
  numbers_tell_parts_apart, orbits_are_the_products, parts_have_narrowed_elements, product_has,
  product_is_generated, stranger_is_alone,
}
import ./src/images { Images, Point, identity }
import ./src/natural { multiplied }
import ./src/permutation { has_no_repeats, repeated }
import ./src/recipe { can_make, commute_with_each }
import ./src/solver/macro { Macro }
import ./src/solver/moves { MoveSet }
import ./src/solver/solver { Solver }
import ./src/solver/word { Word, max_turns, turns_of }

pub type Natural = natural.Natural
pub type Permutation<T: Ordered + Key + Copy + Owned> = permutation.Permutation<T>
pub type NotAPermutation = permutation.NotAPermutation
pub type NotClosed = permutation.NotClosed

// All the permutations that can be made by composing some generators. An item that no generator
// moves stays where it is.
pub type Group<T: Ordered + Key + Copy + Owned> { factors: List<Factor<T>> }
  claim are_apart(@factors)

// The source of random numbers was asked for one from 0 up to `limit`, and gave one that isn't.
pub data BadDraw { limit: Int, number: Int }

pub BadDraw is Shown {
  fn text(self) -> Text {
    "asked for a random number from 0 to {@limit - 1}, but got {@number}"
  }
}

// This does the slow work, so keep the group if you'll ask it more than one question.
pub fn Group.new(generators: [Permutation<T>]) -> Group<T> uses nothing {
  claim every candidate: Permutation<T> {
    result.has_element(candidate) == can_make(generators, candidate)
  }

  factors = factors_of(generators)
  proof product_is_generated(factors, generators)
  Group { factors }
}

// Returns the exact number of elements, which books call the group's order.
pub fn Group.size(self) -> Natural {
  // It's the number of different draws, and each element has just one.
  claim result.value() == multiplied(@limits().flat_map(limits => limits))

  // A long multiplication is slow, so there's at most one for each nine digits of the answer.
  claim if succeeds {
    natural.weight(Natural.times.calls.size - 1) <= result.value()
  }

  lengths = @factors.map(factor => factor.orbit_lengths())
  prove lengths == @limits()
  natural.product_of(lengths.flat_map(limits => limits))
}

// Whether this permutation can be made from the generators.
pub fn Group.has(self, candidate: Permutation<T>) -> Bool {
  claim result == @has_element(candidate)

  proof counts_agree(@factors, candidate, candidate.moved_items())
  moves_no_other_item =
    @factors.sum(factor => factor.count_moved(candidate)) == candidate.moved_items().size
  moves_no_other_item and @factors.all(factor => factor.agrees_with(candidate))
}

// Returns permutations that generate the group. They needn't be those that it was made from.
pub fn Group.generators(self) -> List<Permutation<T>> {
  claim every candidate: Permutation<T> { can_make(result, candidate) == @has_element(candidate) }

  generators = @factors.flat_map(factor => factor.generators())
  prove every factor in @factors { factor.is_made_by(generators) } by {
    is_made_by_more(factor, factor.generators(), generators)
  }

  proof product_is_generated(@factors, generators)
  generators
}

// Whether any two elements do the same in either order.
fn Group.is_abelian(self) -> Bool {
  claim result == @has_commuting_elements()

  @factors.all(factor => factor.is_abelian())
}

// Returns the items that some element sends this one to, in order. The item itself is among them.
pub fn Group.orbit(self, item: T) -> List<T> {
  claim result.has(item) and @has_orbit(result)

  proof if (every factor in @factors { not factor.items.has(item) }) {
    stranger_is_alone(@factors, item)
  }

  proof orbits_are_the_products(@factors)
  factor = @factors.first_where(factor => factor.has_item(item)) else return [item]
  factor.orbits().first_where(orbit => orbit.has(item)) else [item]
}

// Returns the orbits of the items that some element moves. Each is in order, and so is the list.
pub fn Group.orbits(self) -> List<List<T>> {
  claim every orbit in result { orbit.size > 1 and @has_orbit(orbit) }
  claim every item: T {
    @has_orbit([item]) or any orbit in result { orbit.has(item) }
  }

  prove every item: T {
    @has_orbit([item]) or any factor in @factors { factor.items.has(item) }
  } by {
    stranger_is_alone(@factors, item)
  }

  proof orbits_are_the_products(@factors)
  found = @factors.flat_map(factor => factor.orbits())
  prove every factor in @factors {
    every item in factor.items {
      factor.has_orbit([item]) or any orbit in found { orbit.has(item) }
    }
  }

  prove every factor in @factors {
    every item in factor.items { @has_orbit([item]) or not factor.has_orbit([item]) }
  }

  found.sorted()
}

// Returns the subgroup that leaves each of these items where it is. This works from the group's
// known size, so it seldom takes longer than `new` did. It can for many items from many linked
// orbits.
pub fn Group.stabiliser(self, items: [T]) -> Group<T> uses nothing {
  claim every candidate: Permutation<T> {
    result.has_element(candidate)
      == (@has_element(candidate) and every item in items { candidate.apply(item) == item })
  }

  fixed = Set.of(items)
  Group { factors: @factors.map(factor => factor.stabiliser(fixed)) }
}

// Returns the group of the elements narrowed to these items, which have to include all of an orbit
// or none of it. It seldom takes longer than `new` did, and README.md says when it can.
pub fn Group.narrowed_to(self, items: [T]) -> Group<T> fails NotClosed uses nothing {
  claim succeeds == every item in items { not @can_send_out(item, items) }
  claim if fails NotClosed { position } {
    position == items.find_where(item => @can_send_out(item, items))
  }

  claim if succeeds {
    every candidate: Permutation<T> {
      result.has_element(candidate) == any element: Permutation<T> {
        @has_element(element) and candidate.is_narrowed_from(element, items)
      }
    }
  }

  chosen = Set.of(items)
  exposed = @exposed_items(chosen)
  prove every item in items { exposed.has(item) == @can_send_out(item, items) }
  if items.find_where(item => exposed.has(item)) is some(position) { fail NotClosed { position } }

  factors = narrowed_factors(@factors, chosen)
  prove every candidate: Permutation<T> {
    product_has(factors, candidate) == any element: Permutation<T> {
      @has_element(element) and candidate.is_narrowed_from(element, items)
    }
  } by {
    parts_have_narrowed_elements(factors, @factors, items, chosen, exposed, candidate)
  }

  Group { factors }
}

// Returns the items of each orbit that has one that isn't chosen.
fn Group.exposed_items(self, chosen: Set<T>) -> Set<T> {
  claim every item in chosen {
    result.has(item) == any element: Permutation<T> {
      @has_element(element) and not chosen.has(element.apply(item))
    }
  }

  claim every element: Permutation<T> {
    if @has_element(element) { element.moves_only(chosen, result) }
  }

  orbits = @orbits()
  prove every element: Permutation<T> {
    every item: T {
      if @has_element(element) and element.apply(item) != item {
        any orbit in orbits { orbit.has(item) and orbit.has(element.apply(item)) }
      }
    }
  } by {
    moved_item_is_not_alone(self, element, item)
  }

  var exposed = Set<T>()
  for at, orbit in orbits {
    invariant every item: T {
      exposed.has(item) == any done in orbits[..at] {
        done.has(item) and any other in done { not chosen.has(other) }
      }
    }

    if orbit.any(item => not chosen.has(item)) { exposed.extend(orbit) }
  }

  exposed
}

// Returns a random element. `below(n)` has to return a number from 0 to n - 1, as `Random.below`
// does. A group always asks for the same limits, and each list of answers gives a different
// element, so the result is uniform if the answers are uniform and independent.
pub fn Group.sample<T: Ordered + Key + Copy + Owned, E>(
  self,
  below: fn(Int) -> Int fails E,
) -> Permutation<T> fails BadDraw | E uses nothing {
  claim if succeeds { @has_element(result) }
  claim if fails { draw failed _ }

  @element(@factors.map(factor => factor.orbit_lengths().map(limit => draw(limit, below))))
}

// Returns the element that these numbers pick. There's a list of them for each factor.
fn Group.element(self, numbers: [List<Size>]) -> Permutation<T> {
  proved require @is_draw(numbers)
  claim @has_element(result) and @numbers_for(result) == numbers

  @joined(at => @factors[at].element(numbers[at]))
}

// Returns an element that brings these items home from the position, if there is one.
fn Group.solving_element(self, position: Permutation<T>, items: [T]) -> Permutation<T>? {
  claim if result is some(element) {
    @has_element(element) and sends_home(element, position, items)
  }

  claim (result is none) == not @can_send_home(position, items)

  chosen = Set.of(items)
  var parts = List<Images>()
  for at, factor in @factors {
    invariant parts.size == at
    invariant every done, part in parts { @factors[done].is_solved_by(part, position, chosen) }

    parts.push(try factor.solving_element(position, chosen))
  }

  element = @joined(at => parts[at])
  prove every factor in @factors { factor.solves(element, position, chosen) }
  prove every other: Permutation<T> {
    if @has_element(other) and sends_home(other, position, items) {
      sends_home(element, position, items)
    }
  } by {
    permutation.is_one_to_one(other)
  }

  // An item that's in no factor has to be at home already.
  if items.all(item => element.apply(position.apply(item)) == item) { element } else { none }
}

// Returns the permutation that does to each factor's items what its part does to their points. It
// asks for the parts one at a time, since a list of them slows a small group's samples by about 5%.
fn Group.joined(self, part_for: pure fn(Size) -> Images) -> Permutation<T> {
  claim moves_only_items_of(@factors, result)

  // The prover lists it as assumed that these calls return. They do, since the loop has made each.
  claim every at, factor in @factors { acts_as(result, factor.items, part_for(at)) }

  var items = List<T>(), images = List<T>()
  spec var starts: [Int] = []
  for at, factor in @factors {
    invariant items.size == images.size and starts.size == at
    invariant every item in items {
      any done in @factors[..at] { done.items.has(item) }
    }

    invariant every done, start in starts {
      0 <= start <= items.size - @factors[done].items.size
        and items[start..start + @factors[done].items.size] == @factors[done].items
        and @factors[done].sends_items_to(
          part_for(done),
          images[start..start + @factors[done].items.size],
        )
    }

    spec starts = starts + [items.size]
    items.extend(factor.items)
    images.append(factor.destinations(part_for(at)))
  }

  Permutation<T>.from_images(items, images) catch _ { panic("factors have no items in common") }
}

fn draw<E>(limit: Size, below: fn(Int) -> Int fails E) -> Size fails BadDraw | E {
  claim if succeeds { result < limit }

  number = below(limit)
  if number < 0 or number >= limit { fail BadDraw { limit, number } }
  number
}

// What `has` tests, for claims to use.
pub spec fn Group.has_element(self, candidate: Permutation<T>) -> Bool {
  product_has(@factors, candidate)
}

spec fn Group.has_commuting_elements(self) -> Bool {
  every factor in @factors { factor.has_commuting_elements() }
}

// Some element brings these items home from the position.
pub spec fn Group.can_send_home(self, position: Permutation<T>, items: [T]) -> Bool {
  any element: Permutation<T> {
    @has_element(element) and sends_home(element, position, items)
  }
}

// Some element sends the item to one that isn't among these.
pub spec fn Group.can_send_out(self, item: T, items: [T]) -> Bool {
  any element: Permutation<T> { @has_element(element) and not items.has(element.apply(item)) }
}

// The position, and then the element, leave these items where they started.
pub spec fn sends_home<T: Ordered + Key + Copy + Owned>(
  element: Permutation<T>,
  position: Permutation<T>,
  items: [T],
) -> Bool {
  every item in items { element.apply(position.apply(item)) == item }
}

// It lists, once each, just the items that some element sends any one of them to.
pub spec fn Group.has_orbit(self, orbit: [T]) -> Bool {
  has_no_repeats(orbit) and every start in orbit {
    every end: T {
      orbit.has(end)
        == any element: Permutation<T> { @has_element(element) and element.apply(start) == end }
    }
  }
}

// The limits that `sample` asks for, a factor at a time.
pub spec fn Group.limits(self) -> [List<Size>] { @factors.map(factor => factor.limits()) }

// A draw is the numbers that one sample is given. Each is below the limit in its place.
pub spec fn Group.is_draw(self, numbers: [List<Size>]) -> Bool {
  numbers.size == @factors.size and every at, limits in @limits() { is_below(numbers[at], limits) }
}

// The draw that picks this element.
pub spec fn Group.numbers_for(self, element: Permutation<T>) -> [List<Size>] {
  @factors.map(factor => factor.numbers_for(element))
}

// Each element has a draw of its own. Since `element` returns the one with the draw that it's
// given, draws and elements pair off, which is what makes `size` exact and `sample` uniform.
pub proof fn each_element_has_its_own_draw<T: Ordered + Key + Copy + Owned>(
  group: Group<T>,
  a: Permutation<T>,
  b: Permutation<T>,
) {
  require group.has_element(a), group.has_element(b)
  claim group.is_draw(group.numbers_for(a))
  claim if group.numbers_for(a) == group.numbers_for(b) { a == b }

  if group.numbers_for(a) == group.numbers_for(b) {
    prove every at, factor in group.factors {
      every item in factor.items { a.apply(item) == b.apply(item) }
    } by {
      numbers_tell_parts_apart(factor, a, b)
    }

    permutation.equality_compares_images(a, b)
  }
}

proof fn moved_item_is_not_alone<T: Ordered + Key + Copy + Owned>(
  group: Group<T>,
  element: Permutation<T>,
  item: T,
) {
  require group.has_element(element), element.apply(item) != item
  claim not group.has_orbit([item])

  alone: List<T> = [item]
  prove alone[0] == item and not alone.has(element.apply(item))
}
