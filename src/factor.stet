// A group splits into factors that move different items and don't affect each other, as the blocks
// of an experiment often do. Each has a chain of its own, so its cost doesn't depend on the others.

part lemmas/factor, lemmas/narrowed_factor, lemmas/product, lemmas/orbits

import graph { UnionFind }
import ./chain {
  Chain, Stray, are_below, brings_home, has_just_parts, is_below, is_part,
  numbers_tell_elements_apart,
}
import ./generated { Generated }
import ./images { Images, Point, as_point, max_degree, permutes, product, unmoved }
import ./orbit { longest_route_for, single_step_budget }
import ./partition { is_orbit, orbits_of }
import ./permutation { Permutation, has_no_repeats, rearrangement }
import ./recipe {
  Recipe, can_make, commute_with_each, image_after, one_then_the_other, steps_commute,
}

// The items are in order, and the chain's points are their positions.
pub type Factor<T: Ordered + Key + Copy + Owned> { pub readonly items: List<T>, chain: Chain }
  claim is_rising(@items) and @chain.degree == @items.size and @chain.is_complete()

pub fn factors_of<T: Ordered + Key + Copy + Owned>(
  generators: [Permutation<T>],
  budget: Size = single_step_budget,
) -> List<Factor<T>> {
  claim are_factors_of(result, generators)

  // The factors share the budget, by how many items they have.
  budget_per_item = budget / max(items_moved_by(generators).size, 1)
  families = families_of(generators)
  factors = families.map(family => Factor.new(family, budget_per_item))
  proof families_make_factors(generators, families, factors)
  factors
}

// Returns the factors that have chosen items, each narrowed to those. They have to be whole orbits.
pub fn narrowed_factors<T: Ordered + Key + Copy + Owned>(
  factors: [Factor<T>],
  chosen: Set<T>,
) -> List<Factor<T>> {
  claim if are_apart(factors) { are_narrowed_from(result, factors, chosen) }

  item_count = factors.sum(factor => factor.items.count(item => chosen.has(item)))
  budget_per_item = single_step_budget / max(item_count, 1)
  var parts = List<Factor<T>>()
  for at, factor in factors {
    invariant if are_apart(factors) { are_narrowed_from(parts, factors[..at], chosen) }

    // One with no items would slow down every call.
    if factor.items.any(item => chosen.has(item)) {
      parts.push(factor.narrowed(chosen, budget_per_item))
    }
  }

  parts
}

// Two generators go in the same family if they move the same item, or are linked by others that do.
fn families_of<T: Ordered + Key + Copy + Owned>(
  generators: [Permutation<T>],
) -> List<List<Permutation<T>>> {
  claim are_families_of(result, generators)

  var linked = UnionFind.new(), first_mover = Map<T, Size>()
  for index, generator in generators {
    invariant every done in 0..index {
      is_linked(linked, first_mover, done, generators[done].moved_items())
    }

    moved = generator.moved_items()
    for at, item in moved {
      invariant every done in 0..index {
        is_linked(linked, first_mover, done, generators[done].moved_items())
      }

      invariant is_linked(linked, first_mover, index, moved[..at])

      _ = linked.union(index, first_mover.get_or_insert(item, index))
    }
  }

  spec sets = linked
  var families = Map<Size, List<Permutation<T>>>()
  for index, generator in generators {
    invariant linked.has_same_roots(sets)
    invariant every root, family in families {
      every member in family {
        generators.has(member) and is_rooted(sets, first_mover, root, member)
      }
    }

    invariant every done in 0..index {
      families.get(sets.smallest_in_set(done)) is some(family) and family.has(generators[done])
    }

    prove is_rooted(sets, first_mover, sets.smallest_in_set(index), generator)
    families.get_or_insert(linked.find(index), []).push(generator)
  }

  proof roots_keep_families_apart(sets, first_mover, families.entry_list())
  families.values()
}

fn Factor.new(generators: [Permutation<T>], budget_per_item: Size) -> Factor<T> {
  claim every item: T {
    result.items.has(item) == any generator in generators { generator.apply(item) != item }
  }

  claim every generator in generators { result.owns(generator) }
  claim result.is_made_by(generators)

  items = items_moved_by(generators)
  numbered = generators.map(generator => {
    images_on(items, generator) else panic("a generator keeps to the items that it moves")
  })

  chain = Chain.new(items.size, numbered, longest_route_for(items.size, budget_per_item))
  factor = Factor { items, chain }
  proof is_generated(factor, generators, numbered)
  factor
}

fn items_moved_by<T: Ordered + Key + Copy + Owned>(generators: [Permutation<T>]) -> List<T> {
  claim is_rising(result)
  claim every item: T {
    result.has(item) == any generator in generators { generator.apply(item) != item }
  }

  var items = generators.flat_map(generator => generator.moved_items())
  items.sort()
  items.dedup()
  items
}

// Their product is the factor's size.
pub fn Factor.orbit_lengths(self) -> List<Size> {
  claim result == @limits()

  @chain.orbit_lengths()
}

// Whether some element does to this factor's items just what the permutation does.
pub fn Factor.agrees_with(self, permutation: Permutation<T>) -> Bool {
  claim result == @allows(permutation)

  images_on(@items, permutation) is some(images) and @chain.has(images)
}

// Returns what an element of the whole group does to this factor's points.
pub fn Factor.images_for(self, element: Permutation<T>) -> Images {
  images_on(@items, element) else panic("an element keeps each factor's items among themselves")
}

// Returns how many of this factor's items the permutation moves.
pub fn Factor.count_moved(self, permutation: Permutation<T>) -> Int {
  claim result == moved_among(@items, permutation).size

  @items.count(item => permutation.apply(item) != item)
}

pub fn Factor.generators(self) -> List<Permutation<T>> {
  claim every generator in result { @owns(generator) }
  claim @is_made_by(result)

  numbered = @chain.generators()
  generators = numbered.map(images => @permutation_of(images))
  proof is_generated(self, generators, numbered)
  generators
}

pub fn Factor.is_abelian(self) -> Bool {
  claim result == @has_commuting_elements()

  @chain.is_abelian()
}

pub fn Factor.has_item(self, item: T) -> Bool {
  claim result == @items.has(item)

  point_of(@items, item) is not none
}

// Returns the orbits that have more than one item, each in order.
pub fn Factor.orbits(self) -> List<List<T>> {
  claim every orbit in result { orbit.size > 1 and @has_orbit(orbit) }
  claim every item in @items {
    @has_orbit([item]) or any orbit in result { orbit.has(item) }
  }

  numbered = orbits_of(@items.size, @chain.generators())
  prove every orbit in numbered { @has_orbit(items_at(@items, orbit)) } by {
    orbit_of_items(self, orbit)
  }

  prove every orbit in numbered {
    if orbit.size == 1 { items_at(@items, orbit) == [@items[orbit[0]]] }
  }

  orbits = numbered.filter(orbit => orbit.size > 1).map(orbit => orbit.map(point => @items[point]))
  prove every orbit in numbered { orbit.size == 1 or orbits.has(items_at(@items, orbit)) }
  orbits
}

pub fn Factor.stabiliser(self, fixed: Set<T>) -> Factor<T> {
  claim result.items == @items
  claim every candidate: Permutation<T> {
    result.allows(candidate)
      == (@allows(candidate)
        and every item in @items { not fixed.has(item) or candidate.apply(item) == item })
  }

  Factor { items: @items, chain: @chain.stabiliser(@points_among(fixed)) }
}

fn Factor.narrowed(self, chosen: Set<T>, budget_per_item: Size) -> Factor<T> {
  claim result.is_narrowed_from(self, chosen)

  points = @points_among(chosen)
  longest_route = longest_route_for(points.size, budget_per_item)
  if longest_route == @chain.longest_route and @items.all(item => chosen.has(item)) {
    proof matches_what_it_allows(self)
    return self
  }

  chain = @chain.narrowed(points, longest_route)
  part = Factor { items: points.map(point => @items[point]), chain }
  proof narrows_as_its_chain(part, self, points)
  part
}

// Returns the points of those of its items that are in the set, in order.
pub fn Factor.points_among(self, chosen: Set<T>) -> List<Point> {
  claim every point in result { point < @items.size and chosen.has(@items[point]) }
  claim every point, item in @items { not chosen.has(item) or result.has(as_point(point)) }
  claim is_rising(result)

  var points = List<Point>()
  for point, item in @items {
    if chosen.has(item) { points.push(Point(point)) }
  }

  points
}

// Returns an element that brings the chosen items home from the position, if there is one.
pub fn Factor.solving_element(self, position: Permutation<T>, chosen: Set<T>) -> Images? {
  claim if result is some(images) { @is_solved_by(images, position, chosen) }
  claim if result is none {
    every candidate: Permutation<T> { not @solves(candidate, position, chosen) }
  }

  prove every candidate: Permutation<T> {
    every item: T {
      if @allows(candidate) and @items.has(candidate.apply(item)) { @items.has(item) }
    }
  } by {
    lets_nothing_in(self, candidate, item)
  }

  homes = @points_among(chosen)
  var strays = List<Stray>()
  for at, home in homes {
    invariant strays.size == at and are_below(strays, @items.size)
    invariant every done, stray in strays {
      stray.home == homes[done] and @items[stray.place] == position.apply(@items[stray.home])
    }

    strays.push(Stray { place: try point_of(@items, position.apply(@items[home])), home })
  }

  prove every candidate: Permutation<T> {
    if @allows(candidate) {
      @solves(candidate, position, chosen) == brings_home(images_of(@items, candidate), strays)
    }
  }

  @chain.solving_element(strays)
}

// Returns the element that these numbers pick. See `Chain.element`.
pub fn Factor.element(self, numbers: [Size]) -> Images {
  require @chain.accepts(numbers)
  claim @is_picked(numbers, result)

  @chain.element(numbers)
}

// Returns where these images send each of its items.
pub fn Factor.destinations(self, images: [Point]) -> List<T> {
  require images.size == @items.size
  claim @sends_items_to(images, result)

  images.map(image => @items[image])
}

fn Factor.permutation_of(self, images: [Point]) -> Permutation<T> {
  proved require permutes(images, @items.size)
  claim is_just(result, @items, images)

  Permutation<T>.from_images(@items, @destinations(images)) catch _ {
    panic("a chain holds only permutations of its points")
  }
}

// Returns none if the permutation sends one of the items to something that isn't among them.
fn images_on<T: Ordered + Key + Copy + Owned>(items: [T], permutation: Permutation<T>) -> Images? {
  require items.size <= max_degree
  proved require is_rising(items)
  claim (result is none) == any item in items { not items.has(permutation.apply(item)) }
  claim if result is some(images) {
    acts_as(permutation, items, images) and permutes(images, items.size)
  }

  var images = Images()
  for at, item in items {
    invariant images.size == at
    invariant every done in 0..at {
      images[done] < items.size and items[images[done]] == permutation.apply(items[done])
    }

    images.push(try point_of(items, permutation.apply(item)))
  }

  images
}

fn point_of<T: Ordered + Key + Copy + Owned>(items: [T], item: T) -> Point? {
  proved require is_rising(items)
  claim if result is some(point) { items.get(point) == item } else { not items.has(item) }

  at = items.partition_point(other => other < item)
  if at < items.size and items[at] == item { Point(at) } else { none }
}

// This is what `agrees_with` tests.
pub spec fn Factor.allows(self, candidate: Permutation<T>) -> Bool {
  images = images_of(@items, candidate)
  acts_as(candidate, @items, images) and @chain.group().has(images)
}

// It does what an element does, and brings those of the chosen items that are this factor's home.
pub spec fn Factor.solves(
  self,
  candidate: Permutation<T>,
  position: Permutation<T>,
  chosen: Set<T>,
) -> Bool {
  @allows(candidate) and every item in @items {
    not chosen.has(item) or candidate.apply(position.apply(item)) == item
  }
}

// Whatever acts as these images do solves it.
pub spec fn Factor.is_solved_by(
  self,
  images: [Point],
  position: Permutation<T>,
  chosen: Set<T>,
) -> Bool {
  permutes(images, @items.size) and every candidate: Permutation<T> {
    if acts_as(candidate, @items, images) { @solves(candidate, position, chosen) }
  }
}

// It's an element of this factor, and so moves no other's items.
pub spec fn Factor.owns(self, candidate: Permutation<T>) -> Bool {
  @allows(candidate) and every item: T { @items.has(item) or candidate.apply(item) == item }
}

// These generators can make each element of this factor.
pub spec fn Factor.is_made_by(self, generators: [Permutation<T>]) -> Bool {
  every images: Images {
    if @chain.group().has(images) { has_recipe(generators, @items, images) }
  }
}

// No item is in two of them.
pub spec fn are_apart<T: Ordered + Key + Copy + Owned>(factors: [Factor<T>]) -> Bool {
  every later in 0..factors.size {
    every earlier in 0..later {
      every item in factors[earlier].items { not factors[later].items.has(item) }
    }
  }
}

// It moves only the factors' items, and does to each factor's what one of its elements does.
pub spec fn product_has<T: Ordered + Key + Copy + Owned>(
  factors: [Factor<T>],
  candidate: Permutation<T>,
) -> Bool {
  moves_only_items_of(factors, candidate) and every factor in factors { factor.allows(candidate) }
}

pub spec fn moves_only_items_of<T: Ordered + Key + Copy + Owned>(
  factors: [Factor<T>],
  candidate: Permutation<T>,
) -> Bool {
  every item: T {
    candidate.apply(item) == item or any factor in factors { factor.items.has(item) }
  }
}

// Each generator is an element of a factor, and together they can make each element of each factor.
pub spec fn are_factors_of<T: Ordered + Key + Copy + Owned>(
  factors: [Factor<T>],
  generators: [Permutation<T>],
) -> Bool {
  are_apart(factors)
    and (every generator in generators {
      any factor in factors { factor.owns(generator) }
    })
    and every factor in factors { factor.is_made_by(generators) }
}

// It lists, once each, just the items that any one of them can be sent to.
pub spec fn Factor.has_orbit(self, orbit: [T]) -> Bool {
  opaque

  claim if result {
    every item in orbit { @items.has(item) }
  }

  has_no_repeats(orbit) and every start in orbit {
    @items.has(start) and every end: T { orbit.has(end) == @sends(start, end) }
  }
}

pub spec fn Factor.has_commuting_elements(self) -> Bool { @chain.group().is_abelian() }

pub spec fn Factor.limits(self) -> [Size] { @chain.limits() }

pub spec fn Factor.numbers_for(self, element: Permutation<T>) -> [Size] {
  @chain.numbers_for(images_of(@items, element))
}

// These images are the element that the numbers pick.
pub spec fn Factor.is_picked(self, numbers: [Size], images: [Point]) -> Bool {
  @chain.group().has(images) and @chain.numbers_for(images) == numbers
}

// These images send the factor's items to these destinations.
pub spec fn Factor.sends_items_to(self, images: [Point], destinations: [T]) -> Bool {
  images.size == @items.size
    and destinations.size == @items.size
    and every at, image in images { @items.get(image) == destinations[at] }
}

// The permutation does to the items what the images do to their positions.
pub spec fn acts_as<T: Ordered + Key + Copy + Owned>(
  permutation: Permutation<T>,
  items: [T],
  images: [Point],
) -> Bool {
  images.size == items.size
    and every at in 0..items.size { items.get(images[at]) == permutation.apply(items[at]) }
}

spec fn is_rising<T: Ordered + Key + Copy + Owned>(items: [T]) -> Bool {
  every later in 0..items.size {
    every earlier in 0..later { items[earlier] < items[later] }
  }
}
