// A stabiliser chain, built by the deterministic Schreier-Sims algorithm, in the incremental form
// of Knuth's "Efficient representation of perm groups" (1991).
//
// The first level has the whole group, and each later one has the subgroup of the level above that
// fixes that level's base. Each element is a product of one way home from each level, in just one
// way, so the orbits' lengths multiply to the group's size.

part rebuild, lemmas/chain, lemmas/ceiling, lemmas/counting, lemmas/narrowed_chain, lemmas/numbering

import random
import ./ceiling { factor_left, has_every_order, has_only_even_generators, is_at_ceiling }
import ./generated { Generated, fixes_all }
import ./images {
  Images, Point, blend, first_moved, identity, inverse_of, max_degree, permutes, product, regroup,
  unmoved, unmoved_changes_nothing,
}
import ./level { Level, goes_home }
import ./natural { Natural, multiplied, product_of }
import ./parity { is_even }
import ./partition { orbits_of }

pub type Chain {
  pub readonly degree: Size,
  pub readonly longest_route: u8,
  pub readonly levels: List<Level>,
}
  claim @degree <= max_degree and @longest_route >= 1
  claim every level in @levels { level.orbit.degree() == @degree }
  // Each level's group is inside the one above, and fixes that one's base.
  claim every depth, level in @levels { level.is_above(group_at(@levels, @degree, depth + 1)) }

// A point that has to be brought home from where it is.
pub data Stray { place: Point, home: Point }

internal fn Chain.new(degree: Size, generators: [Images], longest_route: u8) -> Chain {
  require longest_route >= 1, degree <= max_degree
  proved require every generator in generators { permutes(generator, degree) }
  claim result.degree == degree and result.group().is_same_as(Generated { degree, generators })
  claim result.is_complete()

  var chain = Chain { degree, longest_route, levels: [] }
  chain.add_generators(generators)
  chain
}

pub fn Chain.generators(self) -> List<Images> {
  claim result == @group().generators
  claim every generator in result { permutes(generator, @degree) }

  if @levels.first() is some(top) { top.generator_images() } else { [] }
}

pub fn Chain.is_abelian(self) -> Bool {
  claim result == @group().is_abelian()

  if @levels.first() is some(top) { top.ceiling.is_abelian } else { true }
}

// Returns a chain for the subgroup that fixes each of these points.
internal fn Chain.stabiliser(self, points: [Point]) -> Chain {
  proved require @is_complete()
  claim result.degree == @degree and result.is_complete()
  claim result.group().is_stabiliser(@group(), points)

  var subgroup = self, left = points.filter(point => @moves(point))
  while not left.is_empty() {
    invariant subgroup.degree == @degree
      and subgroup.is_complete()
      and subgroup.group().is_within(@group())
    invariant every element: Images {
      if @group().has(element) and fixes_all(element, points) { subgroup.group().has(element) }
    }

    invariant every point in left { points.has(point) }
    invariant every element: Images {
      every point in points {
        if subgroup.group().has(element) and not left.has(point) { fixes_all(element, [point]) }
      }
    }

    // Each of them costs a level, and fixing a few often fixes all the rest.
    subgroup = subgroup.below_bases(left.first_items(subgroup.levels.size))
    left.retain(point => subgroup.moves(point))
  }

  subgroup
}

// Returns a chain for what the elements do to these points, which have to be whole orbits. It knows
// them by their positions in the list.
internal fn Chain.narrowed(self, points: [Point], longest_route: u8) -> Chain {
  require longest_route >= 1, points.size <= max_degree
  proved require @is_complete(), points.all_distinct(point => point)
  proved require every point in points { point < @degree }
  claim result.degree == points.size and result.is_complete()
  claim has_just_parts(result.group(), @group(), points)

  var positions = List<Point?>.filled(@degree, none)
  for at, point in points { positions[point] = Point(at) }

  parts = @generators().map(whole => part_of(whole, points, positions))
  spec wanted = Generated { degree: points.size, generators: parts }
  proof parts_make_parts(wanted, @group(), points)

  // Finding the size takes a stabiliser of the whole group, whose cost grows with its levels. Doing
  // without takes a try for each point of an orbit, so that's cheaper if they're all short.
  if orbits_of(points.size, parts).all(orbit => orbit.size <= @levels.size) {
    return Chain.new(points.size, parts, longest_route)
  }

  // Elements become one just when they differ by one of these, which gives the narrowed size.
  unseen = @stabiliser(points)
  prove every listing: Listing {
    if is_listing_from(wanted, listing.elements) {
      listing.elements.size * unseen.products_from(0).size <= @products_from(0).size
    }
  } by {
    parts_fit(self, unseen, points, listing.elements)
  }

  Chain.of_known_size(points.size, [], parts, longest_route, @size(), unseen.size())
}

fn part_of(whole: [Point], points: [Point], positions: [Point?]) -> Images {
  proved require permutes(whole, positions.size), points.size <= max_degree
  proved require points.all_distinct(point => point)
  proved require every point, position in positions {
    if position is some(at) { points.get(at) == point }
  }

  claim is_part(result, whole, points) and permutes(result, points.size)

  points.map(point => positions[whole[point]] else panic("the points are whole orbits"))
}

// Returns an element that brings each of the strays home, if there is one.
internal fn Chain.way_home(self, strays: [Stray]) -> Images? {
  proved require @is_complete(), are_below(strays, @degree)
  claim if result is some(element) { @group().has(element) and brings_home(element, strays) }
  claim if result is none {
    every element: Images { not (@group().has(element) and brings_home(element, strays)) }
  }

  proof generated.has_unmoved(@group())
  proof starts_on_course(@group(), strays)
  var subgroup = self
  var element = identity(@degree)
  var left = strays.filter(stray => @moves(stray.home))
  while not left.is_empty() {
    invariant subgroup.degree == @degree and subgroup.is_complete()
    invariant subgroup.group().is_within(@group()) and @group().has(element)
    invariant is_on_course(element, @group(), subgroup.group(), strays)
    invariant every stray in left { strays.has(stray) }
    invariant every other: Images {
      every stray in strays {
        if subgroup.group().has(other) and not left.has(stray) { fixes_all(other, [stray.home]) }
      }
    }

    // As for a stabiliser, a few often decide where all the rest go.
    batch = left.first_items(subgroup.levels.size)
    rebased = subgroup.rebased(batch.map(stray => stray.home))
    if not rebased.bring_to_bases(batch, edit element) { return none }
    proof below_bases_is_stabiliser(rebased, batch.map(stray => stray.home))
    subgroup = rebased.below(batch.size)
    left.retain(stray => subgroup.moves(stray.home))
  }

  if strays.all(stray => element[stray.place] == stray.home) { element } else { none }
}

// Follows an element with a way home for each stray, whose homes are the first bases. Returns false
// if one of them is outside its level's orbit.
fn Chain.bring_to_bases(self, strays: [Stray], edit element: [Point]) -> Bool {
  proved require @is_complete(), permutes(element, @degree), are_below(strays, @degree)
  proved require strays.size <= @levels.size
  proved require every depth, stray in strays { @levels[depth].orbit.base == stray.home }
  claim is_divided(old element, element, @group())
  claim every scramble: Images {
    if scatters(scramble, strays, @degree) and @group().has(product(scramble, old element)) {
      result and @group_at(strays.size).has(product(scramble, element))
    }
  }

  for depth, stray in strays {
    invariant is_divided(old element, element, @group()) and @group_at(depth).is_within(@group())
    invariant every scramble: Images {
      if scatters(scramble, strays, @degree) and @group().has(product(scramble, old element)) {
        @group_at(depth).has(product(scramble, element))
      }
    }

    orbit = @levels[depth].orbit
    point = element[stray.place]
    prove every scramble: Images {
      if scatters(scramble, strays, @degree) and @group_at(depth).has(product(scramble, element)) {
        orbit.points.has(point)
          and @group_at(depth + 1).has(product(scramble, product(element, orbit.ways_home[point])))
      }
    } by {
      goes_home(@levels[depth], product(scramble, element))
      regroup(scramble, element, orbit.ways_home[point], @degree)
    }

    if not orbit.has(point) { return false }
    proof divides_further(old element, element, orbit.ways_home[point], @group())
    orbit.send_home(point, edit element)
  }

  true
}

fn Chain.moves(self, point: Point) -> Bool {
  claim every element: Images {
    if not result and @group().has(element) { fixes_all(element, [point]) }
  }

  prove every element: Images {
    if @group().has(element) and point < @degree and @group().fixes(point) {
      element[point] == point
    }
  } by {
    generated.element_fixes(@group(), element, point)
  }

  @levels.first() is some(top) and top.ceiling.is_moved[point]
}

// Builds a chain for the same group that has these as its first bases, and returns the rest of it.
fn Chain.below_bases(self, points: [Point]) -> Chain {
  proved require @is_complete()
  claim result.degree == @degree and result.is_complete()
  claim result.group().is_stabiliser(@group(), points)

  rebased = @rebased(points)
  proof below_bases_is_stabiliser(rebased, points)
  rebased.below(points.size)
}

fn Chain.rebased(self, points: [Point]) -> Chain {
  proved require @is_complete()
  claim result.degree == @degree and result.is_complete() and result.group().is_same_as(@group())
  claim points.size <= result.levels.size
  claim every at, point in points { result.levels[at].orbit.base == point }

  proof fits_in_its_size(self)
  Chain.of_known_size(@degree, points, @generators(), @longest_route, @size(), Natural.of(1))
}

// Drops the levels above this depth.
fn Chain.below(take self, depth: Size) -> Chain {
  proved require depth <= @levels.size, @is_complete()
  claim result.degree == old @degree and result.is_complete()
  claim result.group() == (old self).group_at(depth)

  @levels.remove_range(0, depth)

  self
}

pub fn Chain.orbit_lengths(self) -> List<Size> {
  claim result == @limits()

  @levels.map(level => level.orbit.points.size)
}

internal fn Chain.has(self, take images: Images) -> Bool {
  proved require permutes(images, @degree)
  proved require @is_complete()
  claim result == @group().has(images)

  @sift(0, edit images)
  first_moved(images) is none
}

// Whether there's a number for each level, and it's below the length of that level's orbit.
pub fn Chain.accepts(self, numbers: [Size]) -> Bool {
  claim result == is_below(numbers, @limits())

  numbers.size == @levels.size
    and every depth, level in @levels { numbers[depth] < level.orbit.points.size }
}

// Returns the product of one way home from each level, which that level's number picks.
internal fn Chain.element(self, numbers: [Size]) -> Images {
  proved require is_below(numbers, @limits())
  claim @group().has(result) and @numbers_for(result) == numbers

  var element = identity(@degree)
  proof picked_has_its_numbers(self, 0, numbers)
  proof unmoved_changes_nothing(@picked(0, numbers), @degree)
  for depth, level in @levels {
    invariant product(element, @picked(depth, numbers)) == @picked(0, numbers)

    point = level.orbit.points[numbers[depth]]
    proof regroup(element, level.orbit.ways_home[point], @picked(depth + 1, numbers), @degree)
    level.orbit.send_home(point, edit element)
  }

  element
}

// Every generator is tried, after a blend of them that usually leaves the rest with nothing to add.
fn Chain.add_generators(edit self, generators: [Images]) {
  spec wanted = Generated { degree: old @degree, generators }
  proved require every generator in generators { permutes(generator, @degree) }
  proved require every level in @levels { level.group().generators.is_empty() }
  claim @keeps_bases(old self) and @group().is_same_as(wanted) and @is_complete()

  proof empty_levels_are_complete(self)
  proof generated.is_subgroup(@group(), wanted)
  if @enlarge_by_some(0, blend(@degree, generators) + generators) { @complete() }
  for at, generator in generators {
    invariant @keeps_bases(old self) and @group().is_within(wanted)
    invariant every done in generators[..at] { @group().has(done) }
    invariant @is_complete() and @has_kept_tries()

    proof generated.has_generator(wanted, generator)
    if not @plainly_has(generator) and @enlarge(0, generator) { @complete() }
  }

  proof generated.is_subgroup(wanted, @group())
}

// Once a chain has every order of its points, or every even one, it can tell a member in one pass.
// Sifting takes a pass for each level, which adds up to minutes if any two items may swap.
fn Chain.plainly_has(self, element: [Point]) -> Bool {
  proved require permutes(element, @degree)
  claim if result { @group().has(element) }

  top = @levels.first() else return false
  if not top.ceiling.is_filled_by(@orbit_lengths()) or not top.ceiling.covers(element) {
    return false
  }

  proof has_each_order(self, element)
  true
}

// Completes the chain after its first level has grown. The levels below `depth` are always a
// complete chain for the group that they generate, so sifting through them is an exact test of
// membership. Each time that a level gets generators, its group at least doubles. That can happen
// at most log2(degree!) times, so the work is polynomial.
fn Chain.complete(edit self) {
  proved require @levels.size > 0, @is_complete_from(1), @has_kept_tries()
  claim @keeps_bases(old self) and @group() == (old self).group()
  claim @is_complete() and @has_kept_tries()

  var depth = 0, has_grown = true
  while depth >= 0 {
    invariant depth < @levels.size and @keeps_bases(old self) and @group() == (old self).group()
    invariant @is_complete_from(depth + 1) and @has_kept_tries()

    if has_grown {
      // The answers don't depend on this step. Without it, a level's group grows a little at a
      // time, and ends with about as many generators as it has points.
      has_grown = @enlarge_by_some(depth + 1, @levels[depth].stabiliser_blend())
    } else if @has_reached_ceiling(depth) {
      depth -= 1
    } else if @levels[depth].next_schreier_generator() is some(element) {
      has_grown = @enlarge(depth + 1, element)
    } else {
      depth -= 1
    }

    if has_grown { depth += 1 }
  }
}

fn Chain.has_reached_ceiling(self, depth: Size) -> Bool {
  proved require depth < @levels.size

  // A ceiling is never too low: the levels below already have every element that fixes this base.
  claim if result { @is_complete_at(depth) }

  proof if is_at_ceiling(@group_at(depth), @lengths_from(depth)) { ceiling_is_enough(self, depth) }
  @levels[depth].ceiling.is_reached_by(@levels[depth..].map(level => level.orbit.points.size))
}

// Adds the first two candidates, and then any that the level's orbit is too short for. Returns
// whether any was added.
//
// Two are usually enough, and each generator makes a level slower to complete. But a group whose
// orbit is too short seldom reaches a ceiling, so completing it can take a thousand times as long
// as completing the whole group would.
fn Chain.enlarge_by_some(edit self, depth: Size, candidates: [Images]) -> Bool {
  proved require depth <= @levels.size, every element in candidates { @can_take(depth, element) }
  claim @differs_only_at(old self, depth)
  claim @group_at(depth).has_grown_at_most_by((old self).group_at(depth), candidates)
  claim if result { depth < @levels.size } else { identical(self, old self) }

  var has_grown = false
  for element in candidates.first_items(2) {
    if @enlarge(depth, element) { has_grown = true }
  }

  while candidates.first_where(element => @leaves_orbit(depth, element)) is some(element) {
    invariant @differs_only_at(old self, depth)

    has_grown = @enlarge(depth, element)

    // So the loop never picks the same one twice.
    prove has_grown
  }

  has_grown
}

// Whether the element takes a point out of the orbit at this depth. Past the last level, every
// point is an orbit of its own.
fn Chain.leaves_orbit(self, depth: Size, element: [Point]) -> Bool {
  claim if result { not @group_at(depth).has(element) }

  level = @levels.get(depth) else return first_moved(element) is not none
  proof if level.group().has(element) {
    generated.element_keeps_to(level.group(), element, level.orbit.points)
  }

  level.orbit.points.any(point => not level.orbit.has(element[point]))
}

// Adds an element to the group at this depth, unless sifting shows it to be a member. Returns
// whether it was added.
fn Chain.enlarge(edit self, depth: Size, take element: Images) -> Bool {
  proved require depth <= @levels.size, @can_take(depth, element)
  claim @differs_only_at(old self, depth)
  claim @group_at(depth).has_grown_from((old self).group_at(depth), [element])
  claim if result { depth < @levels.size } else { identical(self, old self) }

  proof generated.has_unmoved(@group_at(depth))
  @sift(depth, edit element)
  moved = first_moved(element) else return false
  proof generated.joining_grows(@group_at(depth), element)
  if depth == @levels.size { @levels.push(Level.new(@degree, moved, @longest_route)) }
  @levels[depth].add_generator(element)
  true
}

// Divides an element by members of the group at this depth, to fix as many bases as it can. That
// leaves the identity exactly when the element is a member.
fn Chain.sift(self, depth: Size, edit element: [Point]) {
  proved require depth <= @levels.size, permutes(element, @degree)
  claim is_divided(old element, element, @group_at(depth))
  claim if @is_complete_from(depth) and @group_at(depth).has(old element) {
    element == unmoved(@degree)
  }

  for at, level in @levels[depth..] {
    invariant is_divided(old element, element, @group_at(depth))
    invariant @group_at(depth + at).is_within(@group_at(depth))

    invariant if @is_complete_from(depth) and @group_at(depth).has(old element) {
      @group_at(depth + at).has(element)
    }

    proof if level.group().has(element) { goes_home(level, element) }
    point = element[level.orbit.base]
    if not level.orbit.has(point) { return }
    proof divides_further(old element, element, level.orbit.ways_home[point], @group_at(depth))
    level.orbit.send_home(point, edit element)
  }

  proof generated.none_make_only_unmoved(@group_at(@levels.size))
}

// The group that the whole chain is for.
pub spec fn Chain.group(self) -> Generated { @group_at(0) }

// An element is picked by a number below each of these.
pub spec fn Chain.limits(self) -> [Size] { @lengths_from(0) }

// The numbers that pick this element.
pub spec fn Chain.numbers_for(self, element: [Point]) -> [Size] { @numbers_from(0, element) }

pub spec fn is_below(numbers: [Size], limits: [Size]) -> Bool {
  numbers.size == limits.size and every at, number in numbers { number < limits[at] }
}

pub spec fn are_below(strays: [Stray], degree: Int) -> Bool {
  every stray in strays { stray.place < degree and stray.home < degree }
}

pub spec fn brings_home(element: [Point], strays: [Stray]) -> Bool {
  every stray in strays { element.get(stray.place) == stray.home }
}

spec fn Chain.group_at(self, depth: Int) -> Generated { group_at(@levels, @degree, depth) }

// Each level's group has every element of the one above that fixes that one's base.
pub spec fn Chain.is_complete(self) -> Bool { @is_complete_from(0) }

spec fn Chain.is_complete_from(self, first: Int) -> Bool {
  every depth in first..@levels.size { @is_complete_at(depth) }
}

spec fn Chain.is_complete_at(self, depth: Int) -> Bool {
  level = @levels.get(depth) else return true
  level.is_completed_by(@group_at(depth + 1))
}

// Past the last level, there's only the identity.
spec fn group_at(levels: [Level], degree: Int, depth: Int) -> Generated {
  if 0 <= depth < levels.size {
    levels[depth].group()
  } else {
    Generated { degree, generators: [] }
  }
}
