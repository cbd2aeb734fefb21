// A stabiliser chain, built by the deterministic Schreier-Sims algorithm, in the incremental form
// of Knuth's "Efficient representation of perm groups" (1991).
//
// The first level has the whole group, and each later one has the subgroup of the level above that
// fixes that level's base. Each element is a product of one way home from each level, in just one
// way, so the orbits' lengths multiply to the group's size.

import ./images { Images, Point, blend, first_moved, identity, max_degree, permutes }
import ./level { Level }

pub type Chain { pub readonly degree: Size, longest_route: u8, levels: List<Level> }
  claim @degree <= max_degree and @longest_route >= 1
  claim every level in @levels { level.orbit.degree() == @degree }

pub fn Chain.new(degree: Size, generators: [Images], longest_route: u8) -> Chain {
  require longest_route >= 1, degree <= max_degree
  proved require every generator in generators { permutes(generator, degree) }
  claim result.degree == degree

  var chain = Chain { degree, longest_route, levels: [] }
  chain.add_generators(generators)
  chain
}

pub fn Chain.generators(self) -> List<Images> {
  if @levels.first() is some(top) { top.generator_images() } else { [] }
}

// Returns a chain for the subgroup that fixes each of these points.
pub fn Chain.stabiliser(self, points: [Point]) -> Chain {
  claim result.degree == @degree

  var subgroup = self, left = points.filter(point => @moves(point))
  while not left.is_empty() {
    // Each of them costs a level, and fixing a few often fixes all the rest.
    subgroup = subgroup.below_bases(left.first_items(subgroup.levels.size))
    left.retain(point => subgroup.moves(point))
  }

  subgroup
}

fn Chain.moves(self, point: Point) -> Bool {
  @levels.first() is some(top) and top.ceiling.is_moved[point]
}

// Builds a chain for the same group that has these as its first bases, and returns the rest of it.
fn Chain.below_bases(self, points: [Point]) -> Chain {
  levels = points.map(point => Level.new(@degree, point, @longest_route))
  var rebased = Chain { degree: @degree, longest_route: @longest_route, levels }
  rebased.add_generators(@generators())
  rebased.levels.remove_range(0, points.size)
  rebased
}

pub fn Chain.orbit_lengths(self) -> List<Size> { @levels.map(level => level.orbit.points.size) }

pub fn Chain.has(self, take images: Images) -> Bool {
  proved require permutes(images, @degree)

  @sift(0, edit images)
  first_moved(images) is none
}

// Returns the product of one way home from each level. `choose(n)` picks it, by a number below n.
pub fn Chain.element<E>(self, choose: fn(Size) -> Size fails E) -> Images fails E {
  claim if succeeds { permutes(result, @degree) }

  var element = identity(@degree)
  for level in @levels {
    points = level.orbit.points
    level.orbit.send_home(points[choose(points.size)], edit element)
  }

  element
}

// Every generator is tried, after a blend of them that usually leaves the rest with nothing to add.
fn Chain.add_generators(edit self, generators: [Images]) {
  proved require every generator in generators { permutes(generator, @degree) }
  claim @degree == old @degree

  if @enlarge_by_all(0, blend(@degree, generators)) { @complete() }
  for generator in generators {
    if @enlarge(0, generator) { @complete() }
  }
}

// Completes the chain after its first level has grown. The levels below `depth` are always a
// complete chain for the group that they generate, so sifting through them is an exact test of
// membership. Each time that a level gets generators, its group at least doubles. That can happen
// at most log2(degree!) times, so the work is polynomial.
fn Chain.complete(edit self) {
  var depth = 0, has_grown = true
  while depth >= 0 {
    if has_grown {
      // The answers don't depend on this step. Without it, a level's group grows a little at a
      // time, and ends with about as many generators as it has points.
      has_grown = @enlarge_by_all(depth + 1, @levels[depth].stabiliser_blend())
    } else if @has_reached_ceiling(depth) {
      depth -= 1
    } else if @levels[depth].next_schreier_generator() is some(element) {
      has_grown = @enlarge(depth + 1, element)
    } else {
      depth -= 1
    }

    if has_grown { depth += 1 }
  }
}

fn Chain.has_reached_ceiling(self, depth: Size) -> Bool {
  @levels[depth].ceiling.is_reached_by(@levels[depth..].map(level => level.orbit.points.size))
}

// Returns whether any of them was added.
fn Chain.enlarge_by_all(edit self, depth: Size, take elements: List<Images>) -> Bool {
  proved require every element in elements { permutes(element, @degree) }
  claim @degree == old @degree

  var has_grown = false
  for element in take elements {
    if @enlarge(depth, element) { has_grown = true }
  }

  has_grown
}

// Adds an element to the group at this depth, unless sifting shows it to be a member. Returns
// whether it was added.
fn Chain.enlarge(edit self, depth: Size, take element: Images) -> Bool {
  proved require permutes(element, @degree)
  claim @degree == old @degree

  @sift(depth, edit element)
  moved = first_moved(element) else return false
  if depth == @levels.size { @levels.push(Level.new(@degree, moved, @longest_route)) }
  @levels[depth].add_generator(element)
  true
}

// Divides an element by members of the group at this depth, to fix as many bases as it can. That
// leaves the identity exactly when the element is a member.
fn Chain.sift(self, depth: Size, edit element: [Point]) {
  proved require permutes(element, @degree)
  claim permutes(element, @degree)

  for level in @levels[depth..] {
    point = element[level.orbit.base]
    if not level.orbit.has(point) { return }
    level.orbit.send_home(point, edit element)
  }
}
