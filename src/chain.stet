// A stabiliser chain, built by the deterministic Schreier-Sims algorithm, in the incremental form
// of Knuth's "Efficient representation of perm groups" (1991).
//
// The first level has the whole group, and each later one has the subgroup of the level above that
// fixes that level's base. Each element is a product of one way home from each level, in just one
// way, so the orbits' lengths multiply to the group's size.

import ./images { Images, Point, first_moved, identity }
import ./level { Level }

pub type Chain { degree: Size, levels: List<Level> }

// Each generator has to be a permutation of the points below `degree`.
pub fn Chain.new(degree: Size, generators: [Images]) -> Chain {
  var chain = Chain { degree, levels: [] }
  for generator in generators { chain.add_generator(generator) }
  chain
}

pub fn Chain.generators(self) -> List<Images> {
  if @levels.first() is some(top) { top.generator_images() } else { [] }
}

// Returns a chain for the subgroup that fixes each of these points. That's what's left below them
// in a chain that has them as its first bases.
pub fn Chain.stabiliser(self, points: [Point]) -> Chain {
  var rebased = Chain { degree: @degree, levels: points.map(point => Level.new(@degree, point)) }
  for generator in @generators() { rebased.add_generator(generator) }
  rebased.levels.remove_range(0, points.size)
  rebased
}

pub fn Chain.orbit_lengths(self) -> List<Size> { @levels.map(level => level.orbit.size) }

pub fn Chain.has(self, take images: Images) -> Bool {
  @sift(0, edit images)
  first_moved(images) is none
}

// Returns the product of one way home from each level. `choose(n)` picks it, by a number below n.
pub fn Chain.element<E>(self, choose: fn(Size) -> Size fails E) -> Images fails E {
  var element = identity(@degree)
  for level in @levels {
    level.send_home(level.orbit[choose(level.orbit.size)], edit element)
  }

  element
}

// The levels below `depth` are always a complete chain for the group that they generate, so sifting
// through them is an exact test of membership. A level only gets a generator that enlarges its
// group, which at least doubles it. So it gets at most log2(degree!), and the work is polynomial.
fn Chain.add_generator(edit self, take generator: Images) {
  if not @enlarge(0, generator) { return }
  var depth = 0
  while depth >= 0 {
    if @levels[depth].next_schreier_generator() is some(element) {
      if @enlarge(depth + 1, element) { depth += 1 }
    } else {
      depth -= 1
    }
  }
}

// Adds an element to the group at this depth. Returns false if it was already a member.
fn Chain.enlarge(edit self, depth: Size, take element: Images) -> Bool {
  @sift(depth, edit element)
  moved = first_moved(element) else return false
  if depth == @levels.size { @levels.push(Level.new(@degree, moved)) }
  @levels[depth].add_generator(element)
  true
}

// Divides an element by members of the group at this depth, to fix as many bases as it can. That
// leaves the identity exactly when the element is a member.
fn Chain.sift(self, depth: Size, edit element: [Point]) {
  for level in @levels[depth..] {
    point = element[level.base]
    if not level.reaches(point) { return }
    level.send_home(point, edit element)
  }
}
