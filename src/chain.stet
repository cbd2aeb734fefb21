// A stabiliser chain, and what can be read from one as it stands. The parts in chain/ build one,
// sample it, and make others from it.
//
// The first level has the whole group, and each later one has the subgroup of the level above that
// fixes that level's base. Each element is a product of one way home from each level, in just one
// way, so the orbits' lengths multiply to the group's size.

part chain/build, chain/known_size, chain/sample, chain/bases, chain/narrow, chain/strays
part lemmas/chain, lemmas/ceiling, lemmas/counting, lemmas/narrowed_chain, lemmas/numbering

import random
import ./ceiling { factor_left, has_every_order, has_only_even_generators, is_at_ceiling }
import ./generated { Generated, fixes_all }
import ./images {
  Images, Point, blend, first_moved, identity, inverse_of, max_degree, permutes, product, regroup,
  unmoved, unmoved_changes_nothing,
}
import ./level { Level, goes_home }
import ./natural { Natural, multiplied, product_of }
import ./parity { is_even }
import ./partition { orbits_of }

pub type Chain {
  pub readonly degree: Size,
  pub readonly longest_route: u8,
  pub readonly levels: List<Level>,
}
  claim @degree <= max_degree and @longest_route >= 1
  claim every level in @levels { level.orbit.degree() == @degree }
  // Each level's group is inside the one above, and fixes that one's base.
  claim every depth, level in @levels { level.is_above(group_at(@levels, @degree, depth + 1)) }

pub fn Chain.generators(self) -> List<Images> {
  claim result == @group().generators
  claim every generator in result { permutes(generator, @degree) }

  if @levels.first() is some(top) { top.generator_images() } else { [] }
}

pub fn Chain.is_abelian(self) -> Bool {
  claim result == @group().is_abelian()

  if @levels.first() is some(top) { top.ceiling.is_abelian } else { true }
}

pub fn Chain.orbit_lengths(self) -> List<Size> {
  claim result == @limits()

  @levels.map(level => level.orbit.points.size)
}

// A complete chain has this many elements.
fn Chain.size(self) -> Natural {
  claim result.value() == @products_from(0).size and result.value() >= 1

  proof counts_its_products(self, 0)
  product_of(@orbit_lengths())
}

fn Chain.moves(self, point: Point) -> Bool {
  claim every element: Images {
    if not result and @group().has(element) { fixes_all(element, [point]) }
  }

  prove every element: Images {
    if @group().has(element) and point < @degree and @group().fixes(point) {
      element[point] == point
    }
  } by {
    generated.element_fixes(@group(), element, point)
  }

  @levels.first() is some(top) and top.ceiling.is_moved[point]
}

internal fn Chain.has(self, take images: Images) -> Bool {
  proved require permutes(images, @degree)
  proved require @is_complete()
  claim result == @group().has(images)

  @sift(0, edit images)
  first_moved(images) is none
}

// Divides an element by members of the group at this depth, to fix as many bases as it can. That
// leaves the identity exactly when the element is a member.
fn Chain.sift(self, depth: Size, edit element: [Point]) {
  proved require depth <= @levels.size, permutes(element, @degree)
  claim is_divided(old element, element, @group_at(depth))
  claim if @is_complete_from(depth) and @group_at(depth).has(old element) {
    element == unmoved(@degree)
  }

  for at, level in @levels[depth..] {
    invariant is_divided(old element, element, @group_at(depth))
    invariant @group_at(depth + at).is_within(@group_at(depth))

    invariant if @is_complete_from(depth) and @group_at(depth).has(old element) {
      @group_at(depth + at).has(element)
    }

    proof if level.group().has(element) { goes_home(level, element) }
    point = element[level.orbit.base]
    if not level.orbit.has(point) { return }
    proof divides_further(old element, element, level.orbit.ways_home[point], @group_at(depth))
    level.orbit.send_home(point, edit element)
  }

  proof generated.none_make_only_unmoved(@group_at(@levels.size))
}

// The group that the whole chain is for.
pub spec fn Chain.group(self) -> Generated { @group_at(0) }

// An element is picked by a number below each of these.
pub spec fn Chain.limits(self) -> [Size] { @lengths_from(0) }

spec fn Chain.group_at(self, depth: Int) -> Generated { group_at(@levels, @degree, depth) }

// Each level's group has every element of the one above that fixes that one's base.
pub spec fn Chain.is_complete(self) -> Bool { @is_complete_from(0) }

spec fn Chain.is_complete_from(self, first: Int) -> Bool {
  every depth in first..@levels.size { @is_complete_at(depth) }
}

spec fn Chain.is_complete_at(self, depth: Int) -> Bool {
  level = @levels.get(depth) else return true
  level.is_completed_by(@group_at(depth + 1))
}

// Past the last level, there's only the identity.
spec fn group_at(levels: [Level], degree: Int, depth: Int) -> Generated {
  if 0 <= depth < levels.size {
    levels[depth].group()
  } else {
    Generated { degree, generators: [] }
  }
}
