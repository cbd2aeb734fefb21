// Splits all of the points into their orbits, where a chain's levels have only those of its bases.
// A factor lists its orbits by this, and `Chain.narrowed` asks how long they are.

import graph { UnionFind }
import ./generated { Generated }
import ./images {
  Images, Point, identity, inverse_of, inverse_undoes, max_degree, permutes, product, unmoved,
}

// Returns the orbits, each in order, with those of the points that never move.
internal fn orbits_of(degree: Size, generators: [Images]) -> List<List<Point>> {
  spec group = Generated { degree, generators }
  proved require degree <= max_degree, every generator in generators { permutes(generator, degree) }
  claim every orbit in result { is_orbit(group, orbit) }
  claim every point in 0..degree {
    any orbit in result { orbit.has(Point(point)) }
  }

  roots = linked_by(degree, generators).labels(degree)
  points = identity(degree)
  prove every a in 0..degree {
    every b in 0..degree { (roots[a] == roots[b]) == group.sends(a, b) }
  }

  points.group_by(point => roots[point]).values()
}

fn linked_by(degree: Size, generators: [Images]) -> UnionFind {
  spec group = Generated { degree, generators }
  proved require degree <= max_degree, every generator in generators { permutes(generator, degree) }
  claim every a in 0..degree {
    every b in 0..degree { are_linked(result, a, b) == group.sends(a, b) }
  }

  var linked = UnionFind.new()
  proof generated.has_unmoved(group)

  for at, generator in generators {
    // No set is larger than an orbit, and none is left by a generator that's done.
    invariant links_only_orbits(linked, group)
    invariant every done in generators[..at] { keeps_to_sets(done, linked) }

    proof generated.has_generator(group, generator)
    for point, image in generator {
      prove every a in 0..degree {
        every b in 0..degree {
          if are_linked(linked, a, point) and are_linked(linked, image, b) {
            group.sends(a, b) and group.sends(b, a)
          }
        }
      } by {
        sends_on(group, a, point, image)
        sends_on(group, a, image, b)
        sends_back(group, a, b)
      }

      _ = linked.union(point, image)
    }
  }

  prove every element: Images {
    if group.has(element) { keeps_to_sets(element, linked) }
  } by {
    generated.holds_throughout(group, element, other => keeps_to_sets(other, linked))
  }

  linked
}

// It lists, once each, just the points that any one of them can be sent to.
pub spec fn is_orbit(group: Generated, points: [Point]) -> Bool {
  points.size > 0 and points.all_distinct(point => point) and every start in points {
    start < group.degree and every end: Point { points.has(end) == group.sends(start, end) }
  }
}

spec fn are_linked(linked: UnionFind, a: Int, b: Int) -> Bool {
  linked.smallest_in_set(a) == linked.smallest_in_set(b)
}

spec fn links_only_orbits(linked: UnionFind, group: Generated) -> Bool {
  every a in 0..group.degree {
    every b in 0..group.degree {
      if are_linked(linked, a, b) { group.sends(a, b) }
    }
  }
}

spec fn keeps_to_sets(images: [Point], linked: UnionFind) -> Bool {
  every point, image in images { are_linked(linked, point, image) }
}

proof fn sends_on(group: Generated, a: Int, b: Int, c: Int) {
  require group.sends(a, b), group.sends(b, c)
  claim group.sends(a, c)

  prove every first: Images {
    every second: Images {
      if group.has(first) and group.has(second) and first.get(a) == b and second.get(b) == c {
        group.sends(a, c)
      }
    }
  } by {
    generated.has_product(group, first, second)
  }
}

proof fn sends_back(group: Generated, a: Int, b: Int) {
  require group.sends(a, b)
  claim group.sends(b, a)

  prove every element: Images {
    if group.has(element) and element.get(a) == b { group.sends(b, a) }
  } by {
    generated.has_inverse(group, element)
  }
}
