// One level of a stabiliser chain: a group's generators, and the orbit of its base point.

part lemmas/level

import ./ceiling { Ceiling }
import ./generated { Generated, keeps_to }
import ./images { Images, Point, blend, commute, inverse_of, max_degree, permutes, product }
import ./orbit { Orbit }

// `points_done` counts the orbit's points for which it has been used in a Schreier generator.
type Generator { images: Images, points_done: Size = 0 }

pub type Level {
  pub readonly orbit: Orbit,
  pub readonly ceiling: Ceiling,
  generators: List<Generator>,
}
  claim every generator in @generators { permutes(generator.images, @orbit.degree()) }
  claim every generator in @generators { generator.points_done <= @orbit.points.size }
  // No generator leads out of the orbit, and the generators can make each way home.
  claim every generator in @generators { keeps_to(generator.images, @orbit.points) }
  claim every point in @orbit.points {
    group_of(@generators, @orbit.degree()).has(@orbit.ways_home[point])
  }
  claim @ceiling.describes(group_of(@generators, @orbit.degree()))

// Returns the level of a group that has only the identity.
internal fn Level.new(degree: Size, base: Point, longest_route: u8) -> Level {
  proved require degree <= max_degree, longest_route >= 1
  claim result.group() == Generated { degree, generators: [] } and result.orbit.base == base
  claim every below: Generated { result.has_tried_only(below) }

  Level {
    orbit: Orbit.new(degree, base, longest_route),
    ceiling: Ceiling.new(degree),
    generators: [],
  }
}

pub fn Level.generator_images(self) -> List<Images> {
  claim result == @group().generators

  @generators.map(generator => generator.images)
}

// Adds a generator, and extends the orbit until every generator keeps to it.
internal fn Level.add_generator(edit self, take images: Images) {
  spec group = (old self).group().joined_by([old images])
  proved require permutes(images, @orbit.degree())
  claim @group() == group and @orbit.base == old @orbit.base
  claim every below: Generated {
    if (old self).has_tried_only(below) { @has_tried_only(below) }
  }

  prove every point in @orbit.points { group.has(@orbit.ways_home[point]) } by {
    generated.has_after_joining(@group(), [images], @orbit.ways_home[point])
  }

  @ceiling.raise(images, @generators.all(earlier => commute(earlier.images, images)))
  @generators.push(Generator { images })
  var at = 0
  while at < @orbit.points.size {
    invariant @orbit.has_grown_from(old @orbit) and at <= @orbit.points.size
    invariant every found in @orbit.points { group.has(@orbit.ways_home[found]) }
    invariant every generator in @generators {
      every done in @orbit.points[..at] { @orbit.points.has(generator.images[done]) }
    }

    decreases @orbit.degree() - at

    spec earlier = @orbit
    point = @orbit.points[at]
    for index, generator in @generators {
      invariant @orbit.has_grown_from(old @orbit) and earlier.points.is_prefix_of(@orbit.points)
      invariant every found in @orbit.points { group.has(@orbit.ways_home[found]) }
      invariant every done in @generators[..index] { @orbit.points.has(done.images[point]) }

      if not @orbit.has(generator.images[point]) {
        spec smaller = @orbit
        element = @orbit.way_out(point, generator.images)
        proof generated.has_inverse(group, @orbit.ways_home[point])
        proof generated.has_one_more(group, inverse_of(@orbit.ways_home[point]), generator.images)
        proof generated.has_inverse(group, element)
        @orbit.extend(element)
        prove every found in smaller.points {
          group.has(product(inverse_of(element), smaller.ways_home[found]))
        } by {
          generated.has_product(group, inverse_of(element), smaller.ways_home[found])
        }
      }
    }

    at += 1
  }
}

// Returns a Schreier generator that hasn't been returned before, if there's one left. By Schreier's
// lemma, they generate the subgroup that fixes the base.
pub fn Level.next_schreier_generator(edit self) -> Images? {
  claim @group() == (old self).group() and identical(@orbit, old @orbit)
  claim if result is some(element) { @fixes_base(element) }
  claim every below: Generated {
    if (old self).has_tried_only(below) and below.degree == @orbit.degree() {
      match result {
        some(element) => if below.has(element) { @has_tried_only(below) } else { true }
        none => @has_tried_only(below) and @is_completed_by(below)
      }
    }
  }

  prove every below: Generated {
    if @has_tried_only(below) and @has_tried_all() and below.degree == @orbit.degree() {
      @is_completed_by(below)
    }
  } by {
    schreiers_lemma(self, below)
  }

  // The generators take turns, since often just one of them leads to anything new.
  edit generator = try @generators.min_by(generator => generator.points_done)
  point = try @orbit.points.get(generator.points_done)
  generator.points_done += 1

  proof generated.has_inverse((old self).group(), @orbit.ways_home[point])
  proof generated.has_one_more(
    (old self).group(),
    inverse_of(@orbit.ways_home[point]),
    generator.images,
  )
  element = @orbit.way_out(point, generator.images)
  prove @group() == (old self).group()
  @sent_home(element)
}

// Returns a few elements that fix the base, and that usually generate most of those that do.
pub fn Level.stabiliser_blend(self) -> List<Images> {
  claim every element in result { @fixes_base(element) }

  blend(@orbit.degree(), @generator_images()).map(element => @sent_home(element))
}

// Follows an element with the way home from where it sends the base.
fn Level.sent_home(self, take element: Images) -> Images {
  proved require @group().has(element)
  claim @fixes_base(result) and result == product(element, @orbit.ways_home[element[@orbit.base]])

  proof goes_home(self, element)
  @orbit.send_home(element[@orbit.base], edit element)
  element
}

// The group that this level's generators generate.
pub spec fn Level.group(self) -> Generated { group_of(@generators, @orbit.degree()) }

// It's an element of this level's group that leaves the base where it is.
pub spec fn Level.fixes_base(self, element: [Point]) -> Bool {
  @group().has(element) and element[@orbit.base] == @orbit.base
}

// That group is a subgroup of this level's, and fixes the base.
pub spec fn Level.is_above(self, below: Generated) -> Bool {
  below.is_within(@group()) and below.fixes(@orbit.base)
}

// That group has every element that fixes the base.
pub spec fn Level.is_completed_by(self, below: Generated) -> Bool {
  every element: Images {
    if @fixes_base(element) { below.has(element) }
  }
}

// That group has each Schreier generator that has been returned so far.
pub spec fn Level.has_tried_only(self, below: Generated) -> Bool {
  every generator in @generators {
    every at in 0..generator.points_done {
      below.has(schreier_generator(@orbit.ways_home, @orbit.points[at], generator.images))
    }
  }
}

spec fn group_of(generators: [Generator], degree: Int) -> Generated {
  Generated { degree, generators: generators.map(generator => generator.images) }
}
