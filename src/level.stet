// One level of a stabiliser chain: a group's generators, and the orbit of its base point.

import ./ceiling { Ceiling }
import ./images { Images, Point, blend, commute }
import ./orbit { Orbit }

// `points_done` counts the orbit's points for which it has been used in a Schreier generator.
type Generator { images: Images, points_done: Size = 0 }

pub type Level {
  pub readonly orbit: Orbit,
  pub readonly ceiling: Ceiling,
  generators: List<Generator>,
}

// Returns the level of a group that has only the identity.
pub fn Level.new(degree: Size, base: Point, longest_route: u8) -> Level {
  Level {
    orbit: Orbit.new(degree, base, longest_route),
    ceiling: Ceiling.new(degree),
    generators: [],
  }
}

pub fn Level.generator_images(self) -> List<Images> {
  @generators.map(generator => generator.images)
}

// Adds a generator, and extends the orbit until every generator keeps to it.
pub fn Level.add_generator(edit self, take images: Images) {
  @ceiling.raise(images, @generators.all(earlier => commute(earlier.images, images)))
  @generators.push(Generator { images })
  var at = 0
  while at < @orbit.points.size {
    decreases @orbit.degree() - at

    point = @orbit.points[at]
    for generator in @generators {
      if not @orbit.has(generator.images[point]) {
        @orbit.extend(@orbit.way_out(point, generator.images))
      }
    }

    at += 1
  }
}

// Returns a Schreier generator that hasn't been returned before, if there's one left. By Schreier's
// lemma, they generate the subgroup that fixes the base.
pub fn Level.next_schreier_generator(edit self) -> Images? {
  // The generators take turns, since often just one of them leads to anything new.
  edit generator = try @generators.min_by(generator => generator.points_done)
  point = try @orbit.points.get(generator.points_done)
  generator.points_done += 1

  var element = @orbit.way_out(point, generator.images)
  @orbit.send_home(element[@orbit.base], edit element)
  element
}

// Returns a few elements that fix the base, and that usually generate most of those that do.
pub fn Level.stabiliser_blend(self) -> List<Images> {
  var elements = blend(@orbit.degree(), @generator_images())
  for edit element in elements { @orbit.send_home(element[@orbit.base], edit element) }
  elements
}
