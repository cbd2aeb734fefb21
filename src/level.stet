// One level of a stabiliser chain: a group, the orbit of its base point, and for each point of that
// orbit, an element that sends it home to the base.

import ./ceiling { Ceiling }
import ./images { Images, Point, blend, commute, follow_with, identity, inverse }

// The number of the orbit's points for which this generator's Schreier generator has been made.
type Generator { images: Images, points_done: Size = 0 }

pub type Level {
  pub readonly base: Point,
  pub readonly orbit: List<Point>,
  pub readonly ceiling: Ceiling,
  generators: List<Generator>,
  // A way home never changes once it's found, or the Schreier generators that were made from it
  // would have to be made again.
  ways_home: List<Images?>,
}

// Returns the level of a group that has only the identity.
pub fn Level.new(degree: Size, base: Point) -> Level {
  var ways_home = List<Images?>.filled(degree, none)
  ways_home[base] = identity(degree)
  Level { base, orbit: [base], ceiling: Ceiling.new(degree), generators: [], ways_home }
}

pub fn Level.generator_images(self) -> List<Images> {
  @generators.map(generator => generator.images)
}

pub fn Level.reaches(self, point: Point) -> Bool { @ways_home[point] is not none }

// Follows a permutation with the element that sends this point of the orbit to the base.
pub fn Level.send_home(self, point: Point, edit images: [Point]) {
  if point == @base { return }
  follow_with(edit images, @ways_home[point] else panic("the point is in the orbit"))
}

// Adds a generator, and extends the orbit until every generator keeps to it.
pub fn Level.add_generator(edit self, take images: Images) {
  @ceiling.raise(images, @generators.all(earlier => commute(earlier.images, images)))
  @generators.push(Generator { images })
  var at = 0
  while at < @orbit.size {
    decreases @ways_home.size - at

    point = @orbit[at]
    for index in 0..@generators.size {
      image = @generators[index].images[point]
      if not @reaches(image) {
        @ways_home[image] = inverse(@way_out(point, @generators[index].images))
        @orbit.push(image)
      }
    }

    at += 1
  }
}

// Returns a Schreier generator that hasn't been returned before, if there's one left. By Schreier's
// lemma, they generate the subgroup that fixes the base.
pub fn Level.next_schreier_generator(edit self) -> Images? {
  // The generators take turns, since often just one of them leads to anything new.
  index = try @generators.find_min_by(generator => generator.points_done)
  if @generators[index].points_done == @orbit.size { return none }
  point = @orbit[@generators[index].points_done]
  @generators[index].points_done += 1

  var element = @way_out(point, @generators[index].images)
  @send_home(element[@base], edit element)
  element
}

// Returns a few elements that fix the base, and that usually generate most of those that do.
pub fn Level.stabiliser_blend(self) -> List<Images> {
  var elements = blend(@ways_home.size, @generator_images())
  for edit element in elements { @send_home(element[@base], edit element) }
  elements
}

// Returns the element that sends the base out to a point of the orbit, and then applies `next`.
fn Level.way_out(self, point: Point, next: [Point]) -> Images {
  var way_home = identity(next.size)
  @send_home(point, edit way_home)
  var element = inverse(way_home)
  follow_with(edit element, next)
  element
}
