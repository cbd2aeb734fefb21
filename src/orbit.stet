// The orbit of a base point, with an element for each of its points that sends it home to the base.
//
// To keep each of those elements whole takes memory in the square of the degree. So on many points,
// a way home is a short route of steps that other points share, which is a shallow Schreier tree.

import ./images { Images, Point, follow_with, identity, inverse }

// Up to this degree, a way home is a single step, which is fastest. A chain then has at most
// degree^3 / 2 images, or about 250 MB.
const max_degree_for_single_steps = 500

// The base's route has a length of 0, and no first step.
type Route { length: u8, first_step: u32 }

// A route never changes once it's found, or the Schreier generators that were made from it would
// have to be made again.
pub type Orbit {
  pub readonly base: Point,
  pub readonly points: List<Point>,
  longest_route: u8,
  routes: List<Route?>,
  steps: List<Images>,
}

// Routes are long enough for an orbit that doubles with each new step, as a cycle's does.
pub fn longest_route_for(degree: Size) -> u8 {
  if degree <= max_degree_for_single_steps { 1 } else { u8(degree.bit_width()) }
}

pub fn Orbit.new(degree: Size, base: Point, longest_route: u8) -> Orbit {
  var routes = List<Route?>.filled(degree, none)
  routes[base] = Route { length: 0, first_step: 0 }
  Orbit { base, points: [base], longest_route, routes, steps: [] }
}

pub fn Orbit.degree(self) -> Size { @routes.size }

pub fn Orbit.has(self, point: Point) -> Bool { @routes[point] is not none }

// Follows a permutation with the element that sends this point of the orbit to the base.
pub fn Orbit.send_home(self, point: Point, edit images: [Point]) {
  var at = point
  for _ in 0..@route_from(point).length {
    step = @steps[@route_from(at).first_step]
    follow_with(edit images, step)
    at = step[at]
  }
}

// Returns the element that sends the base out to a point of the orbit, and then applies `next`.
pub fn Orbit.way_out(self, point: Point, next: [Point]) -> Images {
  var way_home = identity(@degree())
  @send_home(point, edit way_home)
  var element = inverse(way_home)
  follow_with(edit element, next)
  element
}

// Adds the point that this element sends the base to, which has to be new. The element's inverse is
// a new step, which may give a route to other new points too.
pub fn Orbit.extend(edit self, element: [Point]) {
  first_step = u32(@steps.size)
  @steps.push(inverse(element))
  for at in 0..@points.size {
    length = @route_from(@points[at]).length
    image = element[@points[at]]
    if length < @longest_route and not @has(image) {
      @routes[image] = Route { length: length + 1, first_step }
      @points.push(image)
    }
  }
}

fn Orbit.route_from(self, point: Point) -> Route {
  @routes[point] else panic("the point is in the orbit")
}
