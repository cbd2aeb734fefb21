// The orbit of a base point, with an element for each of its points that sends it home to the base.
//
// To keep each of those elements whole takes memory in the square of the degree. So on many points,
// a way home is a short route of steps that other points share, which is a shallow Schreier tree.

import ./images {
  Images, Point, follow_with, identity, inverse, inverse_of, inverse_undoes, max_degree, permutes,
  product, regroup, unmoved, unmoved_changes_nothing,
}

// A group may keep this many images, or about 250 MB, so that each way home is a single step, which
// is fastest. That's enough for every order of 500 items.
pub const single_step_budget = 500 * 500 * 500 / 2

// The base's route has a length of 0, and no first step.
type Route { length: u8, first_step: u32 }

// A route never changes once it's found, or the Schreier generators that were made from it would
// have to be made again.
pub type Orbit {
  pub readonly base: Point,
  pub readonly points: List<Point>,
  longest_route: u8,
  routes: List<Route?>,
  pub readonly steps: List<Images>,
  // What each point's route multiplies out to.
  pub readonly ways_home: ProofOnly<List<Images>>,
}
  claim @ways_home.size == @routes.size and @base < @routes.size
  claim @points.has(@base) and @points.all_distinct(point => point)
  claim every point in @points { point < @routes.size }
  claim every point, route in @routes { (route is not none) == @points.has(point) }
  claim every step in @steps { permutes(step, @routes.size) }
  // Each way home is a permutation that sends its point to the base.
  claim every point in @points {
    permutes(@ways_home[point], @routes.size) and @ways_home[point][point] == @base
  }
  claim @ways_home[@base] == unmoved(@routes.size)
  claim @routes[@base] is some(route) and route.length == 0 and @longest_route >= 1
  claim every point in @points { is_routed(point, @routes, @steps, @ways_home) }

// With single steps, a chain keeps at most degree^2 / 2 images for each point. If that's too many,
// routes are long enough for an orbit that doubles with each new step, as a cycle's does.
pub fn longest_route_for(degree: Size, budget_per_point: Size) -> u8 {
  if i128(degree) * degree / 2 <= budget_per_point { 1 } else { u8(degree.bit_width()) }
}

internal fn Orbit.new(degree: Size, base: Point, longest_route: u8) -> Orbit {
  proved require degree <= max_degree, longest_route >= 1
  claim result.base == base and result.points == [base] and result.degree() == degree

  var routes = List<Route?>.filled(degree, none)
  routes[base] = Route { length: 0, first_step: 0 }
  ways_home: ProofOnly<List<Images>> = proof_only(range_list(0, degree).map(_ => unmoved(degree)))
  Orbit { base, points: [base], longest_route, routes, steps: [], ways_home }
}

pub fn Orbit.degree(self) -> Size { @routes.size }

pub fn Orbit.has(self, point: Point) -> Bool {
  claim result == @points.has(point)

  @routes[point] is not none
}

// Follows a permutation with the element that sends this point of the orbit to the base.
internal fn Orbit.send_home(self, point: Point, edit images: [Point]) {
  proved require @points.has(point), permutes(images, @degree())
  claim images == product(old images, @ways_home[point])

  var at = point
  length = @route_from(point).length
  for taken in 0..length {
    invariant @points.has(at) and @routes[at] is some(route) and route.length == length - taken
    invariant permutes(images, @degree())
    invariant product(images, @ways_home[at]) == product(old images, @ways_home[point])

    step = @steps[@route_from(at).first_step]
    proof regroup(images, step, @ways_home[step[at]], @degree())
    follow_with(edit images, step)
    at = step[at]
  }

  proof unmoved_changes_nothing(images, @degree())
}

// Returns the element that sends the base out to a point of the orbit, and then applies `next`.
internal fn Orbit.way_out(self, point: Point, next: [Point]) -> Images {
  proved require @points.has(point), permutes(next, @degree())
  claim result == product(inverse_of(@ways_home[point]), next)
  claim permutes(result, @degree()) and result[@base] == next[point]

  proof unmoved_changes_nothing(@ways_home[point], @degree())
  proof inverse_undoes(@ways_home[point], @degree())
  var way_home = identity(@degree())
  @send_home(point, edit way_home)
  var element = inverse(way_home)
  follow_with(edit element, next)
  element
}

// Adds the point that this element sends the base to, which has to be new. The element's inverse is
// a new step, which may give a route to other new points too.
internal fn Orbit.extend(edit self, element: [Point]) {
  proved require permutes(element, @degree())
  claim @has_grown_from(old self) and @points.has(element[@base])
  claim every point in @points {
    (old @points).has(point) or @goes_home_by(point, inverse_of(element), old self)
  }

  proof inverse_undoes(element, @degree())
  first_step = u32(@steps.size)
  @steps.push(inverse(element))
  for at in 0..@points.size {
    invariant if (old @points)[..at].has(@base) { @points.has(element[@base]) }

    length = @route_from(@points[at]).length
    image = element[@points[at]]
    if length < @longest_route and not @has(image) {
      @routes[image] = Route { length: length + 1, first_step }
      @points.push(image)
      @ways_home = proof_only(
        @ways_home.with_item_at(image, product(inverse_of(element), @ways_home[@points[at]]))
      )
    }
  }
}

fn Orbit.route_from(self, point: Point) -> Route {
  @routes[point] else panic("the point is in the orbit")
}

// It has the earlier orbit's points, with the same ways home.
pub spec fn Orbit.has_grown_from(self, earlier: Orbit) -> Bool {
  @base == earlier.base
    and @degree() == earlier.degree()
    and earlier.points.is_prefix_of(@points)
    and every point in earlier.points { @ways_home[point] == earlier.ways_home[point] }
}

// This point's way home takes a step into the smaller orbit, and goes on from there.
pub spec fn Orbit.goes_home_by(self, point: Point, step: [Point], smaller: Orbit) -> Bool {
  step.get(point) is some(next)
    and smaller.points.has(next)
    and @ways_home.get(point) == product(step, smaller.ways_home[next])
}

// A way home is its route's first step, and then the way home from where that leads.
spec fn is_routed(point: Point, routes: [Route?], steps: [Images], ways_home: [Images]) -> Bool {
  require point < routes.size, ways_home.size == routes.size

  route = routes[point] else return false
  if route.length == 0 { return ways_home[point] == unmoved(routes.size) }
  step = steps.get(route.first_step) else return false
  next = step.get(point) else return false
  next < routes.size
    and routes[next] is some(rest)
    and rest.length == route.length - 1
    and ways_home[point] == product(step, ways_home[next])
}
