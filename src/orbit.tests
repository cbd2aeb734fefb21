test "a long cycle needs few steps, and each route still leads home" {
  degree = 1000
  var orbit = Orbit.new(degree, 0, longest_route_for(degree, single_step_budget / degree))
  turn = List.filled_by(degree, point => Point((point + 1) % degree))
  for point in 0..u32(degree - 1) {
    if not orbit.has(point + 1) { orbit.extend(orbit.way_out(point, turn)) }
  }

  expect orbit.points.size == degree and orbit.steps.size == 10
  expect orbit.points.all(point => orbit.way_out(point, identity(degree))[0] == point)
}
