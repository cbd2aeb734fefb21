// Builds a chain by the deterministic Schreier-Sims algorithm, in the incremental form of Knuth's
// "Efficient representation of perm groups" (1991).

part of chain

internal fn Chain.new(degree: Size, generators: [Images], longest_route: u8) -> Chain {
  require longest_route >= 1, degree <= max_degree
  proved require every generator in generators { permutes(generator, degree) }
  claim result.degree == degree and result.group().is_same_as(Generated { degree, generators })
  claim result.is_complete()

  var chain = Chain { degree, longest_route, levels: [] }
  chain.add_generators(generators)
  chain
}

// Every generator is tried, after a blend of them that usually leaves the rest with nothing to add.
fn Chain.add_generators(edit self, generators: [Images]) {
  spec wanted = Generated { degree: old @degree, generators }
  proved require every generator in generators { permutes(generator, @degree) }
  proved require every level in @levels { level.group().generators.is_empty() }
  claim @keeps_bases(old self) and @group().is_same_as(wanted) and @is_complete()

  proof empty_levels_are_complete(self)
  proof generated.is_subgroup(@group(), wanted)
  if @enlarge_by_some(0, blend(@degree, generators) + generators) { @complete() }
  for at, generator in generators {
    invariant @keeps_bases(old self) and @group().is_within(wanted)
    invariant every done in generators[..at] { @group().has(done) }
    invariant @is_complete() and @has_kept_tries()

    proof generated.has_generator(wanted, generator)
    if not @plainly_has(generator) and @enlarge(0, generator) { @complete() }
  }

  proof generated.is_subgroup(wanted, @group())
}

// Once a chain has every order of its points, or every even one, it can tell a member in one pass.
// Sifting takes a pass for each level, which adds up to minutes if any two items may swap.
fn Chain.plainly_has(self, element: [Point]) -> Bool {
  proved require permutes(element, @degree)
  claim if result { @group().has(element) }

  top = @levels.first() else return false
  if not top.ceiling.is_filled_by(@orbit_lengths()) or not top.ceiling.covers(element) {
    return false
  }

  proof has_each_order(self, element)
  true
}

// Completes the chain after its first level has grown. The levels below `depth` are always a
// complete chain for the group that they generate, so sifting through them is an exact test of
// membership. Each time that a level gets generators, its group at least doubles. That can happen
// at most log2(degree!) times, so the work is polynomial.
fn Chain.complete(edit self) {
  proved require @levels.size > 0, @is_complete_from(1), @has_kept_tries()
  claim @keeps_bases(old self) and @group() == (old self).group()
  claim @is_complete() and @has_kept_tries()

  var depth = 0, has_grown = true
  while depth >= 0 {
    invariant depth < @levels.size and @keeps_bases(old self) and @group() == (old self).group()
    invariant @is_complete_from(depth + 1) and @has_kept_tries()

    if has_grown {
      // The answers don't depend on this step. Without it, a level's group grows a little at a
      // time, and ends with about as many generators as it has points.
      has_grown = @enlarge_by_some(depth + 1, @levels[depth].stabiliser_blend())
    } else if @has_reached_ceiling(depth) {
      depth -= 1
    } else if @levels[depth].next_schreier_generator() is some(element) {
      has_grown = @enlarge(depth + 1, element)
    } else {
      depth -= 1
    }

    if has_grown { depth += 1 }
  }
}

fn Chain.has_reached_ceiling(self, depth: Size) -> Bool {
  proved require depth < @levels.size

  // A ceiling is never too low: the levels below already have every element that fixes this base.
  claim if result { @is_complete_at(depth) }

  proof if is_at_ceiling(@group_at(depth), @lengths_from(depth)) { ceiling_is_enough(self, depth) }
  @levels[depth].ceiling.is_reached_by(@levels[depth..].map(level => level.orbit.points.size))
}

// Adds the first two candidates, and then any that the level's orbit is too short for. Returns
// whether any was added.
//
// Two are usually enough, and each generator makes a level slower to complete. But a group whose
// orbit is too short seldom reaches a ceiling, so completing it can take a thousand times as long
// as completing the whole group would.
fn Chain.enlarge_by_some(edit self, depth: Size, candidates: [Images]) -> Bool {
  proved require depth <= @levels.size, every element in candidates { @can_take(depth, element) }
  claim @differs_only_at(old self, depth)
  claim @group_at(depth).has_grown_at_most_by((old self).group_at(depth), candidates)
  claim if result { depth < @levels.size } else { identical(self, old self) }

  var has_grown = false
  for element in candidates.first_items(2) {
    if @enlarge(depth, element) { has_grown = true }
  }

  while candidates.first_where(element => @leaves_orbit(depth, element)) is some(element) {
    invariant @differs_only_at(old self, depth)

    has_grown = @enlarge(depth, element)

    // So the loop never picks the same one twice.
    prove has_grown
  }

  has_grown
}

// Whether the element takes a point out of the orbit at this depth. Past the last level, every
// point is an orbit of its own.
fn Chain.leaves_orbit(self, depth: Size, element: [Point]) -> Bool {
  claim if result { not @group_at(depth).has(element) }

  level = @levels.get(depth) else return first_moved(element) is not none
  proof if level.group().has(element) {
    generated.element_keeps_to(level.group(), element, level.orbit.points)
  }

  level.orbit.points.any(point => not level.orbit.has(element[point]))
}

// Adds an element to the group at this depth, unless sifting shows it to be a member. Returns
// whether it was added.
fn Chain.enlarge(edit self, depth: Size, take element: Images) -> Bool {
  proved require depth <= @levels.size, @can_take(depth, element)
  claim @differs_only_at(old self, depth)
  claim @group_at(depth).has_grown_from((old self).group_at(depth), [element])
  claim if result { depth < @levels.size } else { identical(self, old self) }

  proof generated.has_unmoved(@group_at(depth))
  @sift(depth, edit element)
  moved = first_moved(element) else return false
  proof generated.joining_grows(@group_at(depth), element)
  if depth == @levels.size { @levels.push(Level.new(@degree, moved, @longest_route)) }
  @levels[depth].add_generator(element)
  true
}
