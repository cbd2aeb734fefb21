// Builds a chain for a group whose size is known already, as it is for a change of bases or a
// narrowing.
//
// Nearly all of Schreier-Sims goes on showing that a chain lacks nothing. With the size in hand,
// that's a matter of counting, so it's enough to add elements that look random until the orbits
// multiply to it. They come from a fixed seed, and only affect how long that takes.

part of chain

// A chain that lacks something seldom has all of a blend, let alone this many in a row.
const most_idle_blends = 20

// `size` is how many elements the generators make. One that's too large only makes this slow.
fn Chain.of_known_size(
  degree: Size,
  bases: [Point],
  generators: [Images],
  longest_route: u8,
  size: Natural,
) -> Chain {
  spec wanted = Generated { degree, generators }
  proved require longest_route >= 1, degree <= max_degree
  proved require every generator in generators { permutes(generator, degree) }
  proved require fits_in(wanted, size.value())
  claim result.degree == degree and result.is_complete() and result.group().is_same_as(wanted)
  claim bases.size <= result.levels.size
  claim every at, base in bases { result.levels[at].orbit.base == base }

  var chain = Chain.on_bases(degree, bases, longest_route)
  proof generated.is_subgroup(chain.group(), wanted)
  if chain.grow_to(generators, size) {
    proof size_is_enough(chain, wanted, size.value())
    return chain
  }

  // This keeps the work polynomial, however unlucky the blends are.
  chain = Chain.on_bases(degree, bases, longest_route)
  chain.add_generators(generators)
  chain
}

// Returns a chain for the group that has only the identity.
fn Chain.on_bases(degree: Size, bases: [Point], longest_route: u8) -> Chain {
  proved require longest_route >= 1, degree <= max_degree
  claim result.degree == degree and result.levels.size == bases.size
  claim every at, level in result.levels {
    level.orbit.base == bases[at] and level.group().generators.is_empty()
  }

  Chain { degree, longest_route, levels: bases.map(base => Level.new(degree, base, longest_route)) }
}

// Adds products of the generators, and returns whether it came to this size. Each that's absorbed
// lengthens an orbit, so this ends.
fn Chain.grow_to(edit self, generators: [Images], size: Natural) -> Bool {
  spec wanted = Generated { degree: old @degree, generators }
  proved require every generator in generators { permutes(generator, @degree) }
  proved require @group().is_within(wanted)
  claim @keeps_bases(old self) and @group().is_within(wanted)
  claim if result { @products_from(0).size == size.value() }

  prove every generator in generators { wanted.has(generator) } by {
    generated.has_generator(wanted, generator)
  }

  var products = blend(@degree, generators), rng = random.new(0), idle_blends = 0
  if @enlarge_by_some(0, products + generators) and @size() != size { @descend(0) }
  while @size() != size {
    invariant @keeps_bases(old self) and @group().is_within(wanted)
    invariant every element in products { wanted.has(element) }

    if idle_blends == most_idle_blends { return false }
    idle_blends += 1
    for element in products {
      if @absorb(element) { idle_blends = 0 }
    }

    // Without the choice, blends of commuting generators would keep to a small subgroup.
    sources = products + generators.filter(_ => rng.chance(0.5))
    proof generated.is_subgroup(Generated { degree: @degree, generators: sources }, wanted)
    products = blend(@degree, sources)
  }

  true
}

// If sifting the element gets stuck, what's left of it goes to each level down to that one. Returns
// whether it did.
fn Chain.absorb(edit self, take element: Images) -> Bool {
  proved require permutes(element, @degree)
  claim @keeps_bases(old self)
  claim @group().has_grown_at_most_by((old self).group(), [old element])

  @sift(0, edit element)
  var depth = 0
  loop {
    invariant depth <= @levels.size and @can_take(depth, element) and @keeps_bases(old self)
    invariant @group().has_grown_at_most_by((old self).group(), [old element])

    if not @enlarge(depth, element) { return false }
    base = @levels[depth].orbit.base
    if element[base] != base {
      @descend(depth)
      return true
    }

    depth += 1
  }
}

// Passes a level's growth on to those below it, as far as blends show it.
fn Chain.descend(edit self, start: Size) {
  proved require start < @levels.size
  claim @keeps_bases(old self) and @group() == (old self).group()

  var depth = start
  while @enlarge_by_some(depth + 1, @levels[depth].stabiliser_blend()) { depth += 1 }
}
