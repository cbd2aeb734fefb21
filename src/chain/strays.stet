// Finds an element that brings some points home, wherever it leaves the others.

part of chain

// A point that has to be brought home from where it is.
pub data Stray { place: Point, home: Point }

// Returns an element that brings each of the strays home, if there is one.
internal fn Chain.solving_element(self, strays: [Stray]) -> Images? {
  proved require @is_complete(), are_below(strays, @degree)
  claim if result is some(element) { @group().has(element) and brings_home(element, strays) }
  claim if result is none {
    every element: Images { not (@group().has(element) and brings_home(element, strays)) }
  }

  proof generated.has_unmoved(@group())
  proof starts_on_course(@group(), strays)
  var subgroup = self
  var element = identity(@degree)
  var left = strays.filter(stray => @moves(stray.home))
  while not left.is_empty() {
    invariant subgroup.degree == @degree and subgroup.is_complete()
    invariant subgroup.group().is_within(@group()) and @group().has(element)
    invariant is_on_course(element, @group(), subgroup.group(), strays)
    invariant every stray in left { strays.has(stray) }
    invariant every other: Images {
      every stray in strays {
        if subgroup.group().has(other) and not left.has(stray) { fixes_all(other, [stray.home]) }
      }
    }

    // As for a stabiliser, a few often decide where all the rest go.
    batch = left.first_items(subgroup.levels.size)
    rebased = subgroup.rebased(batch.map(stray => stray.home))
    if not rebased.bring_to_bases(batch, edit element) { return none }
    proof below_bases_is_stabiliser(rebased, batch.map(stray => stray.home))
    spec larger = subgroup.group()
    subgroup = rebased.below(batch.size)
    prove subgroup.group().is_within(larger)
    left.retain(stray => subgroup.moves(stray.home))
  }

  if strays.all(stray => element[stray.place] == stray.home) { element } else { none }
}

// Follows an element with a way home for each stray, whose homes are the first bases. Returns false
// if one of them is outside its level's orbit.
fn Chain.bring_to_bases(self, strays: [Stray], edit element: [Point]) -> Bool {
  proved require @is_complete(), permutes(element, @degree), are_below(strays, @degree)
  proved require strays.size <= @levels.size
  proved require every depth, stray in strays { @levels[depth].orbit.base == stray.home }
  claim is_divided(old element, element, @group())
  claim every scramble: Images {
    if scatters(scramble, strays, @degree) and @group().has(product(scramble, old element)) {
      result and @group_at(strays.size).has(product(scramble, element))
    }
  }

  for depth, stray in strays {
    invariant is_divided(old element, element, @group()) and @group_at(depth).is_within(@group())
    invariant every scramble: Images {
      if scatters(scramble, strays, @degree) and @group().has(product(scramble, old element)) {
        @group_at(depth).has(product(scramble, element))
      }
    }

    orbit = @levels[depth].orbit
    point = element[stray.place]
    prove every scramble: Images {
      if scatters(scramble, strays, @degree) and @group_at(depth).has(product(scramble, element)) {
        orbit.points.has(point)
          and @group_at(depth + 1).has(product(scramble, product(element, orbit.ways_home[point])))
      }
    } by {
      goes_home(@levels[depth], product(scramble, element))
      regroup(scramble, element, orbit.ways_home[point], @degree)
    }

    if not orbit.has(point) { return false }
    proof divides_further(old element, element, orbit.ways_home[point], @group())
    orbit.send_home(point, edit element)
  }

  true
}

pub spec fn are_below(strays: [Stray], degree: Int) -> Bool {
  every stray in strays { stray.place < degree and stray.home < degree }
}

pub spec fn brings_home(element: [Point], strays: [Stray]) -> Bool {
  every stray in strays { element.get(stray.place) == stray.home }
}
