// Schreier's lemma.

part of level

// Goes out from the base to a point, applies the generator, and goes home from there.
spec fn schreier_generator(ways_home: [Images], point: Point, generator: [Point]) -> [Point] {
  way_home = ways_home.get(point) else return []
  image = generator.get(point) else return []
  way_back = ways_home.get(image) else return []
  product(product(inverse_of(way_home), generator), way_back)
}

spec fn Level.has_tried_all(self) -> Bool {
  every generator in @generators { generator.points_done == @orbit.points.size }
}

// This is what `sent_home` returns.
spec fn Level.returned(self, element: [Point]) -> [Point] {
  image = element.get(@orbit.base) else return []
  product(element, @orbit.ways_home.get(image) else [])
}

// An element sends the base into the orbit, and the way home from there brings it back.
pub proof fn goes_home(level: Level, element: [Point]) {
  require level.group().has(element)

  spec point = element[level.orbit.base]
  claim level.orbit.points.has(point)
    and level.fixes_base(product(element, level.orbit.ways_home[point]))

  generated.element_keeps_to(level.group(), element, level.orbit.points)
  generated.has_product(level.group(), element, level.orbit.ways_home[point])
}

// An element that's sent home is a product of Schreier generators, one for each letter that spells
// it.
proof fn schreiers_lemma(level: Level, below: Generated) {
  require level.has_tried_only(below), level.has_tried_all(), below.degree == level.orbit.degree()
  claim level.is_completed_by(below)

  group = level.group()
  generated.has_unmoved(below)
  images.unmoved_changes_nothing(images.unmoved(group.degree), group.degree)
  prove every so_far: Images {
    every generator in group.generators {
      if group.has(so_far) and below.has(level.returned(so_far)) {
        below.has(level.returned(product(so_far, generator)))
      }
    }
  } by {
    one_more_letter(level, below, so_far, generator)
  }

  prove every element: Images {
    if level.fixes_base(element) { below.has(element) }
  } by {
    generated.holds_throughout(group, element, other => below.has(level.returned(other)))
  }
}

proof fn one_more_letter(level: Level, below: Generated, so_far: [Point], generator: [Point]) {
  require level.has_tried_only(below), level.has_tried_all()
  require level.group().has(so_far), level.group().generators.has(generator)
  require below.has(level.returned(so_far))
  claim below.has(level.returned(product(so_far, generator)))

  degree = level.orbit.degree()
  generated.element_keeps_to(level.group(), so_far, level.orbit.points)
  point = so_far[level.orbit.base]
  way_home = level.orbit.ways_home[point]
  way_back = level.orbit.ways_home[generator[point]]
  tried = schreier_generator(level.orbit.ways_home, point, generator)
  prove below.has(tried)
  generated.has_product(below, level.returned(so_far), tried)
  images.inverse_undoes(way_home, degree)
  prove product(product(so_far, way_home), tried) == product(product(so_far, generator), way_back)
}
