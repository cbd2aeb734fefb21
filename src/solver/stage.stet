// A stage of a plan brings one item home, from anywhere that its macros can take it. It's a level
// of a stabiliser chain whose ways home are words, and as short as those macros allow.

import ../images { Point, identity, inverse }
import ./macro { Macro }
import ./moves { MoveSet }

// One use of a macro, by its position among those that the stage was made from.
data Hop { macro: Size, is_backward: Bool }

// How a point gets home. The base has no first hop. `turns` is a float since it only ranks the
// ways, and a sum of words that are too long wouldn't fit in an Int.
data Link { first_hop: Hop?, turns: F64 }

pub type Stage {
  pub readonly base: Point,
  pub readonly points: List<Point>,
  links: List<Link?>,
  // Only the macros that some way uses are kept. They're shared, since their words can be long.
  hops: Map<Hop, Frozen<Macro>>,
}

// Finds the ways with the fewest turns, by Dijkstra's algorithm.
pub fn Stage.new(degree: Size, base: Point, macros: [Frozen<Macro>]) -> Stage {
  inverses = macros.map(macro => inverse(macro.images))
  var stage = Stage { base, points: [], links: List<Link?>.filled(degree, none), hops: Map() }
  var waiting = Heap<(F64, Point)>()
  stage.links[base] = Link { first_hop: none, turns: 0.0 }
  waiting.push((0.0, base), is_nearer)
  while waiting.pop(is_nearer) is some((turns, point)) {
    link = stage.link_from(point)
    if link.turns < turns { continue }
    stage.points.push(point)
    if link.first_hop is some(hop) and not stage.hops.has(hop) {
      macro = macros[hop.macro]
      stage.hops[hop] = if hop.is_backward { Frozen.of(macro.inverse()) } else { macro }
    }

    for at, macro in macros {
      further = turns + F64(macro.word.turns)
      for (source, is_backward) in [(inverses[at][point], false), (macro.images[point], true)] {
        if stage.links[source] is some(known) and known.turns <= further { continue }
        stage.links[source] = Link { first_hop: Hop { macro: at, is_backward }, turns: further }
        waiting.push((further, source), is_nearer)
      }
    }
  }

  stage
}

// Finds the ways again, with these macros too.
pub fn Stage.widen(edit self, more: [Frozen<Macro>]) {
  self = Stage.new(@links.size, @base, @macros() + more)
}

fn is_nearer(a: (F64, Point), b: (F64, Point)) -> Bool { a.0 < b.0 }

pub fn Stage.has(self, point: Point) -> Bool { @links[point] is not none }

pub fn Stage.turns_from(self, point: Point) -> F64 { @link_from(point).turns }

// The points are in order of their turns.
pub fn Stage.most_turns(self) -> F64 { @turns_from(@points[@points.size - 1]) }

// Whether it has a way home from the point that takes at most this many turns.
pub fn Stage.is_within(self, point: Point, turns: F64) -> Bool {
  @links[point] is some(link) and link.turns <= turns
}

// Whether one of the two points starts for home by this macro's hop between them.
pub fn Stage.goes_by(self, macro: Size, point: Point, image: Point) -> Bool {
  @link_from(point).first_hop == Hop { macro, is_backward: false }
    or @link_from(image).first_hop == Hop { macro, is_backward: true }
}

// Returns the macros that the ways home are made of.
pub fn Stage.macros(self) -> List<Frozen<Macro>> { @hops.values() }

// Follows a macro with the way home from where it sends the base, which the stage has to have.
pub fn Stage.bring_home(self, moves: MoveSet, edit macro: Macro) {
  @follow_way(moves, macro.images[@base], edit macro)
}

// Returns a macro that sends the base out to one of the stage's points, and then applies `next`.
pub fn Stage.way_out(self, moves: MoveSet, point: Point, next: Macro) -> Macro {
  var way_home = Macro.starting_at(identity(@links.size))
  @follow_way(moves, point, edit way_home)
  var macro = way_home.inverse()
  moves.follow_with(edit macro, next)
  macro
}

fn Stage.follow_way(self, moves: MoveSet, start: Point, edit macro: Macro) {
  var point = start
  while @link_from(point).first_hop is some(hop) {
    next = @hops.get(hop) else panic("a stage keeps the macros that it uses")
    var times = 0
    while @link_from(point).first_hop == hop {
      point = next.images[point]
      times += 1
    }

    moves.follow_with(edit macro, next, times)
  }
}

fn Stage.link_from(self, point: Point) -> Link {
  @links[point] else panic("the point is in the stage")
}
