// Drafts a plan's stages so that their words are short.
//
// It carries a kit of good macros down the plan. Each stage takes the item that the kit needs
// least. The next kit is chosen from the macros that leave that item alone, and from the shortest
// of the stage's Schreier generators. Keeping only the best can lose part of the group, which a
// plan then has to make up for.

import ../images { Images, Point, inverse }
import ./macro { Macro }
import ./moves { MoveSet }
import ./stage { Stage }

// These only affect how short the words are, and how long they take to find.
const trials_per_effort = 40
const work_per_stage = 4_000_000

// Returns stages for those of these points that the macros move. A kit has about `effort` macros
// that move each point.
pub fn draft_stages(
  moves: MoveSet,
  macros: [Frozen<Macro>],
  points: [Point],
  effort: Size,
) -> List<Stage> {
  degree = moves.degree
  var stages = List<Stage>(), kit = best_of(degree, macros, effort)
  while least_needed(degree, kit, points) is some(base) {
    stage = Stage.new(degree, base, kit)
    found = short_schreier_generators(moves, stage, kit, trials_per_effort * effort)
    kit.retain(macro => macro.images[base] == base)
    kit.append(found)
    kit = best_of(degree, kit, effort)
    stages.push(stage)
  }

  stages
}

// Each point has its own share, or the easiest kind of piece would crowd out the others.
pub fn best_of(degree: Size, macros: [Frozen<Macro>], share: Size) -> List<Frozen<Macro>> {
  costs = macros.map(macro => cost_of(macro))
  var kit = List<Frozen<Macro>>(), seen = Set<Images>(), movers = List.filled(degree, 0)
  for at in List.filled_by(macros.size, at => at).sorted_by(at => costs[at]) {
    macro = macros[at]
    moved = macro.moved_points()
    if moved.all(point => movers[point] >= share) or seen.has(macro.images) { continue }
    for point in moved { movers[point] += 1 }
    seen.extend([macro.images, inverse(macro.images)])
    kit.push(macro)
  }

  kit
}

// A macro is good if it's short and moves few points, since then it lasts for many stages. A higher
// power of the points lengthens a cube's answers, and a lower one loses what `small_powers` finds.
fn cost_of(macro: Macro) -> F64 {
  points = F64(macro.moved_points().size)
  F64(macro.word.turns) * points * points.sqrt()
}

// Returns the point that costs the kit least to fix, if it moves any of them.
fn least_needed(degree: Size, kit: [Frozen<Macro>], points: [Point]) -> Point? {
  var needs = List.filled(degree, 0.0)
  for macro in kit {
    worth = 1.0 / F64(macro.word.turns).powi(2)
    for point in macro.moved_points() { needs[point] += worth }
  }

  moving = points.filter(point => needs[point] > 0.0)
  moving.min_by(point => needs[point])
}

// A Schreier generator that hasn't been made yet: out to a point, a macro of the kit, and home.
data Trial { turns: F64, macro: Size, point: Point }

fn is_sooner(a: Trial, b: Trial) -> Bool {
  if a.turns != b.turns { a.turns < b.turns } else { (a.macro, a.point) < (b.macro, b.point) }
}

// Returns at most `count` of them, and fewer if they're large. The stage is made from the kit.
fn short_schreier_generators(
  moves: MoveSet,
  stage: Stage,
  kit: [Frozen<Macro>],
  count: Size,
) -> List<Frozen<Macro>> {
  var trials = List<Trial>()
  for at, macro in kit {
    for point in stage.points {
      image = macro.images[point]
      is_kept_anyway = point == stage.base and image == stage.base
      if is_kept_anyway or stage.goes_by(at, point, image) { continue }
      turns = stage.turns_from(point) + F64(macro.word.turns) + stage.turns_from(image)
      trials.push(Trial { turns, macro: at, point })
    }
  }

  var waiting = Heap.of(trials, is_sooner), found = List<Frozen<Macro>>(), work = 0
  while found.size < count and work < work_per_stage and waiting.pop(is_sooner) is some(trial) {
    var macro = stage.way_out(moves, trial.point, kit[trial.macro])
    stage.bring_home(moves, edit macro)
    work += macro.images.size + macro.word.runs.size
    found.push(Frozen.of(macro))
  }

  found
}
