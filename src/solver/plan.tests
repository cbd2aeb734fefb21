import ../listing { Listed, SmallGenerators, Swaps, elements, from_swaps, small_degree, unmoved }
import ./helpers { move_set, played }

test "a plan that starts with no stages grows to solve every position" (swaps: SmallGenerators) {
  listed = swaps.map(from_swaps)
  moves = move_set(listed)
  positions = elements(small_degree, listed)
  var plan = Plan {}
  plan.complete(moves, Natural.of(positions.size))
  for position in positions {
    var macro = Macro.starting_at(position)
    expect plan.follow(moves, edit macro) == plan.stages.size
    expect played(position, listed, macro.word) == unmoved(small_degree)
  }
}

test "a plan still grows after a stage has dropped a macro that a move needed" {
  swaps: List<Swaps> = [[(0, 2), (0, 1)], [(1, 0)], [(2, 3), (2, 1)]]
  var plan = Plan {}
  plan.complete(move_set(swaps.map(from_swaps)), Natural.of(24))
  expect plan.stages.map(stage => stage.points.size) == [4, 3, 2]
}

test "a stage takes the shorter way around a ring" {
  ring = List.filled_by(9, point => u32((point + 1) % 9))
  moves = move_set([ring], 9)
  stage = Stage.new(9, 0, [Frozen.of(moves.macros[0])])
  var position = unmoved(9), counts = List<Int>()
  for _ in 1..9 {
    position = position.map(image => ring[image])
    var macro = Macro.starting_at(position)
    stage.bring_home(moves, edit macro)
    counts.extend(macro.word.runs.map(run => run.count))
  }

  expect counts == [-1, -2, -3, -4, 4, 3, 2, 1]
}

test "a draft that has lost most of its points is mended, and still solves what it's given" {
  listed: List<Listed> = [[1, 2, 0, 3, 4, 5], [0, 2, 3, 4, 5, 1]]
  moves = move_set(listed)
  var plan = Plan { stages: [Stage.new(small_degree, 0, [Frozen.of(moves.macros[0])])] }
  expect plan.needs_mending(Natural.of(360))
  plan.mend(moves)
  expect plan.stages.map(stage => stage.points.size) == [6, 5, 4, 3]
  for position in elements(small_degree, listed) {
    var macro = Macro.starting_at(position)
    _ = plan.follow(moves, edit macro)
    expect played(position, listed, macro.word) == unmoved(small_degree)
  }
}
