import ../listing { Listed, SmallGenerators, Swaps, elements, from_swaps, small_degree, unmoved }

fn macros_of(moves: [Listed]) -> List<Macro> {
  List.filled_by(moves.size, move => Macro.of_move(move, moves[move]))
}

// Makes one turn at a time, and only forward.
fn played(start: Listed, moves: [Listed], word: Word) -> Listed {
  var images = start
  for run in word.runs {
    for _ in 0..run.count.floor_mod(run.order) {
      images = images.map(image => moves[run.move][image])
    }
  }

  images
}

test "a plan that starts with no stages grows to solve every position" (swaps: SmallGenerators) {
  moves = swaps.map(from_swaps)
  positions = elements(small_degree, moves)
  var plan = Plan {}
  plan.complete(macros_of(moves), Natural.of(positions.size))
  for position in positions {
    var macro = Macro.starting_at(position)
    expect plan.follow(edit macro) == plan.stages.size
    expect played(position, moves, macro.word) == unmoved(small_degree)
  }
}

test "a plan still grows after a stage has dropped a macro that a move needed" {
  swaps: List<Swaps> = [[(0, 2), (0, 1)], [(1, 0)], [(2, 3), (2, 1)]]
  moves = swaps.map(from_swaps)
  var plan = Plan {}
  plan.complete(macros_of(moves), Natural.of(24))
  expect plan.stages.map(stage => stage.points.size) == [4, 3, 2]
}

test "a stage takes the shorter way around a ring" {
  ring = List.filled_by(9, point => u32((point + 1) % 9))
  stage = Stage.new(9, 0, [Frozen.of(Macro.of_move(0, ring))])
  var position = unmoved(9), counts = List<Int>()
  for _ in 1..9 {
    position = position.map(image => ring[image])
    var macro = Macro.starting_at(position)
    stage.bring_home(edit macro)
    counts.extend(macro.word.runs.map(run => run.count))
  }

  expect counts == [-1, -2, -3, -4, 4, 3, 2, 1]
}

test "a draft that has lost most of its points is mended, and still solves what it's given" {
  moves: List<Listed> = [[1, 2, 0, 3, 4, 5], [0, 2, 3, 4, 5, 1]]
  macros = macros_of(moves)
  var plan = Plan { stages: [Stage.new(small_degree, 0, [Frozen.of(macros[0])])] }
  expect plan.needs_mending(Natural.of(360))
  plan.mend(small_degree, macros)
  expect plan.stages.map(stage => stage.points.size) == [6, 5, 4, 3]
  for position in elements(small_degree, moves) {
    var macro = Macro.starting_at(position)
    _ = plan.follow(edit macro)
    expect played(position, moves, macro.word) == unmoved(small_degree)
  }
}
