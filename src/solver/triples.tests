import ../listing { Listed, SmallGenerators, elements, from_swaps, small_degree, unmoved }
import ./helpers { move_set, played }

fn triples_of(listed: [Listed]) -> Triples? {
  moves = move_set(listed)
  Triples.new(moves, moves.macros.map(macro => Frozen.of(macro)))
}

test "each triple's word cycles just its points, in no more turns than it says" (
  swaps: SmallGenerators,
) {
  moves = swaps.map(from_swaps) + [from_swaps([(0, 1), (1, 2)])]
  triples = triples_of(moves) else panic("the last move is a cycle of three")
  for triple in triples.all {
    macro = triples.macro_for(move_set(moves), triple)
    expect macro.moved_points() == triple.points[..]
    expect played(unmoved(small_degree), moves, macro.word) == macro.images
    expect F64(macro.word.turns) <= triples.turns_for(triple)
  }

  places = elements(small_degree, moves)
    .map(element => triples.all[0].points.map(point => element[point]).sorted())
  expect triples.all.size == Set.of(places).size
}

test "two moves that share one point make a cycle of three, and two that share more needn't" {
  expect triples_of([[1, 2, 3, 0, 4, 5], [0, 1, 2, 4, 3, 5]])?.cycle.word.turns == 4
  expect triples_of([[1, 2, 3, 0, 4, 5], [2, 1, 0, 3, 4, 5]]) is none
}
