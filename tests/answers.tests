// Checks that an answer is in its simplest form and reaches its goal. It makes one turn at a time,
// and doesn't use `Puzzle.play`.
import permgroups { Move, Permutation, Solution }
import ../fixtures/solutions { steps_of }

// A move, with its inverse and the number of turns after which it has changed nothing.
data Turn { forward: Permutation<Int>, backward: Permutation<Int>, order: Int }

pub type Referee { turns: Map<Text, Turn> }

pub fn Referee.new(moves: [Move<Int>]) -> Referee {
  Referee { turns: Map.of(moves, move => (move.name, turn_of(move.permutation))) }
}

fn turn_of(forward: Permutation<Int>) -> Turn {
  var order = 1, so_far = forward
  while so_far != Permutation<Int>.identity() {
    so_far = so_far.then(forward)
    order += 1
  }

  Turn { forward, backward: forward.inverse(), order }
}

// Expects steps in their simplest form that bring these items home.
pub fn Referee.expect_answer(self, solution: Solution, position: Permutation<Int>, items: [Int]) {
  steps = steps_of(solution)
  var places = items.map(item => position.apply(item))
  for at, step in steps {
    turn = @turns.get(step.name) else panic("no move is named {step.name}")
    expect step.count != 0 and -turn.order < 2 * step.count <= turn.order
    expect at == 0 or steps[at - 1].name != step.name
    one_turn = if step.count > 0 { turn.forward } else { turn.backward }
    for _ in 0..step.count.abs() {
      for edit place in places { place = one_turn.apply(place) }
    }
  }

  expect places == items
}
