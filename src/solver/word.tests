import ../listing { Listed }

// These have the orders 1, 2, 3 and 4.
const moves: List<Listed> = [[0, 1, 2, 3], [1, 0, 3, 2], [1, 2, 0, 3], [1, 2, 3, 0]]

type MoveNumber = Int where 0 <= it < 4
type Turns = List<(MoveNumber, Bool)>

fn word_of(turns: Turns) -> Word {
  var word = Word.empty()
  for (move, is_backward) in turns {
    turn = Word.of_move(move, moves[move])
    word.append(if is_backward { turn.inverse() } else { turn })
  }

  word
}

// The model turns only forward, and drops a move's turns once they come full circle.
fn forward_turns(turns: [(Int, Int)]) -> List<Int> {
  var kept = List<Int>()
  for (move, count) in turns {
    order = move + 1
    for _ in 0..count.floor_mod(order) {
      kept.push(move)
      if kept.last_items(order).count(each => each == move) == order {
        kept.truncate(kept.size - order)
      }
    }
  }

  kept
}

test "joined words make the same turns, in the form that an answer needs" (
  first: Turns,
  second: Turns,
) {
  var word = word_of(first)
  word.append(word_of(second))
  turns =
    (first + second).map(((move, is_backward)) => (Int(move), if is_backward { -1 } else { 1 }))
  expect forward_turns(word.runs.map(run => (Int(run.move), run.count))) == forward_turns(turns)
  expect word.turns == word.runs.sum(run => run.count.abs())
  for at, run in word.runs {
    allowed: List<List<Int>> = [[], [1], [-1, 1], [-1, 1, 2]]
    expect allowed[run.move].has(run.count)
    expect at == 0 or word.runs[at - 1].move != run.move
  }
}

test "a word and its inverse cancel" (turns: Turns) {
  var word = word_of(turns)
  word.append(word.inverse())
  expect word == Word.empty()
}

test "a move's order is the least common multiple of its cycles' lengths" {
  expect order_of([]) == 1
  expect order_of([1, 2, 3, 0, 5, 6, 7, 8, 9, 4, 10]) == 12
}

test "a word with over a million runs is too long, and stays so" {
  var word = word_of([(1, false), (2, false)])
  for _ in 0..18 { word.append(word) }
  expect word.runs.size == 1 << 19
  word.append(word)
  expect word == Word.too_long()
  word.append(word.inverse())
  expect word == Word.too_long()
}

test "turns of one move can pass a million and still cancel, and never overflow" {
  var word = Word { runs: [Run { move: 0, order: Int.max_value(), count: 1 }], turns: 1 }
  for _ in 0..40 { word.append(word) }
  var undone = word.inverse()
  undone.append(word)
  expect word.turns == 1 << 40 and undone == Word.empty()
  for _ in 0..40 { word.append(word) }
  expect word == Word.too_long()
}

test "a gathered word turns each move as far in one run" (turns: Turns) {
  word = word_of(turns).gathered()
  for move in 0..4 {
    total = turns.sum(((other, is_backward)) => Int(other == move) * (1 - 2 * Int(is_backward)))
    counts = word.runs.filter(run => run.move == move).map(run => run.count)
    expect counts.size <= 1 and (counts.sum() - total) % (move + 1) == 0
  }

  expect Word.too_long().gathered() == Word.too_long()
}
