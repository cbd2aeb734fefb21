// A printed permutation can be a trial's record, so it has to say which one it is.
import permgroups { Permutation }
import random

fn printed<T: Ordered + Key + Copy + Owned + Shown>(cycle: [T]) -> Text {
  "{Permutation<T>.from_cycles([cycle])}"
}

test "a text is quoted unless it's made of letters, digits, hyphens and underscores" {
  expect printed<Text>(["Ann Lee", "Bo"]) == `("Ann Lee" Bo)`
  expect printed<Text>(["Ann", "Lee", "Bo"]) == "(Ann Lee Bo)"
  expect printed<Text>(["a", "b)(c", "d"]) == `(a "b)(c" d)`
  expect printed<Text>(["", "a"]) == `("" a)`
  expect printed<Text>([`6" nail`, "bolt"]) == `("6\" nail" bolt)`
  expect printed<Text>(["P-01", "Zoë"]) == `(P-01 "Zoë")`
  expect printed<Text>(["-", "_", "a.b", "a\nb"]) == `(- _ "a.b" "a\nb")`
}

data Seat { row: Text }
data Label { words: Text }

Seat is Ordered
Label is Ordered

Label is Shown {
  fn text(self) -> Text { @words }
}

test "no other type of item is quoted" {
  expect printed<Int>([-2, 1]) == "(-2 1)"
  expect printed<(Int, Int)>([(0, 1), (1, 0)]) == "((0, 1) (1, 0))"
  expect printed<Char>(['"', '(']) == `(" ()`
  expect printed<List<Text>>([["a b"], ["c"]]) == `(["a b"] ["c"])`
  expect printed<Seat>([Seat { row: "a" }, Seat { row: "b" }])
    == `(Seat { row: "a" } Seat { row: "b" })`
  expect printed<Label>([Label { words: `"a"` }, Label { words: "b c" }]) == `("a" b c)`
}

// Reads the rest of a text whose opening quote has been taken. The next character is the last.
fn unquoted(edit rest: List<Char>) -> Text {
  var text = ""
  while rest.pop() is some(char) and char != '"' {
    if char != '\\' {
      text.push_char(char)
      continue
    }

    escaped = rest.pop() else panic("a backslash is followed by something")
    if escaped == 'x' {
      digits = List.filled_by(2, _ => rest.pop()?.to_digit(16) else panic("two digits follow"))
      text.push_char(Char(u8(16 * digits[0] + digits[1])))
    } else {
      text.push_char(if escaped == 'n' { '\n' } else { escaped })
    }
  }

  text
}

fn read_cycles(record: Str) -> List<List<Text>> {
  var cycles = List<List<Text>>()
  var cycle = List<Text>()
  var item = ""
  var rest = record.char_list().reversed()
  while rest.pop() is some(char) {
    match char {
      '(' => cycle.clear()
      '"' => item = unquoted(edit rest)
      ' ' | ')' => cycle.push(replace(edit item, ""))
      else => item.push_char(char)
    }

    if char == ')' { cycles.push(cycle) }
  }

  cycles
}

const awkward: List<Text> = [
  "a", "-", " ", "(", ")", "\"", "\\", "\n", "n", "\t", "x09", "ë", "[", "]",
]

// If each can be read back, no two print alike.
test "any permutation of texts can be read back from how it prints" (texts: List<Text>, seed: u64) {
  var rng = random.new(seed)
  made_up = List.filled_by(6, _ => rng.sample(awkward, rng.below(4)).join(""))
  items = Set.of(texts + made_up).keys()
  var images = copy items
  rng.shuffle(edit images)
  shuffle = Permutation<Text>.from_images(items, images)
  expect Permutation<Text>.from_cycles(read_cycles("{shuffle}")) == shuffle
}

test "every character can be read back, alone and beside what could be its escape" {
  items = List
    .filled_by(400, code => Char.of(u32(code)) else panic("it's below the surrogates"))
    .flat_map(char => ["{char}", "\\{char}", "{char}0"])
  shuffle = Permutation<Text>.from_cycles([Set.of(items).keys()])
  expect Permutation<Text>.from_cycles(read_cycles("{shuffle}")) == shuffle
}
