// A printed permutation can be a trial's record, so it has to say which one it is.
import permgroups { Permutation }

fn printed<T: Ordered + Key + Copy + Owned + Shown>(cycle: [T]) -> Text {
  "{Permutation<T>.from_cycles([cycle])}"
}

test "a text is quoted unless it's made of letters, digits, hyphens and underscores" {
  expect printed<Text>(["Ann Lee", "Bo"]) == `("Ann Lee" Bo)`
  expect printed<Text>(["Ann", "Lee", "Bo"]) == "(Ann Lee Bo)"
  expect printed<Text>(["a", "b)(c", "d"]) == `(a "b)(c" d)`
  expect printed<Text>(["", "a"]) == `("" a)`
  expect printed<Text>([`6" nail`, "bolt"]) == `("6\" nail" bolt)`
  expect printed<Text>(["P-01", "Zoë"]) == `(P-01 "Zoë")`
  expect printed<Text>(["-", "_", "a.b", "a\nb"]) == `(- _ "a.b" "a\nb")`
}

data Seat { row: Text }
data Label { words: Text }

Seat is Ordered
Label is Ordered

Label is Shown {
  fn text(self) -> Text { @words }
}

test "no other type of item is quoted" {
  expect printed<Int>([-2, 1]) == "(-2 1)"
  expect printed<(Int, Int)>([(0, 1), (1, 0)]) == "((0, 1) (1, 0))"
  expect printed<Char>(['"', '(']) == `(" ()`
  expect printed<List<Text>>([["a b"], ["c"]]) == `(["a b"] ["c"])`
  expect printed<Seat>([Seat { row: "a" }, Seat { row: "b" }])
    == `(Seat { row: "a" } Seat { row: "b" })`
  expect printed<Label>([Label { words: `"a"` }, Label { words: "b c" }]) == `("a" b c)`
}
