import system { FakeLog, FakeStdout }

test "the demo judges the puzzle, and keeps patients at their clinics" {
  var stdout = FakeStdout.new()
  code = with Console = edit stdout, Log = FakeLog.new() { main() }
  expect code == 0

  printed = stdout.out.utf8_lossy()
  lines = printed.lines()
  expect lines[..4] + lines[6..7] == [
    "The puzzle has 20160 solvable positions.",
    "60 of them have the top row right.",
    "[3, 1, 2, 4, 5, 6, 7, 8] can be solved.",
    "[1, 2, 3, 4, 5, 6, 8, 7] can't be solved.",
    `The design allows 144 shuffles, within [["Ann", "Bo", "Cy"], ["Di", "Ed", "Flo", "Gus"]].`,
  ]

  expect lines[4].starts_with("To solve (") and lines[5].starts_with("For just the top row: ")
  expect lines[4..6].all(line => not line.contains(": it "))

  expect lines.size == 10
  for line in lines[7..] {
    names = line.words().list()
    expect names[..3].sorted().join(" ") == "Ann Bo Cy"
    expect names[3..].sorted().join(" ") == "Di Ed Flo Gus"
  }
}
