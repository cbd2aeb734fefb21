#!/bin/sh
# A program that imports the package, with an item type of its own, has nothing of ours to prove. It
# would have most of it to prove again if a `pub` function had a `proved require`, even in src/. So
# those functions are `internal`.
set -eu

package=$PWD
folder=$(mktemp -d)
trap 'rm -rf "$folder"' EXIT
cd "$folder"
stet new importer tool empty
cd importer
stet add "$package" me/permgroups
rm -f src/*.tests

cat > src/main.stet <<'END'
import me/permgroups { Group, Move, NotClosed, Permutation, Puzzle }

data Seat { row: Text, number: Int }

Seat is Ordered

fn main() {
  seats = [1, 2, 3].map(number => Seat { row: "A", number })
  group = Group<Seat>.new([Permutation<Seat>.from_cycles([seats])])
  Console.print("{group.size()} {group.has(group.sample(Random.below))}")
  Console.print("{group.orbit(seats[0]).size} {group.stabiliser(seats).generators().size}")

  shift = Permutation<Seat>.from_cycles([seats])
  puzzle = Puzzle<Seat>.new([Move { name: "shift", permutation: shift }])
  :steps(steps) = puzzle.solve(shift) else return
  Console.print("{steps[0].count} {puzzle.solve_items(puzzle.play(steps), seats[..1]) is :steps(_)}")

  Console.print("{group.narrowed_to(seats).size()} {shift.narrowed_to(seats) == shift}")
  _ = group.narrowed_to(seats[..2]) catch NotClosed { position } { Console.print("{position}") }
}
END

[ "$(stet run src/main.stet)" = "$(printf '3 true\n3 0\n-1 true\n3 true\n0')" ]
report=$(stet prove 2>&1)
if echo "$report" | grep '^Proved'; then exit 1; fi
