#!/bin/sh
# Adds the package to a new project, as README.md says to, and proves, builds and runs a program
# that passes its own function to `satisfies`.
#
# An importer has to prove some kinds of claim again, with its own functions in place. This one may
# panic, as most do, and that once made every such program fail to prove.
set -eu

package=$PWD
project=$(mktemp -d)
trap 'rm -rf "$project"' EXIT
cd "$project"
stet new . tool empty
stet add "$package" puzzles/clues

cat > src/main.stet <<'END'
import puzzles/clues { Puzzle }
import puzzles/clues/condition { less, satisfies }
import puzzles/clues/span

// Its indexes and its product could all panic.
fn has_product(pair: [Int], product: Int) -> Bool { pair[0] * pair[1] == product }

fn main() {
  var puzzle = Puzzle {}
  x = puzzle.add_variable("x", 1, 9, answer: 4)
  y = puzzle.add_variable("y", 1, 9, answer: 9)
  puzzle.add_rule(satisfies([x, y], has_product(_, 36)))
  puzzle.add_clue("x is less than y", less(x, y))
  puzzle.add_clue("x is at most 6", condition.within(x, span.at_most(6)))
  puzzle.add_clue("their product is 35", satisfies([x, y], has_product(_, 35)))
  :unique(selection) = clues.choose(puzzle) else panic("the pool is enough")
  Console.print("{selection.clues.map(clue => clue.position)}, and not {selection.set_aside}")
}
END

stet prove --thorough
stet build -o program
test "$(./program)" = "[0], and not [2]"
