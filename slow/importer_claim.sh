#!/bin/sh
# Proves an importer's own claim from the claims on `choose`, with its function in `satisfies`.
# That proves the whole search again, which can take over a minute. Run it from the package's folder.
set -eu

package=$PWD
project=$(mktemp -d)
trap 'rm -rf "$project"' EXIT
cd "$project"
stet new . tool empty
stet add "$package" puzzles/clues

cat > src/main.stet <<'END'
import puzzles/clues { Outcome, Puzzle }
import puzzles/clues/condition

// The claim below can only be proved if this never panics.
fn has_product(pair: [Int], product: Int) -> Bool {
  [a, b] = pair else return false
  a.checked_mul(b) == product
}

fn pin_down(puzzle: Puzzle) -> Outcome {
  claim if succeeds and result is :unique(selection) {
    clues.has_one_answer(puzzle, selection.clues)
  }

  clues.choose(puzzle)
}

fn main() {
  var puzzle = Puzzle {}
  x = puzzle.add_variable("x", 1, 9, answer: 6)
  puzzle.add_clue("its square is 36", condition.satisfies([x, x], has_product(_, 36)))
  _ = pin_down(puzzle)
}
END

stet prove --thorough
