// This file is only here for its proofs, and the package's users can't import it.

import ./clues { Outcome, Puzzle }
import ./condition { Variable }

fn is_listed(values: [Int], passing: [List<Int>]) -> Bool { passing.any(row => row[..] == values) }

// A proof only covers the kinds of user's test that the program stores. This one can act as any
// test at all, since variables have finitely many values, and `passing` can list those that pass.
pub fn choose_with_any_test(
  take given: Puzzle,
  variables: [Variable],
  passing: List<List<Int>>,
) -> Outcome {
  given.add_rule(condition.satisfies(variables, is_listed(_, passing)))
  clues.choose(given)
}
