import ./tests/helpers/samples

const x = Variable { index: 0 }
const y = Variable { index: 1 }
const stranger = Variable { index: 2 }

fn two_digits() -> Puzzle {
  var puzzle = Puzzle {}
  _ = puzzle.add_variable("x", 1, 9, 4)
  _ = puzzle.add_variable("y", 1, 9, 7)
  puzzle.add_rule(condition.less(x, y))
  puzzle
}

test "a rival is described by its differences" {
  puzzle = two_digits()
  expect puzzle.answer().value(y) == 7
  expect puzzle.describe(Solution { values: [4, 8] }) == "y is 8, not 7"
  expect puzzle.describe(Solution { values: [1, 2] }) == "x is 1, not 4; y is 2, not 7"
}

test "a false clue is allowed, but a false rule isn't" {
  var puzzle = two_digits()
  puzzle.add_clue("x is 5", condition.has_value(x, 5))
  expect puzzle.validate() succeeds
  puzzle.add_rule(condition.has_value(x, 5))
  expect puzzle.validate() fails :answer_breaks_rule(1)
}

test "the first required clue that's false, or tied to a false one, is named" {
  var puzzle = two_digits()
  puzzle.add_clue("false", condition.has_value(x, 5), tie: 1)
  puzzle.add_clue("true", condition.has_value(x, 4), tie: 2, is_required: true)
  expect puzzle.validate() succeeds
  puzzle.add_clue(
    "true, but tied to a false one",
    condition.has_value(y, 7),
    tie: 3,
    is_required: true,
  )
  puzzle.add_clue("false", condition.has_value(y, 8), is_required: true)
  expect puzzle.validate() fails :false_required_clue(3)
  puzzle.add_clue("false", condition.has_value(y, 9), tie: 3)
  expect puzzle.validate() fails :false_required_clue(2)

  // Any other mistake comes first, even from later in the pool.
  puzzle.add_clue("flawed", condition.has_value(stranger, 1), tie: 3)
  expect puzzle.validate() fails :bad_clue(5, :unknown_variable)
}

test "an answer has to be in its range" {
  var puzzle = two_digits()
  (low, high, answer) = each((1, 9, 0), (1, 9, 10), (9, 1, 5))
  _ = puzzle.add_variable("z", low, high, answer)
  expect puzzle.validate() fails :answer_out_of_range(2)
}

test "a range can reach 10^18, and no further" {
  var puzzle = Puzzle {}
  _ = puzzle.add_variable("x", -max_magnitude, max_magnitude, 0)
  expect puzzle.validate() succeeds
  (low, high) = each((-max_magnitude - 1, 0), (0, max_magnitude + 1), (Int.min_value(), 0))
  _ = puzzle.add_variable("y", low, high, 0)
  expect puzzle.validate() fails :range_too_large(1)
}

test "a flaw is found in a rule or a clue, however deep it is" {
  (flawed, flaw) = each(
    (condition.has_value(stranger, 1), Flaw.unknown_variable),
    (condition.less(x, stranger), Flaw.unknown_variable),
    (condition.satisfies([stranger], samples.is_multiple(_, 2)), Flaw.unknown_variable),
    (condition.one_of(stranger, [1]), Flaw.unknown_variable),
    (condition.one_of_rows([x, y], [[4, 7], [4]]), Flaw.wrong_row_size),
    (condition.all_different([x, stranger]), Flaw.unknown_variable),
    (condition.weighted_sum([(Int.min_value(), x)], span.exactly(0)), Flaw.sum_too_large),
    (
      condition.weighted_sum([(max_magnitude / 9, x), (-1, y)], span.exactly(0)),
      Flaw.sum_too_large,
    ),
  )

  nested = condition.implies(condition.has_value(x, 1), flawed)
  var with_rule = two_digits(), with_clue = two_digits()
  with_rule.add_rule(nested)
  with_clue.add_clue("flawed", nested)
  expect with_rule.validate() fails :bad_rule(1, found) and found == flaw
  expect with_clue.validate() fails :bad_clue(0, found) and found == flaw
}

test "a rule or a clue can be nested 10,000 deep, and no deeper" {
  var nested = condition.has_value(x, 4)
  for _ in 0..10_000 { nested = condition.all_of([condition.less(x, y), nested]) }
  var with_rule = two_digits(), with_clue = two_digits()
  with_rule.add_rule(nested)
  with_clue.add_clue("deep", nested)
  expect with_rule.validate() succeeds
  expect with_clue.validate() succeeds

  with_rule.add_rule(condition.all_of([nested]))
  with_clue.add_clue("deeper", condition.negation(nested))
  expect with_rule.validate() fails :bad_rule(2, :too_deep)
  expect with_clue.validate() fails :bad_clue(1, :too_deep)
}

test "each mistake has a message" {
  (mistake, message) = each(
    (InvalidPuzzle.range_too_large(1), "the range of variable 1 goes beyond 10^18"),
    (InvalidPuzzle.answer_out_of_range(0), "the answer for variable 0 is outside its range"),
    (InvalidPuzzle.bad_rule(2, :sum_too_large), "rule 2 has a sum that could go beyond 10^18"),
    (
      InvalidPuzzle.bad_clue(3, :unknown_variable),
      "clue 3 names a variable that the puzzle doesn't have",
    ),
    (InvalidPuzzle.bad_rule(0, :too_deep), "rule 0 is nested more than 10,000 deep"),
    (InvalidPuzzle.answer_breaks_rule(4), "the intended answer breaks rule 4"),
    (
      InvalidPuzzle.false_required_clue(2),
      "clue 2 is required, but it or a clue that's tied to it is false of the answer",
    ),
  )

  expect "{mistake}" == message
}
