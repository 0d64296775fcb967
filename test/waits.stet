// Checks that max_steps bounds the wait. Each puzzle here puts its work in a different place, and a
// step of it mustn't take much longer than a step of a sudoku does on the same machine.

import clues { Options, OutOfSteps, Puzzle }
import random
import clues/condition { Condition, Variable, has_value, negation }
import clues/span

import ../tests/helpers/sudokus { shuffled_sudoku }

const max_steps = 1_000_000

// How many times as long as the sudoku a puzzle may take. Work that goes uncounted shows as far
// more.
const slack = 4

// Other work on the machine can hold up any one try.
const tries = 3

// Variables from 0 to `high` that are all meant to be 0.
fn zeros(edit puzzle: Puzzle, count: Size, high: Int) -> List<Variable> {
  List.filled_by(count, _ => puzzle.add_variable("", 0, high, answer: 0))
}

// Clues that each rule out one value, so that it takes many picks to rule out them all.
fn add_weak_clues(edit puzzle: Puzzle) {
  for index, unknown in copy puzzle.unknowns {
    for value in unknown.range.low..=unknown.range.high {
      puzzle.add_clue("", negation(has_value(Variable { index }, value)))
    }
  }
}

fn many_rows(columns: Size, high: Int) -> Puzzle {
  var rng = random.new(1), puzzle = Puzzle {}
  variables = zeros(edit puzzle, columns, high)
  var rows = List.filled_by(100_000, _ => List.filled_by(columns, _ => rng.below(high + 1)))
  rows.push(List.filled(columns, 0))
  puzzle.add_rule(condition.one_of_rows(variables, rows))
  add_weak_clues(edit puzzle)
  puzzle
}

fn large_pool() -> Puzzle {
  var puzzle = Puzzle {}
  _ = zeros(edit puzzle, 1, 50_000)
  add_weak_clues(edit puzzle)
  puzzle
}

fn large_clues() -> Puzzle {
  var puzzle = Puzzle {}
  variables = zeros(edit puzzle, 1, 999)
  add_weak_clues(edit puzzle)
  large = condition.one_of(variables[0], List.filled_by(100_000, n => 99_999 - n))
  for _ in 0..20 { puzzle.add_clue("", large) }
  puzzle
}

fn many_pairs() -> Puzzle {
  var puzzle = Puzzle {}
  variables = zeros(edit puzzle, 30, 63)
  for a in variables {
    for b in variables { puzzle.add_rule(negation(condition.apart(a, b, 60))) }
  }

  add_weak_clues(edit puzzle)
  puzzle
}

fn long_sum() -> Puzzle {
  var puzzle = Puzzle {}
  variables = zeros(edit puzzle, 20, 63)
  terms = List.filled_by(5000, at => variables[at % 20])
  puzzle.add_rule(negation(condition.sum(terms, span.Span { low: 1, high: 100 })))
  add_weak_clues(edit puzzle)
  puzzle
}

// Built up one part at a time, so that it's as deep as it's long.
fn deep_rule() -> Puzzle {
  var puzzle = Puzzle {}
  variables = zeros(edit puzzle, 3, 99)
  var rule = condition.within(variables[0], span.at_most(98))
  for depth in 0..500 {
    rule = condition.all_of([rule, condition.within(variables[depth % 3], span.at_most(99))])
  }

  puzzle.add_rule(rule)
  add_weak_clues(edit puzzle)
  puzzle
}

// Working out what a look at this one costs mustn't itself take as long as the look.
fn deep_and_wide_rule() -> Puzzle {
  var puzzle = Puzzle {}
  variables = zeros(edit puzzle, 1, 1)
  var rule = condition.any_of(List.filled_by(100_000, value => has_value(variables[0], value)))
  for _ in 0..9000 { rule = negation(rule) }
  puzzle.add_rule(rule)
  puzzle
}

fn long_permutation(count: Size) -> Puzzle {
  var puzzle = Puzzle {}
  variables = List.filled_by(count, at => puzzle.add_variable("", max(at - 1, 0), at, answer: at))
  puzzle.add_rule(condition.all_different(variables))
  for at, variable in variables { puzzle.add_clue("", has_value(variable, at)) }
  puzzle
}

// The package's proofs are checked again with this test, so it mustn't be able to panic.
fn is_even(values: [Int]) -> Bool { values.count(value => value % 2 != 0) % 2 == 0 }

fn many_tests() -> Puzzle {
  var puzzle = Puzzle {}
  variables = zeros(edit puzzle, 3, 63)
  for _ in 0..50 { puzzle.add_rule(condition.satisfies(variables, is_even)) }
  add_weak_clues(edit puzzle)
  puzzle
}

fn is_word(letters: [Int], words: Set<Int>) -> Bool { letters.all(letter => words.has(letter)) }

// The test is quick, but it comes with a large list, which each new search mustn't copy.
fn large_word_list() -> Puzzle {
  var puzzle = Puzzle {}
  variables = zeros(edit puzzle, 1, 999)
  words = Set.of(List.filled_by(3_000_000, word => word))
  puzzle.add_rule(condition.satisfies(variables, is_word(_, words)))
  add_weak_clues(edit puzzle)
  puzzle
}

// The search is short, but each clue of the tie is returned with a value for every variable.
fn large_outcome() -> Puzzle {
  var puzzle = Puzzle {}
  _ = zeros(edit puzzle, 15_000, 0)
  variables = zeros(edit puzzle, 1, 1)
  for _ in 0..15_000 { puzzle.add_clue("", has_value(variables[0], 0), tie: 1) }
  puzzle
}

// One rule shaves a little off the limit at each look, and the other passes that on to every part.
fn many_deductions() -> Puzzle {
  var rng = random.new(1), puzzle = Puzzle {}
  var parts = zeros(edit puzzle, 100_000, 1_000_000_000_000)
  rng.shuffle(edit parts)
  limit = puzzle.add_variable("", 0, 1_000_000_000_000, answer: 0)
  terms = parts.map(part => (1, part)) + [(-1, limit)]
  puzzle.add_rule(condition.weighted_sum(terms, span.at_most(0)))
  puzzle.add_rule(condition.weighted_sum([(500_000, limit), (-499_999, limit)], span.at_most(0)))
  puzzle
}

// Each guess at one variable wakes thousands of rules on another, and then turns out to be wrong.
fn many_watchers() -> Puzzle {
  var puzzle = Puzzle {}
  guessed = puzzle.add_variable("", 0, 1_000_000_000, answer: 0)
  watched = puzzle.add_variable("", 0, 1_000_000_000_000_000_000, answer: 0)

  // This is never true, but the search only sees that once the variable has a single value.
  late_failure = condition.all_different([guessed, guessed])
  puzzle.add_rule(condition.any_of([late_failure, has_value(watched, 0)]))
  puzzle.add_rule(condition.any_of([late_failure, has_value(guessed, 0)]))
  for _ in 0..10_000 { puzzle.add_rule(condition.within(watched, span.at_least(0))) }
  puzzle
}

fn many_variables() -> Puzzle {
  var puzzle = Puzzle {}
  _ = zeros(edit puzzle, 3000, 1)
  add_weak_clues(edit puzzle)
  puzzle
}

// Six prices keep the search busy until it turns to elimination, which then has all these other
// equations to work through. Each is on a run of variables.
fn many_equations(count: Size, terms_each: Size, largest_factor: Size) -> Puzzle {
  var rng = random.new(1), puzzle = Puzzle {}
  prices = List.filled_by(6, _ => puzzle.add_variable("", -500, 500, answer: 0))
  for _ in 0..6 {
    terms = prices.map(price => (1 + rng.below(9), price))
    puzzle.add_rule(condition.weighted_sum(terms, span.exactly(0)))
  }

  others = List.filled_by(count + terms_each, _ => puzzle.add_variable("", -99_999, 99_999, 0))
  for at in 0..count {
    terms = others[at..at + terms_each].map(other => (1 + rng.below(largest_factor), other))
    puzzle.add_rule(condition.weighted_sum(terms, span.exactly(0)))
  }

  puzzle
}

// Each look at the rule goes through all its alternatives again, for the variable that they share.
fn many_alternatives() -> Puzzle {
  var puzzle = Puzzle {}
  variables = zeros(edit puzzle, 20, 3)
  parts = List.filled_by(5000, at => {
    if at < 19 { condition.same(variables[at], variables[19]) } else { has_value(variables[19], 1) }
  })

  puzzle.add_rule(condition.any_of(parts))
  add_weak_clues(edit puzzle)
  puzzle
}

// Nothing has to be picked, so all the work is in dropping the favorites that are spare.
fn many_favorites() -> Puzzle {
  var puzzle = Puzzle {}
  bit = zeros(edit puzzle, 1, 1)[0]
  for _ in 0..5000 { puzzle.add_clue("", has_value(bit, 0), is_favorite: true) }
  puzzle
}

// Bits that each need a clue of some kind, where the kinds' caps come to one too few. The clue that
// settles them all gets the search past the uncapped choice at once.
fn add_hopeless_caps(edit puzzle: Puzzle, limits: [Size] = [10, 10, 9]) {
  bits = zeros(edit puzzle, limits.sum() + 1, 1)
  puzzle.add_clue("", condition.sum(bits, span.exactly(0)), cost: 0, kinds: ["giveaway"])
  puzzle.add_cap(:of_kind("giveaway"), 0)
  for kind, limit in limits {
    for bit in bits {
      puzzle.add_clue("", has_value(bit, 0), kinds: ["kind {kind}"])
    }

    puzzle.add_cap(:of_kind("kind {kind}"), limit)
  }
}

// Hopeless caps, with this many more variables, and more clues that each have capped kinds of their
// own.
fn hopeless_with(variables: Size = 0, more_clues: Size = 0, kinds_each: Size = 0) -> Puzzle {
  var puzzle = Puzzle {}
  add_hopeless_caps(edit puzzle)
  _ = zeros(edit puzzle, variables, 0)
  for at in 0..more_clues {
    kinds = List.filled_by(kinds_each, kind => "{at} {kind}")
    for kind in kinds { puzzle.add_cap(:of_kind(kind), 0) }
    puzzle.add_clue("", has_value(Variable { index: at % 30 }, 0), cost: 2, kinds: kinds)
  }

  puzzle
}

// Checking any one cap here is too little work to count as a step.
fn many_caps_on_few_clues() -> Puzzle {
  var puzzle = Puzzle {}
  add_hopeless_caps(edit puzzle, [4, 4])
  for at in 0..50_000 {
    puzzle.pool[0].kinds.push("{at}")
    puzzle.add_cap(:of_kind("{at}"), 0)
  }

  puzzle
}

// Each rival is ruled out by many clues, and the search gathers a great many rivals.
fn many_rivals() -> Puzzle {
  var puzzle = Puzzle {}
  places = List.filled_by(12, at => puzzle.add_variable("", 0, 11, answer: at))
  puzzle.add_rule(condition.all_different(places))
  for at, place in places {
    for earlier in places[..at] {
      puzzle.add_clue("", condition.apart(earlier, place, at - earlier.index))
      puzzle.add_clue("", condition.less(earlier, place))
    }
  }

  puzzle.add_cap(:all_clues, 5)
  puzzle
}

// The ways in which a puzzle can be large. The last three are about one condition.
table Measure  | small: Size | large: Size {
  variables    | 0           | 32_000
  picks        | 1           | 999
  rules        | 0           | 32_000
  clues        | 0           | 32_000
  tied_clues   | 0           | 32_000
  required     | 0           | 32_000
  favorites    | 0           | 32_000
  kinds        | 0           | 32_000
  caps         | 0           | 32_000
  name_size    | 0           | 1000
  tight_caps   | 0           | 1
  depth        | 0           | 9000
  width        | 0           | 100_000
  stored_words | 1           | 10_000_000
}

fn Measure.size(self, grown: [Measure]) -> Size {
  if grown.has(self) { @large } else { @small }
}

fn has_words(_: [Int], words: List<Int>) -> Bool { not words.is_empty() }

// A puzzle that's large in these ways, and small in the rest. The one condition is either a rule,
// or tied to a clue that's needed.
fn grown_in(grown: [Measure], is_rule: Bool) -> Puzzle {
  var puzzle = Puzzle {}
  _ = zeros(edit puzzle, Measure.variables.size(grown), 0)
  x = zeros(edit puzzle, 1, Measure.picks.size(grown))[0]
  trivial = condition.within(x, span.at_least(0))
  puzzle.add_clue("", negation(has_value(x, 1)), tie: 1)
  for value in 2..=Measure.picks.size(grown) { puzzle.add_clue("", negation(has_value(x, value))) }
  for _ in 0..Measure.rules.size(grown) { puzzle.add_rule(trivial) }
  for _ in 0..Measure.clues.size(grown) { puzzle.add_clue("", trivial) }
  for _ in 0..Measure.tied_clues.size(grown) { puzzle.add_clue("", trivial, tie: 1) }
  for _ in 0..Measure.required.size(grown) { puzzle.add_clue("", trivial, is_required: true) }
  for _ in 0..Measure.favorites.size(grown) { puzzle.add_clue("", trivial, is_favorite: true) }

  prefix = "k".repeat(Measure.name_size.size(grown))
  puzzle.pool[0].kinds = List.filled_by(Measure.kinds.size(grown), at => "{prefix}{at}")
  for at in 0..Measure.caps.size(grown) {
    puzzle.add_cap(if at % 2 == 0 { :all_clues } else { :of_kind("{prefix}{at}") }, 1_000_000)
  }

  if grown.has(:tight_caps) { add_hopeless_caps(edit puzzle) }

  words = List.filled(Measure.stored_words.size(grown), 0)
  var parts = List.filled(Measure.width.size(grown), trivial)
  parts.push(condition.satisfies([x], has_words(_, words)))
  var said = condition.all_of(parts)
  for _ in 0..Measure.depth.size(grown) { said = condition.all_of([said]) }
  if is_rule { puzzle.add_rule(said) } else { puzzle.add_clue("", said, cost: 0, tie: 1) }
  puzzle
}

fn ends_in_time(puzzle: Puzzle, usual: Duration) -> Bool {
  for _ in 0..tries {
    start = Clock.monotonic()
    _ = clues.choose(puzzle, Options { max_steps }) catch OutOfSteps(_) {}
    if Clock.monotonic() - start <= usual * slack { return true }
  }

  false
}

// Work that goes uncounted is often the product of two sizes, so this tries every two together.
fn passes_every_two_measures(usual: Duration) -> Bool {
  var has_passed = true
  for at, first in Measure.all {
    for second in Measure.all[..at] {
      for is_rule in [true, false] {
        if ends_in_time(grown_in([first, second], is_rule), usual) { continue }
        Console.print(
          "too slow: {first} with {second}, in a {if is_rule { "rule" } else { "clue" }}"
        )
        has_passed = false
      }
    }
  }

  has_passed
}

// The best of the tries. Returns none if the puzzle was solved, and so didn't use all its steps.
fn wait_for(puzzle: Puzzle) -> Duration? {
  var waits = List<Duration>()
  for _ in 0..tries {
    start = Clock.monotonic()
    _ = clues.choose(puzzle, Options { max_steps }) catch OutOfSteps(_) {
      waits.push(Clock.monotonic() - start)
      continue
    }

    return none
  }

  waits.min()
}

fn passes(name: Str, puzzle: Puzzle, usual: Duration) -> Bool {
  wait = wait_for(puzzle) else {
    Log.line("{name}: it didn't run out of steps")
    return false
  }

  Console.print("{name}: {wait}, where a sudoku takes {usual}")
  wait <= usual * slack
}

fn main() -> u8 {
  usual = wait_for(shuffled_sudoku(5)) else panic("a 25 by 25 sudoku takes far more steps")
  results = [
    passes("100,000 rows of three", many_rows(3, 99), usual),
    passes("100,000 rows of two", many_rows(2, 63), usual),
    passes("a large pool", large_pool(), usual),
    passes("large clues", large_clues(), usual),
    passes("many rules on pairs", many_pairs(), usual),
    passes("a long sum", long_sum(), usual),
    passes("a deep rule", deep_rule(), usual),
    passes("a deep and wide rule", deep_and_wide_rule(), usual),
    passes("1,000 that all differ", long_permutation(1000), usual),
    passes("100,000 that all differ", long_permutation(100_000), usual),
    passes("many tests of the user's", many_tests(), usual),
    passes("a test with a large word list", large_word_list(), usual),
    passes("a large outcome", large_outcome(), usual),
    passes("many deductions", many_deductions(), usual),
    passes("many rules on one variable", many_watchers(), usual),
    passes("many variables", many_variables(), usual),
    passes("many short equations", many_equations(3000, 2, 1), usual),
    passes("long equations", many_equations(300, 300, 2), usual),
    passes("equations with large factors", many_equations(300, 100, 1_000_000_000), usual),
    passes("many alternatives", many_alternatives(), usual),
    passes("many favorites", many_favorites(), usual),
    passes("hopeless caps", hopeless_with(), usual),
    passes("hopeless caps on many variables", hopeless_with(variables: 20_000), usual),
    passes("hopeless caps on a large pool", hopeless_with(more_clues: 20_000), usual),
    passes("a cap for each clue", hopeless_with(more_clues: 5000, kinds_each: 1), usual),
    passes("100,000 caps", hopeless_with(more_clues: 100, kinds_each: 1000), usual),
    passes("a million caps", hopeless_with(more_clues: 1000, kinds_each: 1000), usual),
    passes("many caps on few clues", many_caps_on_few_clues(), usual),
    passes("many rivals under a cap", many_rivals(), usual),
    passes_every_two_measures(usual),
  ]

  if results.has(false) { 1 } else { 0 }
}
