// Small random conditions and puzzles.

import random { Rng }

import clues { Puzzle }
import clues/condition { Condition, Term, Variable }
import clues/span { Span }

import ./model { assignments }

// Between one and four ranges. Now and then one is wider than a domain's window.
pub fn random_ranges(edit rng: Rng) -> List<Span> {
  var ranges = List<Span>()
  has_wide = rng.chance(0.15)
  for index in 0..1 + rng.below(if has_wide { 2 } else { 4 }) {
    low = rng.below(5) - 2
    ranges.push(Span { low, high: low + if has_wide and index == 0 { 70 } else { rng.below(4) } })
  }

  rng.shuffle(edit ranges)
  ranges
}

// A condition on variables that have these ranges. It may name one of them several times.
pub fn random_condition(edit rng: Rng, ranges: [Span], depth: Int = 2) -> Condition {
  variables = List.filled_by(rng.below(5), _ => Variable { index: rng.below(ranges.size) })
  every_variable = List.filled_by(ranges.size, index => Variable { index })
  match rng.below(if depth == 0 { 5 } else { 6 }) {
    0 => {
      variable = Variable { index: rng.below(ranges.size) }
      :within(variable, span_near(edit rng, random_value(edit rng, ranges[variable.index])))
    }
    1 => {
      terms = variables.map(variable => Term { factor: rng.below(7) - 3, variable })
      total = terms.sum(term => term.factor * random_value(edit rng, ranges[term.variable.index]))
      :sum(terms, span_near(edit rng, total))
    }
    2 => :all_different(if rng.chance(0.3) { variables } else { every_variable })
    3 => {
      // Some of the values are just outside their variable's range.
      rows = List.filled_by(rng.below(9), _ => {
        variables.map(variable => random_value(edit rng, ranges[variable.index]) + rng.below(9) / 8)
      })

      :one_of_rows(variables, rows)
    }
    4 => {
      own_ranges = variables.map(variable => ranges[variable.index])
      condition.satisfies(variables, is_multiple_in(_, own_ranges, 2 + rng.below(2)))
    }
    else => {
      parts = List.filled_by(rng.below(4), _ => random_condition(edit rng, ranges, depth - 1))
      number = rng.below(parts.size + 1)
      :count(parts, span_near(edit rng, number))
    }
  }
}

// Whether the values, read as the digits of a number in base 5, make a multiple of the divisor.
pub fn is_multiple(values: [Int], divisor: Int) -> Bool {
  var number = 0
  for value in values { number = 5 * number + value }
  number % divisor == 0
}

// A user's test may rely on its variables' ranges, say to index a list, so this one insists on
// them.
fn is_multiple_in(values: [Int], ranges: List<Span>, divisor: Int) -> Bool {
  if values.size != ranges.size { panic("a test is given one value for each variable") }
  for at, range in ranges {
    if not range.has(values[at]) { panic("a test is only given values that are in range") }
  }

  is_multiple(values, divisor)
}

pub fn random_value(edit rng: Rng, range: Span) -> Int {
  range.low + rng.below(range.high - range.low + 1)
}

// It may be empty, or unbounded on one side.
fn span_near(edit rng: Rng, number: Int) -> Span {
  match rng.below(5) {
    0 => span.at_least(number)
    1 => span.at_most(number)
    2 => Span { low: number - rng.below(2), high: number + rng.below(3) - 1 }
    else => span.exactly(number)
  }
}

pub fn random_puzzle(seed: Int) -> Puzzle {
  var rng = random.new(seed), given = Puzzle {}
  ranges = random_ranges(edit rng)
  for range in ranges {
    _ = given.add_variable("", range.low, range.high, random_value(edit rng, range))
  }

  answer = given.answer().values
  for _ in 0..rng.below(4) {
    rule = random_condition(edit rng, ranges)
    if rule.holds(answer) { given.add_rule(rule) }
  }

  for _ in 0..rng.below(30) {
    said = random_condition(edit rng, ranges)
    clue = if said.holds(answer) or rng.chance(0.2) { said } else { condition.negation(said) }
    tie = if rng.chance(0.4) { some(rng.below(5)) } else { none }
    given.add_clue("clue {given.pool.size}", clue, u32(rng.below(4)), tie)
  }

  given
}

pub const kinds: List<Text> = ["a", "b", "c"]

// Most of its clues rule out a few assignments each, so that it takes several to leave one.
pub fn capped_puzzle(seed: Int) -> Puzzle {
  var rng = random.new(seed), given = Puzzle {}
  for _ in 0..2 + rng.below(2) {
    _ = given.add_variable("", 0, 1 + rng.below(2), rng.below(2))
  }

  ranges = given.unknowns.map(unknown => unknown.range)
  variables = List.filled_by(ranges.size, index => Variable { index })
  answer = given.answer().values
  rule = random_condition(edit rng, ranges)
  if rule.holds(answer) { given.add_rule(rule) }
  for _ in 0..6 + rng.below(4) {
    rows = assignments(ranges).filter(row => rng.chance(if row == answer { 0.95 } else { 0.35 }))
    given.add_clue(
      "",
      condition.one_of_rows(variables, rows),
      cost: u32(rng.below(6)),
      tie: if rng.chance(0.3) { rng.below(2) } else { none },
      is_required: rng.chance(0.05),
      kinds: List.filled_by(rng.below(3), _ => kinds[rng.below(3)]),
    )
  }

  for _ in 0..1 + rng.below(4) {
    match rng.below(4) {
      0 => given.add_cap(:all_clues, rng.below(6))
      1 => given.add_cap(:total_cost, rng.below(15))
      else => given.add_cap(:of_kind(kinds[rng.below(3)]), rng.below(3))
    }
  }

  given
}

// The same puzzle with some favorites, which may be few of its clues or nearly all.
pub fn puzzle_with_favorites(seed: Int) -> Puzzle {
  var rng = random.new(~seed), given = capped_puzzle(seed)
  share = rng.float()
  for edit clue in given.pool { clue.is_favorite = rng.chance(share) }
  given
}
