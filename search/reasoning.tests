import random

import ../tests/helpers/model
import ../tests/helpers/samples

const x = Variable { index: 0 }
const y = Variable { index: 1 }
const z = Variable { index: 2 }
const digit = Domain { low: 1, high: 9 }

// What's left of the domains after one round of deductions, or none after a contradiction.
fn narrowed(goal: Condition, domains: [Domain]) -> List<Domain>? {
  var found = List<Deduction>(), left = copy domains
  if not deduce(goal, true, domains, edit found) { return none }
  for Deduction { variable, allowed } in found {
    left[variable.index] = try left[variable.index].intersection(allowed)
  }

  left
}

fn between(low: Int, high: Int) -> Domain { Domain { low, high } }

test "a sum moves the ends of its variables" {
  expect narrowed(condition.sum([x, y], span.exactly(16)), [digit, digit])
    == [between(7, 9), between(7, 9)]
  expect narrowed(condition.less(x, y), [digit, digit]) == [between(1, 8), between(2, 9)]
  expect narrowed(condition.negation(condition.less(x, y)), [between(1, 4), digit])
    == [between(1, 4), between(1, 4)]
  expect narrowed(condition.sum([x, y], span.at_least(19)), [digit, digit]) is none
}

test "a total that has to be missed leaves a hole" {
  expect narrowed(condition.negation(condition.same(x, y)), [between(3, 3), digit])
    == [between(3, 3), Domain { ..digit, holes: 0b100 }]
}

test "a count decides its last open parts" {
  rule = condition.implies(condition.has_value(x, 1), condition.has_value(y, 5))
  expect narrowed(rule, [digit, digit]) == [digit, digit]
  expect narrowed(rule, [between(1, 1), digit]) == [between(1, 1), between(5, 5)]
  expect narrowed(rule, [digit, between(6, 9)]) == [between(2, 9), between(6, 9)]
}

test "a count fails if a part that it needs turns out to be impossible" {
  crowded = condition.all_different([x, y, z])
  expect narrowed(condition.all_of([crowded]), [between(1, 2); 3]) is none
}

test "variables that differ lose each other's values, and take those with no other place" {
  rule = condition.all_different([x, y, z])
  shift = each(0, -40, 1990)
  (low, high) = (between(shift + 1, shift + 2), between(shift + 1, shift + 3))
  first = between(shift + 1, shift + 1)
  expect narrowed(rule, [low, high, low]) == [low, between(shift + 3, shift + 3), low]
  expect narrowed(rule, [low, low, low]) is none
  expect narrowed(rule, [first, first, between(shift, shift + 9)]) is none

  last = shift + each(9, 900)
  (before, after) = (between(shift + 1, last), between(shift + 2, last))
  expect narrowed(rule, [before, first, before]) == [after, first, after]
}

test "rows leave only the values that a possible row has" {
  rule = condition.one_of_rows([x, y], [[2, 6], [3, 4], [4, 3], [6, 2], [Int.min_value(), 5]])
  expect narrowed(rule, [between(3, 9), digit])
    == [Domain { low: 3, high: 6, holes: 0b100 }, between(2, 4)]
  expect narrowed(rule, [between(7, 9), digit]) is none
  expect narrowed(condition.negation(rule), [between(3, 3), between(4, 9)])
    == [between(3, 3), between(5, 9)]
}

fn has_product(pair: [Int], product: Int) -> Bool { pair[0] * pair[1] == product }

test "a user's test narrows its last open variable" {
  rule = condition.satisfies([x, y], has_product(_, 36))
  expect narrowed(rule, [digit, digit]) == [digit, digit]
  expect narrowed(rule, [between(4, 4), digit]) == [between(4, 4), between(9, 9)]
  expect narrowed(condition.negation(rule), [digit, between(4, 4)])
    == [between(1, 8), between(4, 4)]
  expect narrowed(rule, [between(5, 5), digit]) is none
}

test "reasoning never loses an assignment that fits" (seed: Int) {
  var rng = random.new(seed)
  ranges = samples.random_ranges(edit rng)
  domains = ranges.map(range => {
    holed = Domain { low: range.low, high: range.high, holes: rng.next() & rng.next() & ~1 }
    Domain.of(range).intersection(holed) else panic("the lowest value is left")
  })

  goal = samples.random_condition(edit rng, ranges)
  verdict = judge(goal, domains)
  if domains.all(current => current.is_fixed()) { expect verdict is not none }

  wanted = rng.chance(0.5)
  var found = List<Deduction>()
  is_possible = deduce(goal, wanted, domains, edit found)
  for values in model.assignments(ranges) {
    if not indexes(values).all(index => domains[index].has(values[index])) { continue }
    expect verdict is none or verdict == goal.holds(values)
    if goal.holds(values) == wanted {
      expect is_possible and found.all(step => step.allowed.has(values[step.variable.index]))
    }
  }
}

fn indexes(values: [Int]) -> List<Int> { List.filled_by(values.size, index => index) }
