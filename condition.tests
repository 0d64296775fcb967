const x = Variable { index: 0 }
const y = Variable { index: 1 }

fn is_above(pair: [Int], margin: Int) -> Bool { pair[0] > pair[1] + margin }

test "comparisons mean what they say" {
  (a, b) = (each(-2..=3), each(-2..=3))
  expect has_value(x, 2).holds([a, b]) == (a == 2)
  expect within(y, Span { low: -1, high: 1 }).holds([a, b]) == (b.abs() <= 1)
  expect same(x, y).holds([a, b]) == (a == b)
  expect all_different([x, y]).holds([a, b]) == (a != b)
  expect not all_different([x, y, x]).holds([a, b])
  expect one_of(y, [-2, 3]).holds([a, b]) == (b == -2 or b == 3)
  expect one_of_rows([y, x], [[0, 1], [2, 2]]).holds([a, b])
    == ((a, b) == (1, 0) or (a, b) == (2, 2))
  expect satisfies([y, x], is_above(_, 1)).holds([a, b]) == (b > a + 1)
  expect less(x, y).holds([a, b]) == (a < b)
  expect apart(x, y, 2).holds([a, b]) == ((a - b).abs() == 2)
  expect apart(x, y, -2).holds([a, b]) == ((a - b).abs() == 2)
  expect difference(x, y, span.at_least(1)).holds([a, b]) == (a - b >= 1)
  expect sum([x, y, y], span.at_most(2)).holds([a, b]) == (a + b + b <= 2)
  expect weighted_sum([(3, x), (-2, y)], span.exactly(1)).holds([a, b]) == (3 * a - 2 * b == 1)
}

test "logic means what it says" {
  (a, b) = (each(false, true), each(false, true))
  values = [Int(a), Int(b)]
  (first, second) = (has_value(x, 1), has_value(y, 1))
  expect all_of([first, second]).holds(values) == (a and b)
  expect any_of([first, second]).holds(values) == (a or b)
  expect negation(first).holds(values) == not a
  expect implies(first, second).holds(values) == (not a or b)
  expect equivalent(first, second).holds(values) == (a == b)
  expect count([first, second], span.exactly(1)).holds(values) == (a != b)
}

test "all of nothing holds, any of nothing doesn't, and an empty sum is 0" {
  expect all_of([]).holds([]) and not any_of([]).holds([])
  expect sum([], span.exactly(0)).holds([])
}

test "one repeat is found among few variables or many" {
  size = each(few_variables, few_variables + 1)
  rule = all_different(List.filled_by(size, index => Variable { index }))
  var values = List.filled_by(size, at => 7 * at - 100)
  expect rule.holds(values)
  values[each(1, size - 1)] = values[each(0, size - 2)]
  expect not rule.holds(values)
}
