import random

import ../condition
import ../tests/helpers/model
import ../tests/helpers/samples

test "a pair leaves exactly the values that have a partner" (seed: Int, holes: (u64, u64)) {
  var rng = random.new(seed)
  ranges = [Span { low: -2, high: 3 }, Span { low: 1, high: 1 + each(4, 63) }]
  rule = samples.random_condition(edit rng, ranges)
  domains = [
    Domain.of(ranges[0]).intersection(Domain.of_bits(-2, ~holes.0)) else return,
    Domain.of(ranges[1]).intersection(Domain.of_bits(1, ~holes.1)) else return,
  ]

  fitting = model.assignments(ranges).filter(values => {
    domains[0].has(values[0]) and domains[1].has(values[1]) and rule.holds(values)
  })

  var work = Effort.new(0, none)
  both = Pair.of(rule, [0, 1], ranges, edit work) else panic("both ranges are narrow")
  var found = List<Deduction>()
  expect both.deduce(domains, edit found) == not fitting.is_empty()
  if fitting.is_empty() { return }
  for index, range in ranges {
    for value in range.low..=range.high {
      is_left = domains[index].has(value)
        and found.all(step => step.variable.index != index or step.allowed.has(value))
      expect is_left == fitting.any(values => values[index] == value)
    }
  }
}

test "a range of 65 values is too wide for a pair" {
  rule = condition.less(Variable { index: 0 }, Variable { index: 1 })
  ranges = [Span { low: 0, high: 1 }, Span { low: 0, high: 64 }]
  var work = Effort.new(0, none)
  expect Pair.of(rule, [0, 1], ranges, edit work) is none
  expect Pair.of(rule, [1, 0], ranges, edit work) is none
}
