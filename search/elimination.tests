import random

import ../condition { weighted_sum }
import ../puzzle { Puzzle }

const x = Variable { index: 0 }
const y = Variable { index: 1 }
const z = Variable { index: 2 }

fn implied_by(conditions: [Condition], range: Span) -> List<Condition> {
  var work = Effort.new(0, none)
  consequences(conditions, [range; 3], edit work)
}

fn equation(factors: [Int], total: Int) -> Condition {
  weighted_sum([(factors[0], x), (factors[1], y), (factors[2], z)], span.exactly(total))
}

test "three equations give each of three values, unless those are only digits" {
  stated = [equation([2, 1, 3], 130), equation([1, 3, 2], 130), equation([3, 2, 1], 100)]
  solved = implied_by(stated, Span { low: 1, high: 99 }).map(implied => {
    :sum([term], total) = implied else panic("each has one variable left")
    (term.variable.index, total.low / term.factor)
  })

  expect solved.sorted() == [(0, 10), (1, 20), (2, 30)]
  expect implied_by(stated, Span { low: 1, high: 9 }).is_empty()
}

test "what follows from sums of any size is true, and within a puzzle's limits" (seed: Int) {
  var rng = random.new(seed), given = Puzzle {}
  high = 10.pow(1 + rng.below(17))
  most = max(max_magnitude / 3 / high / 10.pow(rng.below(2) * rng.below(18)), 1)
  answers = List.filled_by(3, _ => rng.below(2 * high + 1) - high)
  for answer in answers { _ = given.add_variable("", -high, high, answer) }
  stated = List.filled_by(2 + rng.below(3), _ => {
    factors = List.filled_by(3, _ => rng.below(2 * most + 1) - most)
    equation(factors, List.filled_by(3, at => factors[at] * answers[at]).sum())
  })

  given.rules = implied_by(stated, Span { low: -high, high })
  given.validate()
}
