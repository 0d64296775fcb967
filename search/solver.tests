import random

import ../condition { Variable }
import ../tests/helpers/model
import ../tests/helpers/samples

fn rival_of(ranges: [Span], answer: [Int], conditions: [Condition], aim: Aim) -> List<Int>? {
  var effort = Effort.new(0, none)
  Solver.new(ranges, answer, copy conditions, edit effort).find_rival(aim, edit effort)
}

test "a rival is found exactly when trying everything finds one" (seed: Int, aim: Aim) {
  var rng = random.new(seed)
  ranges = samples.random_ranges(edit rng)
  answer = ranges.map(range => samples.random_value(edit rng, range))
  conditions = List.filled_by(rng.below(4), _ => samples.random_condition(edit rng, ranges))
  rivals = model.assignments(ranges).filter(values => {
    values != answer and conditions.all(rule => rule.holds(values))
  })

  match rival_of(ranges, answer, conditions, aim) {
    some(rival) => expect rivals.has(rival)
    none => expect rivals.is_empty()
  }
}

test "a search that has to start over several times still finishes" {
  // Six pigeons can't each have one of five holes.
  var apart = List<Condition>()
  for a in 0..6 {
    for b in 0..a {
      apart.push(condition.negation(condition.same(Variable { index: a }, Variable { index: b })))
    }
  }

  expect rival_of(List.filled(6, Span { low: 1, high: 5 }), [1; 6], apart, each(Aim.all)) is none
}

test "a huge range is halved, and not counted through" {
  (x, y) = (Variable { index: 0 }, Variable { index: 1 })
  huge = Span { low: -1_000_000_000_000_000, high: 1_000_000_000_000_000 }
  either = condition.any_of([condition.has_value(x, -5), condition.has_value(x, 777_777_777_777)])
  conditions = [either, condition.same(x, y)]
  expect rival_of([huge, huge], [-5, -5], conditions, each(Aim.all))
    == [777_777_777_777, 777_777_777_777]
}

test "conditions that shave a range in turn are seen to contradict each other" {
  (x, y) = (Variable { index: 0 }, Variable { index: 1 })
  wide = Span { low: 0, high: 5000 }
  conditions = [condition.less(x, y), condition.less(y, x)]
  expect rival_of([wide, wide], [0, 0], conditions, :anywhere) is none
}

test "with no variables, there's no rival" { expect rival_of([], [], [], :anywhere) is none }
