import ../condition { any_of, difference, has_value, implies, negation }
import ../span

const cell = Variable { index: 0 }
const left = Variable { index: 1 }
const right = Variable { index: 2 }

fn is_next(neighbor: Variable) -> Condition {
  each(difference(neighbor, cell, span.exactly(1)), difference(cell, neighbor, span.exactly(-1)))
}

test "a hub keeps just the values that suit an alternative, however the rule is put" {
  (is_last, has_next) = (has_value(cell, 9), any_of([is_next(left), is_next(right)]))
  rule = each(any_of([has_next, is_last]), implies(negation(is_last), has_next))
  expect of(rule) == cell

  // The neighbors can be 2 or 5, and 7.
  domains = [
    Domain { low: 1, high: 9 },
    Domain { low: 2, high: 5, holes: 0b0110 },
    Domain { low: 7, high: 7 },
  ]

  var found = List<Deduction>()
  deduce(rule, cell, domains, edit found)
  expect found is [Deduction { variable, allowed }]
    and variable == cell
    and List.filled_by(12, value => value).filter(value => allowed.has(value)) == [1, 4, 6, 9]
}

test "there's no hub if an alternative doesn't name it" {
  expect of(any_of([is_next(left), has_value(right, 9)])) is none
}

test "a gap that's far out of reach doesn't overflow" {
  amount = span.exactly(each(Int.min_value(), Int.max_value()))
  rule = any_of([difference(cell, left, amount), difference(right, cell, amount)])
  var found = List<Deduction>()
  deduce(rule, cell, [Domain { low: -9, high: 9 }; 3], edit found)
  expect found is [Deduction { allowed, .. }] and allowed.size() == 0
}
