// Eliminates variables from sums that have exact totals, as one solves simultaneous equations.
//
// The search looks at one sum at a time, which says little while several of its variables are wide
// open. The equations that come out of this have fewer variables each, and so say more.

import ../condition { Condition, Term, Variable, all_true, value_of }
import ../puzzle { max_magnitude }
import ../span { Span }
import ./effort { Effort }
import ./workload

// A sum is left alone if none of its variables has more values than this. A grid of marks or of
// digits has many short sums, which elimination would only make longer.
const few_values = 9

// A Term with room for the product of two factors.
data WideTerm { factor: i128, variable: Variable }

data Equation { terms: List<WideTerm>, total: i128 }

// Returns more conditions, which follow from these. Their sums are within a valid puzzle's limits.
pub fn consequences(
  conditions: [Condition],
  ranges: [Span],
  edit effort: Effort,
) -> List<Condition> {
  claim every values: List<Int> {
    if succeeds and all_true(conditions, values) { all_true(result, values) }
  }

  claim effort.max_steps == old effort.max_steps and (succeeds or effort.max_steps is not none)

  effort.handle(conditions.sum(said => workload.to_test(said)))
  var stated = List<Equation>()
  for said in conditions { gather(said, ranges, edit stated, edit effort) }

  // The search gets all that there is from one sum, or from sums of two variables.
  if stated.size < 2 or stated.all(equation => equation.terms.size <= 2) { return [] }

  var equations = copy stated, found = List<Condition>()
  for at in 0..stated.size {
    invariant every values: List<Int> {
      if all_true(conditions, values) { all_hold(equations, values) }
    }

    eliminate_by(at, edit equations, ranges, edit effort)
  }

  for at, equation in equations {
    if equation != stated[at] { found.push(equation.condition()) }
  }

  found
}

// Adds the equations that a condition states, by itself or as the parts of an `all_of`.
fn gather(said: Condition, ranges: [Span], edit stated: List<Equation>, edit effort: Effort) {
  claim every values: List<Int> {
    if said.is_true(values) and all_hold(old stated, values) { all_hold(stated, values) }
  }

  claim effort.max_steps == old effort.max_steps and (succeeds or effort.max_steps is not none)

  match said {
    :within(variable, allowed) => if allowed.low == allowed.high and is_wide(variable, ranges) {
      effort.handle(workload.to_combine(1))
      stated.push(Equation.of([Term { factor: 1, variable }], allowed.low))
    }
    :sum(terms, total) => if total.low == total.high
        and terms.any(term => is_wide(term.variable, ranges)) {
      effort.handle(workload.to_combine(terms.size))
      stated.push(Equation.of(terms, total.low).collected())
    }
    :count(parts, number) => if number.low >= parts.size {
      for part in parts { gather(part, ranges, edit stated, edit effort) }
    }
    :all_different(_) | :one_of_rows(_, _) | :satisfies(_, _) => {}
  }
}

fn value_count(variable: Variable, ranges: [Span]) -> Int {
  ranges[variable.index].high - ranges[variable.index].low + 1
}

fn is_wide(variable: Variable, ranges: [Span]) -> Bool {
  value_count(variable, ranges) > few_values
}

// Uses one equation to take its widest variable out of the others, apart from those whose numbers
// would get too large. That leaves the narrow ones for the search to go through.
fn eliminate_by(at: Size, edit equations: List<Equation>, ranges: [Span], edit effort: Effort) {
  claim every values: List<Int> {
    if all_hold(old equations, values) { all_hold(equations, values) }
  }

  claim effort.max_steps == old effort.max_steps and (succeeds or effort.max_steps is not none)

  source = equations[at]
  pivot = source.terms.max_by(term => value_count(term.variable, ranges)) else return
  effort.handle(equations.sum(equation => workload.to_scan(equation.terms.size)))
  for other in 0..equations.size {
    if other == at { continue }
    target = equations[other]
    shared = target.terms.first_where(term => term.variable == pivot.variable) else continue
    effort.handle(workload.to_combine(source.terms.size + target.terms.size))
    combined = target.times(pivot.factor).plus(source.times(-shared.factor)).in_lowest_terms()
    if combined.is_moderate(ranges) { equations[other] = combined }
  }
}

fn Equation.of(terms: [Term], total: Int) -> Equation {
  claim every values: List<Int> {
    result.is_true(values) == (terms.sum(term => term.amount(values)) == total)
  }

  Equation {
    terms: terms.map(term => WideTerm { factor: term.factor, variable: term.variable }),
    total,
  }
}

// It has to be moderate.
fn Equation.condition(self) -> Condition {
  claim every values: List<Int> { result.is_true(values) == @is_true(values) }

  terms = @terms.map(term => Term { factor: Int(term.factor), variable: term.variable })
  :sum(terms, span.exactly(Int(@total)))
}

fn Equation.times(self, number: i128) -> Equation {
  claim every values: List<Int> {
    if @is_true(values) { result.is_true(values) }
  }

  var terms = List<WideTerm>()
  for at, term in @terms {
    invariant every values: List<Int> {
      total_of(terms, values) == number * total_of(@terms[..at], values)
    }

    terms.push(WideTerm { ..term, factor: number * term.factor })
  }

  Equation { terms, total: number * @total }
}

fn Equation.plus(self, other: Equation) -> Equation {
  claim every values: List<Int> {
    if @is_true(values) and other.is_true(values) { result.is_true(values) }
  }

  Equation { terms: @terms + other.terms, total: @total + other.total }.collected()
}

// The same, with at most one term for each variable, and none whose factor is 0.
fn Equation.collected(self) -> Equation {
  claim every values: List<Int> { result.is_true(values) == @is_true(values) }

  sorted = @terms.sorted_by(term => term.variable.index)
  var terms = List<WideTerm>()
  for at, term in sorted {
    invariant every values: List<Int> { total_of(terms, values) == total_of(sorted[..at], values) }

    var factor = term.factor
    if terms.last() is some(last) and last.variable == term.variable {
      factor += last.factor
      terms.pop()
    }

    if factor != 0 { terms.push(WideTerm { ..term, factor }) }
  }

  Equation { terms, total: @total }
}

fn Equation.in_lowest_terms(self) -> Equation {
  claim every values: List<Int> {
    if @is_true(values) { result.is_true(values) }
  }

  var divisor = @total.abs()
  for term in @terms { divisor = common_divisor(divisor, term.factor.abs()) }
  if divisor <= 1 { return self }

  var terms = List<WideTerm>()
  for at, term in @terms {
    invariant every values: List<Int> {
      divisor * total_of(terms, values) == total_of(@terms[..at], values)
    }

    terms.push(WideTerm { ..term, factor: quotient(term.factor, divisor) })
  }

  Equation { terms, total: quotient(@total, divisor) }
}

// The greatest one. An i128 has no `gcd`.
fn common_divisor(a: i128, b: i128) -> i128 {
  var divisor = a, remainder = b
  while remainder != 0 { (divisor, remainder) = (remainder, divisor % remainder) }
  divisor
}

fn quotient(multiple: i128, divisor: i128) -> i128 {
  require divisor > 0, multiple % divisor == 0
  claim divisor * result == multiple

  multiple / divisor
}

// Whether a valid puzzle could have it, so that the search has room for its arithmetic.
fn Equation.is_moderate(self, ranges: [Span]) -> Bool {
  var reach: i128 = 0
  for term in @terms {
    if term.factor.abs() > max_magnitude { return false }
    range = ranges[term.variable.index]
    reach += term.factor.abs() * max(max(-range.low, range.high), 1)
    if reach > max_magnitude { return false }
  }

  @total.abs() <= max_magnitude
}

spec fn total_of(terms: [WideTerm], values: [Int]) -> Int {
  terms.sum(term => term.factor * value_of(term.variable, values))
}

spec fn Equation.is_true(self, values: [Int]) -> Bool { total_of(@terms, values) == @total }

spec fn all_hold(equations: [Equation], values: [Int]) -> Bool {
  every equation in equations { equation.is_true(values) }
}
