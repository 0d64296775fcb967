// What a rule or a clue can say about a puzzle's variables.

pub module

import ./span { Span }

// A variable's position in its puzzle, and in each of that puzzle's solutions.
pub data Variable { index: Size }

// One part of a sum: a variable's value times a factor.
pub data Term { factor: Int, variable: Variable }

// A test that the user wrote. Its stored arguments may be as large as a dictionary, and every
// search copies its conditions, so they hold it as a Frozen, whose copies are shared.
pub data Check { passes: fn([Int]) -> Bool }

// The functions below are the easiest way to make one.
pub type Condition =
  | within(Variable, Span)
  | sum(List<Term>, Span)
  | count(List<Condition>, Span)
  | all_different(List<Variable>)
  | one_of_rows(List<Variable>, List<List<Int>>)
  | satisfies(List<Variable>, Frozen<Check>)

pub fn has_value(variable: Variable, value: Int) -> Condition {
  claim every values: List<Int> {
    result.is_true(values) == (value_of(variable, values) == value)
  }

  :within(variable, span.exactly(value))
}

pub fn within(variable: Variable, values: Span) -> Condition {
  claim every tried: List<Int> {
    result.is_true(tried) == values.includes(value_of(variable, tried))
  }

  :within(variable, values)
}

// The variables add up to a number in the span.
pub fn sum(variables: [Variable], total: Span) -> Condition {
  claim every values: List<Int> {
    result.is_true(values) == total.includes(variables.sum(variable => value_of(variable, values)))
  }

  :sum(variables.map(variable => Term { factor: 1, variable }), total)
}

// The same, with each variable multiplied by the number that's paired with it.
pub fn weighted_sum(terms: [(Int, Variable)], total: Span) -> Condition {
  claim every values: List<Int> {
    result.is_true(values) == total.includes(terms.sum(term => term.0 * value_of(term.1, values)))
  }

  :sum(terms.map(((factor, variable)) => Term { factor, variable }), total)
}

// a - b is in the span.
pub fn difference(a: Variable, b: Variable, amount: Span) -> Condition {
  claim every values: List<Int> {
    result.is_true(values) == amount.includes(value_of(a, values) - value_of(b, values))
  }

  weighted_sum([(1, a), (-1, b)], amount)
}

pub fn same(a: Variable, b: Variable) -> Condition {
  claim every values: List<Int> {
    result.is_true(values) == (value_of(a, values) == value_of(b, values))
  }

  difference(a, b, span.exactly(0))
}

pub fn less(a: Variable, b: Variable) -> Condition {
  claim every values: List<Int> {
    if are_moderate(values) {
      result.is_true(values) == (value_of(a, values) < value_of(b, values))
    }
  }

  difference(a, b, span.at_most(-1))
}

// One of the two is larger than the other by exactly this much.
pub fn apart(a: Variable, b: Variable, distance: Int) -> Condition {
  claim every values: List<Int> {
    result.is_true(values) == ((value_of(a, values) - value_of(b, values)).abs() == distance.abs())
  }

  any_of([difference(a, b, span.exactly(distance)), difference(b, a, span.exactly(distance))])
}

pub fn all_different(variables: [Variable]) -> Condition {
  claim every values: List<Int> {
    result.is_true(values) == every at, variable in variables {
      every earlier in variables[..at] { value_of(earlier, values) != value_of(variable, values) }
    }
  }

  :all_different(copy variables)
}

// The variables' values, in order, are one of the rows.
pub fn one_of_rows(variables: [Variable], take rows: List<List<Int>>) -> Condition {
  claim every values: List<Int> {
    result.is_true(values) == (old rows).has(variables.map(variable => value_of(variable, values)))
  }

  :one_of_rows(copy variables, rows)
}

pub fn one_of(variable: Variable, values: [Int]) -> Condition {
  claim every tried: List<Int> {
    result.is_true(tried) == values.has(value_of(variable, tried))
  }

  one_of_rows([variable], values.map(value => List.filled(1, value)))
}

// The variables' values, in order, pass a test of your own. That's a named function, which may have
// some arguments given, as in `has_product(_, 36)`. It may be called with any values in the
// variables' ranges, even those that the rules forbid. The search can't see inside it, so over many
// variables it's much slower than the other conditions.
pub fn satisfies(variables: [Variable], take passes: fn([Int]) -> Bool) -> Condition {
  claim result is :satisfies(named, check)
    and named == variables
    and identical(check.passes, old passes)

  :satisfies(copy variables, Frozen.of(Check { passes }))
}

// The number of parts that hold is in the span.
pub fn count(take parts: List<Condition>, number: Span) -> Condition {
  claim every values: List<Int> {
    result.is_true(values) == number.includes((old parts).count(part => part.is_true(values)))
  }

  :count(parts, number)
}

pub fn all_of(take parts: List<Condition>) -> Condition {
  claim every values: List<Int> { result.is_true(values) == all_true(old parts, values) }

  number = span.exactly(parts.size)
  count(parts, number)
}

pub fn any_of(take parts: List<Condition>) -> Condition {
  claim every values: List<Int> {
    result.is_true(values) == any part in old parts { part.is_true(values) }
  }

  count(parts, span.at_least(1))
}

pub fn negation(take part: Condition) -> Condition {
  claim every values: List<Int> { result.is_true(values) == not (old part).is_true(values) }

  count([part], span.exactly(0))
}

pub fn implies(take premise: Condition, take conclusion: Condition) -> Condition {
  claim every values: List<Int> {
    result.is_true(values)
      == (not (old premise).is_true(values) or (old conclusion).is_true(values))
  }

  any_of([negation(premise), conclusion])
}

// Both hold, or neither does.
pub fn equivalent(take a: Condition, take b: Condition) -> Condition {
  claim every values: List<Int> {
    result.is_true(values) == ((old a).is_true(values) == (old b).is_true(values))
  }

  negation(count([a, b], span.exactly(1)))
}

// Whether the condition is true when each variable has the value at its index.
pub fn Condition.holds(self, values: [Int]) -> Bool {
  claim result == @is_true(values)

  match self {
    :within(variable, allowed) => allowed.has(values[variable.index])
    :sum(terms, total) => total.has(terms.sum(term => term.factor * values[term.variable.index]))
    :count(parts, number) => {
      var holding = 0
      for at, part in parts {
        invariant holding == parts[..at].count(earlier => earlier.is_true(values))

        if part.holds(values) { holding += 1 }
      }

      number.has(holding)
    }
    :all_different(variables) => are_distinct(variables, values)
    :one_of_rows(variables, rows) => rows.has(values_of(variables, values))
    :satisfies(variables, custom) => custom.passes(values_of(variables, values))
  }
}

fn values_of(variables: [Variable], values: [Int]) -> List<Int> {
  variables.map(variable => values[variable.index])
}

// Up to this many, comparing every two variables is quicker than filling a Set.
const few_variables = 64

fn are_distinct(variables: [Variable], values: [Int]) -> Bool {
  claim result == variables.all_distinct(variable => value_of(variable, values))

  // A puzzle is checked before any step is counted, so a long list mustn't take quadratic time.
  if variables.size > few_variables {
    var seen = Set<Int>()
    for at, variable in variables {
      invariant variables[..at].all_distinct(earlier => value_of(earlier, values))
      invariant every value: Int {
        seen.has(value) == any earlier in variables[..at] { value_of(earlier, values) == value }
      }

      if seen.has(values[variable.index]) { return false }
      seen.add(values[variable.index])
    }

    return true
  }

  for at, variable in variables {
    if variables[..at].any(earlier => values[earlier.index] == values[variable.index]) {
      return false
    }
  }

  true
}

// The variables that the condition names, each as often as it's named.
pub fn Condition.variables(self) -> List<Variable> {
  claim every variable: Variable {
    if @names(variable) { result.has(variable) }
  }

  match self {
    :within(variable, _) => [variable]
    :sum(terms, _) => terms.map(term => term.variable)
    :count(parts, _) => parts.flat_map(part => part.variables())
    :all_different(variables) | :one_of_rows(variables, _) | :satisfies(variables, _) => variables
  }
}

// What a condition means. The package's proofs are stated in terms of this.
pub spec fn Condition.is_true(self, values: [Int]) -> Bool {
  match self {
    :within(variable, allowed) => allowed.includes(value_of(variable, values))
    :sum(terms, total) => total.includes(terms.sum(term => term.amount(values)))
    :count(parts, number) => number.includes(parts.count(part => part.is_true(values)))
    :all_different(variables) => variables.all_distinct(variable => value_of(variable, values))
    :one_of_rows(variables, rows) => any row in rows { is_row_of(row, variables, values) }
    :satisfies(variables, custom) => custom.accepts(variables, values)
  }
}

pub spec fn Condition.names(self, named: Variable) -> Bool {
  match self {
    :within(variable, _) => variable == named
    :sum(terms, _) => any term in terms { term.variable == named }
    :count(parts, _) => parts.count(part => part.names(named)) > 0
    :all_different(variables) | :one_of_rows(variables, _) | :satisfies(variables, _) =>
      variables.has(named)
  }
}

// Whether there are more than this many counts, each inside the one before.
pub spec fn Condition.is_deeper_than(self, levels: Int) -> Bool {
  :count(parts, _) = self else return false
  levels <= 0 or parts.count(part => part.is_deeper_than(levels - 1)) > 0
}

// Whether a condition is true depends only on the variables that it names.
pub proof fn ignores_the_unnamed(judged: Condition, a: [Int], b: [Int]) {
  require every variable: Variable {
    if judged.names(variable) { value_of(variable, a) == value_of(variable, b) }
  }

  claim judged.is_true(a) == judged.is_true(b)

  match judged {
    :count(parts, _) => {
      prove every part in parts { part.is_true(a) == part.is_true(b) } by {
        ignores_the_unnamed(part, a, b)
      }
    }
    :satisfies(variables, _) =>
      // A program that stores other tests than proved.stet's may need this step.
      map_same(variables, variable => value_of(variable, a), variable => value_of(variable, b))
    else => {}
  }
}

pub spec fn all_true(conditions: [Condition], values: [Int]) -> Bool {
  every part in conditions { part.is_true(values) }
}

// A puzzle that names a missing variable is refused, so the 0 is only there to give this a value.
pub spec fn value_of(variable: Variable, values: [Int]) -> Int { values.get(variable.index) else 0 }

// A valid puzzle's values are within 10^18 of 0.
pub spec fn are_moderate(values: [Int]) -> Bool {
  every value in values { value.abs() <= 1_000_000_000_000_000_000 }
}

pub spec fn Term.amount(self, values: [Int]) -> Int { @factor * value_of(@variable, values) }

pub spec fn is_row_of(row: [Int], variables: [Variable], values: [Int]) -> Bool {
  row.size == variables.size
    and every at, variable in variables { row[at] == value_of(variable, values) }
}

// A proof's lists and numbers have no limit, so it has to say that they fit before it calls code.
pub spec fn Check.accepts(self, variables: [Variable], values: [Int]) -> Bool {
  arguments = variables.map(variable => value_of(variable, values))
  arguments.size <= 1 << 48
    and (every number in arguments { Int.min_value() <= number <= Int.max_value() })
    and @passes(arguments)
}
