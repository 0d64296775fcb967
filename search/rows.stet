// Reasons about variables whose values have to be one of the rows in a list.

import ../condition { Variable, is_row_of, value_of }
import ./deduction { Deduction, fits, openness, rule_out, survives }
import ./domain { Domain, window }

pub fn judge(variables: [Variable], rows: [List<Int>], domains: [Domain]) -> Bool? {
  claim every values: List<Int> {
    if fits(values, domains) and result is some(verdict) {
      verdict == any row in rows { is_row_of(row, variables, values) }
    }
  }

  if not rows.any(row => is_possible(row, variables, domains)) { return false }
  if openness(variables, domains) == :all_fixed { true } else { none }
}

// Limits each variable to the values that it has in the possible rows, or returns false if there
// are no such rows.
pub fn deduce_listed(
  variables: [Variable],
  rows: [List<Int>],
  domains: [Domain],
  edit found: List<Deduction>,
) -> Bool {
  claim every values: List<Int> {
    if fits(values, domains)
        and survives(values, old found)
        and (any row in rows { is_row_of(row, variables, values) }) {
      result and survives(values, found)
    }
  }

  var possible = List<[Int]>()
  for at, row in rows {
    invariant every values: List<Int> {
      if fits(values, domains)
          and (any earlier in rows[..at] { is_row_of(earlier, variables, values) }) {
        any kept in possible { is_row_of(kept, variables, values) }
      }
    }

    if is_possible(row, variables, domains) { possible.push(row) }
  }

  if possible.is_empty() { return false }
  for column, variable in variables {
    if not domains[variable.index].is_fixed() {
      found.push(Deduction { variable, allowed: values_in(possible, column) })
    }
  }

  true
}

// Keeps the last open variable from completing a row, or returns false if one is complete.
pub fn deduce_unlisted(
  variables: [Variable],
  rows: [List<Int>],
  domains: [Domain],
  edit found: List<Deduction>,
) -> Bool {
  claim every values: List<Int> {
    if fits(values, domains)
        and survives(values, old found)
        and (every row in rows { not is_row_of(row, variables, values) }) {
      result and survives(values, found)
    }
  }

  match openness(variables, domains) {
    :all_fixed => return not rows.any(row => is_possible(row, variables, domains))
    :one_open(column) => for row in rows {
      if is_possible(row, variables, domains) {
        rule_out(variables[column], row[column], domains, edit found)
      }
    }
    :several_open => {}
  }

  true
}

fn is_possible(row: [Int], variables: [Variable], domains: [Domain]) -> Bool {
  require row.size == variables.size
  claim result == every column, variable in variables {
    variable.index < domains.size and domains[variable.index].allows(row[column])
  }

  for column, variable in variables {
    if not domains[variable.index].has(row[column]) { return false }
  }

  true
}

// The smallest domain that has all of a column's values. There has to be a row.
fn values_in(rows: [[Int]], column: Size) -> Domain {
  claim every row in rows { column < row.size and result.allows(row[column]) }

  var low = Int.max_value(), high = Int.min_value(), seen: u64 = 0
  for row in rows {
    low = min(low, row[column])
    high = max(high, row[column])
  }

  for row in rows {
    if row[column] - low < window { seen |= u64(1) << (row[column] - low) }
  }

  Domain { low, high, holes: ~seen }
}
