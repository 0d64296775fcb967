// Reasons about variables that all have to differ.

import ../condition { Variable }
import ./deduction { Deduction, rule_out }
import ./domain { Domain }

pub fn judge(variables: [Variable], domains: [Domain]) -> Bool? {
  var is_decided = true
  for at, variable in variables {
    current = domains[variable.index]
    if not current.is_fixed() {
      is_decided = false
    } else if variables[..at].any(earlier => domains[earlier.index] == current) {
      return false
    }
  }

  if is_decided { true } else { none }
}

// Adds what follows from their all differing, or returns false if they can't.
pub fn deduce(variables: [Variable], domains: [Domain], edit found: List<Deduction>) -> Bool {
  if variables.is_empty() { return true }

  var hull = Domain { low: Int.max_value(), high: Int.min_value() }
  for variable in variables {
    hull.low = min(hull.low, domains[variable.index].low)
    hull.high = max(hull.high, domains[variable.index].high)
  }

  if hull.fits_window() {
    return deduce_by_bits(variables, hull.low, domains, edit found)
  }

  for at, variable in variables {
    current = domains[variable.index]
    if not current.is_fixed() { continue }
    for other_at, other in variables {
      if other_at != at { rule_out(other, current.low, domains, edit found) }
    }
  }

  true
}

// Sets of values, where bit k stands for base + k.
data Census {
  taken: u64 = 0,  // The values of the fixed variables.
  once: u64 = 0,   // Those that at least one variable can have.
  twice: u64 = 0,  // Those that at least two can have.
}

// Returns none if two variables are fixed at the same value.
fn take_census(variables: [Variable], base: Int, domains: [Domain]) -> Census? {
  var census = Census {}
  for variable in variables {
    current = domains[variable.index]
    bits = current.bits_from(base)
    if current.is_fixed() {
      if (census.taken & bits) != 0 { return none }
      census.taken |= bits
    }

    census.twice |= census.once & bits
    census.once |= bits
  }

  census
}

// All the values have to be in the window that starts at base.
fn deduce_by_bits(
  variables: [Variable],
  base: Int,
  domains: [Domain],
  edit found: List<Deduction>,
) -> Bool {
  census = take_census(variables, base, domains) else return false
  value_count = census.once.count_ones()
  if value_count < variables.size { return false }

  // With no value to spare, one that has only one place left has to go there.
  forced = if value_count == variables.size { census.once & ~census.twice } else { 0 }
  for variable in variables {
    current = domains[variable.index]
    if current.is_fixed() { continue }
    bits = current.bits_from(base)
    left = if (bits & forced) != 0 { bits & forced } else { bits & ~census.taken }
    if left != bits {
      found.push(Deduction { variable, allowed: Domain.of_bits(base, left) })
    }
  }

  true
}
