// Reasons about variables that all have to differ.

import ../condition { Variable, value_of }
import ./deduction { Deduction, fits, rule_out, survives }
import ./domain { Domain }

spec fn all_differ(variables: [Variable], values: [Int]) -> Bool {
  variables.all_distinct(variable => value_of(variable, values))
}

pub fn judge(variables: [Variable], domains: [Domain]) -> Bool? {
  claim every values: List<Int> {
    if fits(values, domains) and result is some(verdict) {
      verdict == all_differ(variables, values)
    }
  }

  var is_decided = true
  for at, variable in variables {
    current = domains[variable.index]
    if not current.is_fixed() {
      is_decided = false
    } else if variables[..at].any(earlier => domains[earlier.index].is_only(current.low)) {
      return false
    }
  }

  if is_decided { true } else { none }
}

// Adds what follows from their all differing, or returns false if they can't.
pub fn deduce(variables: [Variable], domains: [Domain], edit found: List<Deduction>) -> Bool {
  claim every values: List<Int> {
    if fits(values, domains) and survives(values, old found) and all_differ(variables, values) {
      result and survives(values, found)
    }
  }

  if variables.is_empty() { return true }

  var hull = Domain { low: Int.max_value(), high: Int.min_value() }
  for variable in variables {
    hull.low = min(hull.low, domains[variable.index].low)
    hull.high = max(hull.high, domains[variable.index].high)
  }

  if hull.fits_window() {
    return deduce_by_bits(variables, hull.low, domains, edit found)
  }

  for at, variable in variables {
    current = domains[variable.index]
    if not current.is_fixed() { continue }
    for other_at, other in variables {
      if other_at != at { rule_out(other, current.low, domains, edit found) }
    }
  }

  true
}

// Sets of values, where bit k stands for base + k.
data Census {
  taken: u64 = 0,  // The values of the fixed variables.
  once: u64 = 0,   // Those that at least one variable can have.
  twice: u64 = 0,  // Those that at least two can have.
}

spec fn can_have(variable: Variable, value: Int, domains: [Domain]) -> Bool {
  variable.index < domains.size and domains[variable.index].allows(value)
}

spec fn is_fixed_at(variable: Variable, value: Int, domains: [Domain]) -> Bool {
  variable.index < domains.size
    and domains[variable.index].low == value == domains[variable.index].high
}

spec fn Census.describes(self, variables: [Variable], base: Int, domains: [Domain]) -> Bool {
  every value: Int {
    (if has_bit(@taken, value - base) {
      any variable in variables { is_fixed_at(variable, value, domains) }
    })
      and every at, variable in variables {
        if can_have(variable, value, domains) {
          variable.index < domains.size
            and has_bit(@once, value - base)
            and every earlier in 0..at {
              if can_have(variables[earlier], value, domains) { has_bit(@twice, value - base) }
            }
        }
      }
  }
}

// Returns none if two variables are fixed at the same value.
fn take_census(variables: [Variable], base: Int, domains: [Domain]) -> Census? {
  claim every values: List<Int> {
    if fits(values, domains) and all_differ(variables, values) { result is not none }
  }

  claim if result is some(counted) { counted.describes(variables, base, domains) }

  var census = Census {}
  for at, variable in variables {
    invariant census.describes(variables[..at], base, domains)
    invariant every earlier in variables[..at] { earlier.index < domains.size }

    current = domains[variable.index]
    bits = current.bits_from(base)
    if current.is_fixed() {
      if (census.taken & bits) != 0 { return none }
      census.taken |= bits
    }

    census.twice |= census.once & bits
    census.once |= bits
  }

  census
}

// All the values have to be in the window that starts at base.
fn deduce_by_bits(
  variables: [Variable],
  base: Int,
  domains: [Domain],
  edit found: List<Deduction>,
) -> Bool {
  claim every values: List<Int> {
    if fits(values, domains) and survives(values, old found) and all_differ(variables, values) {
      result and survives(values, found)
    }
  }

  census = take_census(variables, base, domains) else return false
  value_count = census.once.count_ones()
  prove every values: List<Int> {
    if fits(values, domains) and all_differ(variables, values) {
      value_count >= variables.size
        and if value_count == variables.size { uses_all(census.once, base, variables, values) }
    }
  } by {
    one_value_each(census.once, base, variables, values)
  }

  if value_count < variables.size { return false }

  // With no value to spare, one that has only one place left has to go there.
  forced = if value_count == variables.size { census.once & ~census.twice } else { 0 }
  for variable in variables {
    invariant every values: List<Int> {
      if fits(values, domains) and survives(values, old found) and all_differ(variables, values) {
        survives(values, found)
      }
    }

    current = domains[variable.index]
    if current.is_fixed() { continue }
    bits = current.bits_from(base)
    prove every values: List<Int> {
      if fits(values, domains) and all_differ(variables, values) {
        not has_bit(census.taken, value_of(variable, values) - base)
      }
    }

    prove every values: List<Int> {
      every k in 0..64 {
        if fits(values, domains)
            and all_differ(variables, values)
            and has_bit(bits, k)
            and has_bit(forced, k) {
          value_of(variable, values) == base + k
        }
      }
    }

    prove if (bits & forced) != 0 {
      has_bit(bits, (bits & forced).trailing_zeros())
        and has_bit(forced, (bits & forced).trailing_zeros())
    }

    left = if (bits & forced) != 0 { bits & forced } else { bits & ~census.taken }
    if left != bits {
      found.push(Deduction { variable, allowed: Domain.of_bits(base, left) })
    }
  }

  true
}

// Each value in the set is some variable's.
spec fn uses_all(set: u64, base: Int, variables: [Variable], values: [Int]) -> Bool {
  every k in 0..64 {
    if has_bit(set, k) {
      any variable in variables { value_of(variable, values) == base + k }
    }
  }
}

// The pigeonhole principle, for a set of bits.
proof fn one_value_each(set: u64, base: Int, variables: [Variable], values: [Int]) {
  require all_differ(variables, values)
  require every variable in variables { has_bit(set, value_of(variable, values) - base) }
  claim set.count_ones() >= variables.size
  claim if set.count_ones() == variables.size { uses_all(set, base, variables, values) }

  members = range_list(0, 64).filter(k => has_bit(set, k))
  counts_its_bits(set)
  prove every k in 0..64 { has_bit(set, k) == members.has(k) }
  pigeonhole(variables, variable => value_of(variable, values) - base, members)
}

proof fn counts_its_bits(set: u64) {
  claim set.count_ones() == range_list(0, 64).count(k => has_bit(set, k))
}
