// A condition on two variables with narrow ranges, worked out in advance for every pair of values.
//
// Clues such as "next to" and "in the same house" are common, and reasoning on their sums would
// only see the ends of each domain. This sees the holes too.

import ../condition { Condition, Variable, ignores_the_unnamed, value_of }
import ../span { Span, are_in }
import ./deduction { Deduction, fits, survives }
import ./domain { Domain, window }
import ./effort { Effort }
import ./workload

// Bit k of partners[n] is set if the condition holds when the first variable is n above its base
// and the second is k above its own.
pub type Pair {
  first: Variable,
  second: Variable,
  first_base: Int,
  second_base: Int,
  partners: List<u64>,
}

pub spec fn Pair.allows(self, values: [Int]) -> Bool {
  offset = value_of(@first, values) - @first_base
  0 <= offset < @partners.size
    and has_bit(@partners[offset], value_of(@second, values) - @second_base)
}

// Returns none unless the condition names just two variables, and both are narrow. `scope` has
// their indexes.
pub fn Pair.of(rule: Condition, scope: [Size], ranges: [Span], edit effort: Effort) -> Pair? {
  spec is_whole_scope = every variable: Variable {
    if rule.names(variable) { scope.has(variable.index) }
  }

  claim every values: List<Int> {
    if is_whole_scope
        and succeeds
        and result is some(both)
        and are_in(values, ranges)
        and rule.is_true(values) {
      both.allows(values)
    }
  }

  claim effort.max_steps == old effort.max_steps and (succeeds or effort.max_steps is not none)

  [first, second] = scope else return none
  if first == second { return none }
  (down, across) = (ranges[first], ranges[second])
  if down.high - down.low >= window or across.high - across.low >= window { return none }

  trials = (down.high - down.low + 1) * (across.high - across.low + 1)
  effort.handle(ranges.size + trials * workload.to_test(rule))
  var trial = ranges.map(range => range.low), partners = List<u64>()
  for value in down.low..down.high + 1 {
    invariant partners.size == value - down.low and trial.size == ranges.size
    invariant every values: List<Int> {
      if is_whole_scope
          and are_in(values, ranges)
          and rule.is_true(values)
          and values[first] < value {
        has_bit(partners[values[first] - down.low], values[second] - across.low)
      }
    }

    trial[first] = value
    var fitting: u64 = 0
    for offset in 0..across.high - across.low + 1 {
      invariant trial.size == ranges.size and trial[first] == value
      invariant every values: List<Int> {
        if is_whole_scope
            and are_in(values, ranges)
            and rule.is_true(values)
            and values[first] == value
            and values[second] < across.low + offset {
          has_bit(fitting, values[second] - across.low)
        }
      }

      trial[second] = across.low + offset
      prove every values: List<Int> {
        if is_whole_scope
            and are_in(values, ranges)
            and values[first] == trial[first]
            and values[second] == trial[second] {
          rule.is_true(values) == rule.is_true(trial)
        }
      } by {
        ignores_the_unnamed(rule, values, trial)
      }

      if rule.holds(trial) { fitting |= u64(1) << offset }
    }

    partners.push(fitting)
  }

  Pair {
    first: Variable { index: first },
    second: Variable { index: second },
    first_base: down.low,
    second_base: across.low,
    partners,
  }
}

// Limits both variables to the values that still have a partner, or returns false if none has.
pub fn Pair.deduce(self, domains: [Domain], edit found: List<Deduction>) -> Bool {
  claim every values: List<Int> {
    if fits(values, domains) and survives(values, old found) and @allows(values) {
      result and survives(values, found)
    }
  }

  firsts = domains[@first.index].bits_from(@first_base)
  seconds = domains[@second.index].bits_from(@second_base)
  var firsts_left: u64 = 0, seconds_left: u64 = 0
  for offset, partners in @partners {
    invariant every k in 0..offset {
      every j in 0..64 {
        if has_bit(firsts, k) and has_bit(seconds, j) and has_bit(@partners[k], j) {
          has_bit(firsts_left, k) and has_bit(seconds_left, j)
        }
      }
    }

    fitting = if (firsts >> offset) & 1 == 1 { partners & seconds } else { 0 }
    firsts_left |= u64(Int(fitting != 0)) << offset
    seconds_left |= fitting
  }

  if firsts_left == 0 { return false }
  if firsts_left != firsts {
    found.push(Deduction { variable: @first, allowed: Domain.of_bits(@first_base, firsts_left) })
  }

  if seconds_left != seconds {
    found.push(Deduction { variable: @second, allowed: Domain.of_bits(@second_base, seconds_left) })
  }

  true
}
