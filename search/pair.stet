// A condition on two variables with narrow ranges, worked out in advance for every pair of values.
//
// Clues such as "next to" and "in the same house" are common, and reasoning on their sums would
// only see the ends of each domain. This sees the holes too.

import ../condition { Condition, Variable, value_of }
import ../span { Span }
import ./deduction { Deduction, fits, survives }
import ./domain { Domain, window }

// Bit k of partners[n] is set if the condition holds when the first variable is n above its base
// and the second is k above its own.
pub type Pair {
  first: Variable,
  second: Variable,
  first_base: Int,
  second_base: Int,
  partners: List<u64>,
}

pub spec fn Pair.allows(self, values: [Int]) -> Bool {
  offset = value_of(@first, values) - @first_base
  0 <= offset < @partners.size
    and has_bit(@partners[offset], value_of(@second, values) - @second_base)
}

// Returns none unless the condition names just two variables, and both are narrow. `scope` has
// their indexes.
pub fn Pair.of(rule: Condition, scope: [Size], ranges: [Span]) -> Pair? {
  [first, second] = scope else return none
  (down, across) = (ranges[first], ranges[second])
  if down.high - down.low >= window or across.high - across.low >= window { return none }

  var values = ranges.map(range => range.low), partners = List<u64>()
  for value in down.low..down.high + 1 {
    values[first] = value
    var fitting: u64 = 0
    for offset in 0..across.high - across.low + 1 {
      values[second] = across.low + offset
      if rule.holds(values) { fitting |= u64(1) << offset }
    }

    partners.push(fitting)
  }

  Pair {
    first: Variable { index: first },
    second: Variable { index: second },
    first_base: down.low,
    second_base: across.low,
    partners,
  }
}

// Limits both variables to the values that still have a partner, or returns false if none has.
pub fn Pair.deduce(self, domains: [Domain], edit found: List<Deduction>) -> Bool {
  claim every values: List<Int> {
    if fits(values, domains) and survives(values, old found) and @allows(values) {
      result and survives(values, found)
    }
  }

  firsts = domains[@first.index].bits_from(@first_base)
  seconds = domains[@second.index].bits_from(@second_base)
  var firsts_left: u64 = 0, seconds_left: u64 = 0
  for offset, partners in @partners {
    invariant every k in 0..offset {
      every j in 0..64 {
        if has_bit(firsts, k) and has_bit(seconds, j) and has_bit(@partners[k], j) {
          has_bit(firsts_left, k) and has_bit(seconds_left, j)
        }
      }
    }

    fitting = if (firsts >> offset) & 1 == 1 { partners & seconds } else { 0 }
    firsts_left |= u64(Int(fitting != 0)) << offset
    seconds_left |= fitting
  }

  if firsts_left == 0 { return false }
  if firsts_left != firsts {
    found.push(Deduction { variable: @first, allowed: Domain.of_bits(@first_base, firsts_left) })
  }

  if seconds_left != seconds {
    found.push(Deduction { variable: @second, allowed: Domain.of_bits(@second_base, seconds_left) })
  }

  true
}
