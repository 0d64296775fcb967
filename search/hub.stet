// Reasons about alternatives that all name one variable, their *hub*, as in "this cell is the last,
// or one of its neighbors is one more".
//
// Reasoning on a count learns nothing until it's down to its last alternative. But the hub can
// never have a value that suits none of them, however many are open.

import ../condition { Condition, Term, Variable, value_of }
import ./deduction { Deduction, fits, survives }
import ./domain { Domain }
import ./reasoning

// `upper` less `lower` is exactly `amount`.
data Gap { upper: Variable, lower: Variable, amount: Int }

// A variable that's in every part of a count, if there's also a gap among those parts.
pub fn of(rule: Condition) -> Variable? {
  if rule is not :count(_, _) { return none }
  gap = try first_gap(rule)
  if is_in_every_part(gap.lower, rule) { return gap.lower }
  if is_in_every_part(gap.upper, rule) { gap.upper } else { none }
}

fn first_gap(rule: Condition) -> Gap? {
  :count(parts, _) = rule else return Gap.of(rule)
  for part in parts {
    if first_gap(part) is some(gap) { return gap }
  }

  none
}

fn is_in_every_part(variable: Variable, rule: Condition) -> Bool {
  :count(parts, _) = rule else return rule.variables().has(variable)
  parts.all(part => is_in_every_part(variable, part))
}

fn Gap.of(said: Condition) -> Gap? {
  claim every values: List<Int> {
    if result is some(gap) { said.is_true(values) == gap.is_true(values) }
  }

  :sum([first, second], total) = said else return none
  if total.low != total.high { return none }
  match (first.factor, second.factor) {
    (1, -1) => Gap { upper: first.variable, lower: second.variable, amount: total.low }
    (-1, 1) => Gap { upper: second.variable, lower: first.variable, amount: total.low }
    else => none
  }
}

// Limits a variable to the values with which the rule could still hold.
pub fn deduce(rule: Condition, hub: Variable, domains: [Domain], edit found: List<Deduction>) {
  claim every values: List<Int> {
    if fits(values, domains) and survives(values, old found) and rule.is_true(values) {
      survives(values, found)
    }
  }

  current = domains[hub.index]
  if not current.fits_window() { return }
  allowed = Domain.of_bits(current.low, suitable(rule, true, hub, domains))
  found.push(Deduction { variable: hub, allowed })
}

// The hub's values with which the goal could be as wanted. Bit 0 stands for its lowest value.
fn suitable(goal: Condition, wanted: Bool, hub: Variable, domains: [Domain]) -> u64 {
  spec is_narrow = hub.index < domains.size and domains[hub.index].fits_window()

  claim every values: List<Int> {
    if is_narrow and fits(values, domains) and goal.is_true(values) == wanted {
      has_bit(result, value_of(hub, values) - domains[hub.index].low)
    }
  }

  :count(parts, number) = goal else {
    left = values_left(goal, wanted, hub, domains) else return 0
    return left.bits_from(domains[hub.index].low)
  }

  // It may take some part that holds, or some part that doesn't.
  needs_true_part = number.has(0) != wanted
  if not needs_true_part and number.has(parts.size) == wanted { return u64.max_value() }
  var bits: u64 = 0
  for at, part in parts {
    invariant every values: List<Int> {
      if is_narrow
          and fits(values, domains)
          and (any earlier in parts[..at] { earlier.is_true(values) == needs_true_part }) {
        has_bit(bits, value_of(hub, values) - domains[hub.index].low)
      }
    }

    bits |= suitable(part, needs_true_part, hub, domains)
  }

  bits
}

// What's left of the hub's domain if a part is to be as wanted, or none if it can't be.
fn values_left(part: Condition, wanted: Bool, hub: Variable, domains: [Domain]) -> Domain? {
  claim every values: List<Int> {
    if fits(values, domains) and part.is_true(values) == wanted {
      result is some(left) and left.allows(value_of(hub, values))
    }
  }

  var left = domains[hub.index], found = List<Deduction>()
  if reasoning.judge(part, domains) is some(verdict) {
    return if verdict == wanted { left } else { none }
  }

  // Reasoning on a gap as a sum would only see the ends of the other domain, and not its holes.
  if wanted and Gap.of(part) is some(Gap { upper, lower, amount }) {
    if hub == upper {
      return left.intersection(domains[lower.index].shifted(amount))
    }

    if hub == lower {
      return left.intersection(domains[upper.index].shifted(-amount))
    }
  }

  if not reasoning.deduce(part, wanted, domains, edit found) { return none }
  for step in found {
    if step.variable == hub { left = try left.intersection(step.allowed) }
  }

  left
}

spec fn Gap.is_true(self, values: [Int]) -> Bool {
  value_of(@upper, values) - value_of(@lower, values) == @amount
}
