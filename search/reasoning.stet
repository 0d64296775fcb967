// Works out what one condition implies, given the values that each variable may still take.
//
// Reasoning may miss something, since the search then just has to branch. But it must never rule
// out a value that a solution uses, or a puzzle would be called unique when it isn't.

import ../condition { Condition, Term, Variable, value_of }
import ../span { Span }
import ./custom
import ./deduction { Deduction, fits, rule_out, survives }
import ./distinct
import ./domain { Domain }
import ./rows

// Says whether the condition holds, or returns none if that may depend on which values are taken.
pub fn judge(judged: Condition, domains: [Domain]) -> Bool? {
  claim every values: List<Int> {
    if fits(values, domains) and result is some(verdict) { verdict == judged.is_true(values) }
  }

  match judged {
    :within(variable, allowed) => judge_within(domains[variable.index], allowed)
    :sum(terms, total) => judge_reach(sum_reach(terms, domains), total)
    :count(parts, number) => judge_reach(count_reach(judge_each(parts, domains)), number)
    :all_different(variables) => distinct.judge(variables, domains)
    :one_of_rows(variables, listed) => rows.judge(variables, listed, domains)
    :satisfies(variables, written) => custom.judge(variables, written, domains)
  }
}

// Adds to `found` what follows if the condition is to be as wanted. Returns false if it can't be.
pub fn deduce(
  goal: Condition,
  wanted: Bool,
  domains: [Domain],
  edit found: List<Deduction>,
) -> Bool {
  claim every values: List<Int> {
    if fits(values, domains) and survives(values, old found) and goal.is_true(values) == wanted {
      result and survives(values, found)
    }
  }

  match goal {
    :within(variable, allowed) => {
      current = domains[variable.index]
      if judge_within(current, allowed) is some(verdict) { return verdict == wanted }
      found.push(Deduction {
        variable,
        allowed: if wanted { Domain.of(allowed) } else { current.outside(allowed) },
      })
    }
    :sum(terms, total) => {
      reach = sum_reach(terms, domains)
      if judge_reach(reach, total) is some(verdict) { return verdict == wanted }
      needed = needed_reach(reach, total, wanted)
      if needed == reach {
        avoid_total(terms, reach, total, domains, edit found)
      } else {
        bound_terms(terms, reach, needed, domains, edit found)
      }
    }
    :count(parts, number) => {
      verdicts = judge_each(parts, domains)
      reach = count_reach(verdicts)
      if judge_reach(reach, number) is some(verdict) { return verdict == wanted }
      needed = needed_reach(reach, number, wanted)
      if needed.low == reach.high {
        return decide_open_parts(parts, verdicts, true, domains, edit found)
      }

      if needed.high == reach.low {
        return decide_open_parts(parts, verdicts, false, domains, edit found)
      }
    }
    :all_different(variables) => {
      if wanted { return distinct.deduce(variables, domains, edit found) }
      return distinct.judge(variables, domains) != true
    }
    :one_of_rows(variables, listed) => {
      if wanted {
        return rows.deduce_listed(variables, listed, domains, edit found)
      }

      return rows.deduce_unlisted(variables, listed, domains, edit found)
    }
    :satisfies(variables, written) =>
      return custom.deduce(variables, written, wanted, domains, edit found)
  }

  true
}

fn judge_within(current: Domain, allowed: Span) -> Bool? {
  if allowed.covers(Span { low: current.low, high: current.high }) { return true }
  if current.intersection(Domain.of(allowed)) is none { false } else { none }
}

// A sum's or a count's *reach* is the span from the least that it could be to the most.
fn judge_reach(reach: Span, target: Span) -> Bool? {
  if reach.overlap(target).is_empty() { false } else if target.covers(reach) { true } else { none }
}

// The part of its reach that a number has to be in, to hit the target or to miss it as wanted. If
// it can miss on either side, that's the whole reach.
fn needed_reach(reach: Span, target: Span, wanted: Bool) -> Span {
  if wanted { return reach.overlap(target) }
  if target.low <= reach.low { return Span { low: target.high + 1, high: reach.high } }
  if target.high >= reach.high { return Span { low: reach.low, high: target.low - 1 } }
  reach
}

fn judge_each(parts: [Condition], domains: [Domain]) -> List<Bool?> {
  claim every values: List<Int> {
    if fits(values, domains) { is_count_reach(result, parts, values) }
  }

  var verdicts = List<Bool?>()
  for at, part in parts {
    invariant verdicts.size == at

    verdicts.push(judge(part, domains))
  }

  verdicts
}

fn count_reach(verdicts: [Bool?]) -> Span {
  claim result.low == sure(verdicts) and result.high == possible(verdicts)

  Span {
    low: verdicts.count(verdict => verdict == true),
    high: verdicts.count(verdict => verdict != false),
  }
}

// Makes each part that could still go either way go the wanted way.
fn decide_open_parts(
  parts: [Condition],
  verdicts: [Bool?],
  wanted: Bool,
  domains: [Domain],
  edit found: List<Deduction>,
) -> Bool {
  claim every values: List<Int> {
    if fits(values, domains)
        and survives(values, old found)
        and open_parts_are(wanted, verdicts, parts, values) {
      result and survives(values, found)
    }
  }

  for at, part in parts {
    if verdicts[at] is none and not deduce(part, wanted, domains, edit found) { return false }
  }

  true
}

fn term_reach(term: Term, domains: [Domain]) -> Span {
  claim result.low == least(term, domains) and result.high == most(term, domains)
  claim every values: List<Int> {
    if fits(values, domains) { result.includes(term.amount(values)) }
  }

  current = domains[term.variable.index]
  (at_low, at_high) = (term.factor * current.low, term.factor * current.high)
  if term.factor >= 0 {
    Span { low: at_low, high: at_high }
  } else {
    Span { low: at_high, high: at_low }
  }
}

fn sum_reach(terms: [Term], domains: [Domain]) -> Span {
  claim every values: List<Int> {
    if fits(values, domains) { is_reach(result.low, result.high, terms, domains, values) }
  }

  var low = 0, high = 0
  for term in terms {
    reach = term_reach(term, domains)
    low += reach.low
    high += reach.high
  }

  Span { low, high }
}

// No term can be further above its least than the sum can, or further below its most.
fn bound_terms(
  terms: [Term],
  reach: Span,
  needed: Span,
  domains: [Domain],
  edit found: List<Deduction>,
) {
  claim every values: List<Int> {
    if fits(values, domains)
        and survives(values, old found)
        and is_reach(reach.low, reach.high, terms, domains, values)
        and needed.includes(total_of(terms, values)) {
      survives(values, found)
    }
  }

  (rise, fall) = (needed.high - reach.low, reach.high - needed.low)
  for term in terms {
    current = domains[term.variable.index]
    step = term.factor.abs()
    if step * (current.high - current.low) <= min(rise, fall) { continue }

    (up, down) = if term.factor > 0 { (rise, fall) } else { (fall, rise) }
    allowed = Domain { low: current.high - down / step, high: current.low + up / step }
    prove every values: List<Int> {
      if fits(values, domains)
          and is_reach(reach.low, reach.high, terms, domains, values)
          and needed.includes(total_of(terms, values)) {
        allowed.allows(value_of(term.variable, values))
      }
    } by {
      prove term.amount(values) - least(term, domains) <= rise

      // So the variable can only be so far above its low end.
      prove step * (value_of(term.variable, values) - current.low) <= up

      // The same, measured from the other end.
      prove step * (current.high - value_of(term.variable, values)) <= down
    }

    found.push(Deduction { variable: term.variable, allowed })
  }
}

// Rules out each value that would put the sum in the avoided span, whatever the other terms are.
fn avoid_total(
  terms: [Term],
  reach: Span,
  avoided: Span,
  domains: [Domain],
  edit found: List<Deduction>,
) {
  claim every values: List<Int> {
    if fits(values, domains)
        and survives(values, old found)
        and is_reach(reach.low, reach.high, terms, domains, values)
        and not avoided.includes(total_of(terms, values)) {
      survives(values, found)
    }
  }

  for term in terms {
    current = domains[term.variable.index]
    own = term_reach(term, domains)
    others = Span { low: reach.low - own.low, high: reach.high - own.high }
    if not current.fits_window() or others.high - others.low > avoided.high - avoided.low {
      continue
    }

    for value in current.low..current.high + 1 {
      part = term.factor * value
      if avoided.covers(Span { low: others.low + part, high: others.high + part }) {
        rule_out(term.variable, value, domains, edit found)
      }
    }
  }
}

spec fn least(term: Term, domains: [Domain]) -> Int {
  current = domains.get(term.variable.index) else return 0
  term.factor * if term.factor >= 0 { current.low } else { current.high }
}

spec fn most(term: Term, domains: [Domain]) -> Int {
  current = domains.get(term.variable.index) else return 0
  term.factor * if term.factor >= 0 { current.high } else { current.low }
}

spec fn total_of(terms: [Term], values: [Int]) -> Int { terms.sum(term => term.amount(values)) }

// The sum is between low and high, and so is what's left if any one term is taken from all three.
spec fn is_reach(low: Int, high: Int, terms: [Term], domains: [Domain], values: [Int]) -> Bool {
  total = total_of(terms, values)
  low <= total <= high and every term in terms {
    low - least(term, domains) <= total - term.amount(values) <= high - most(term, domains)
  }
}

spec fn sure(verdicts: [Bool?]) -> Int { verdicts.count(verdict => verdict == true) }
spec fn possible(verdicts: [Bool?]) -> Int { verdicts.count(verdict => verdict != false) }

spec fn open_parts_are(wanted: Bool, verdicts: [Bool?], parts: [Condition], values: [Int]) -> Bool {
  verdicts.size == parts.size
    and every at, part in parts { verdicts[at] is not none or part.is_true(values) == wanted }
}

// The count is within its reach, and it's only at an end if the open parts all go that way.
spec fn is_count_reach(verdicts: [Bool?], parts: [Condition], values: [Int]) -> Bool {
  holding = parts.count(part => part.is_true(values))
  sure(verdicts) <= holding <= possible(verdicts)
    and (holding > sure(verdicts) or open_parts_are(false, verdicts, parts, values))
    and (holding < possible(verdicts) or open_parts_are(true, verdicts, parts, values))
}
