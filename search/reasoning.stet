// Works out what one condition implies, given the values that each variable may still take.
//
// Reasoning may miss something, since the search then just has to branch. But it must never rule
// out a value that a solution uses, or a puzzle would be called unique when it isn't.

import ../condition { Condition, Term, Variable }
import ../span { Span }
import ./custom
import ./deduction { Deduction, rule_out }
import ./distinct
import ./domain { Domain }
import ./rows

// Says whether the condition holds, or returns none if that may depend on which values are taken.
pub fn judge(judged: Condition, domains: [Domain]) -> Bool? {
  match judged {
    :within(variable, allowed) => judge_within(domains[variable.index], allowed)
    :sum(terms, total) => judge_reach(sum_reach(terms, domains), total)
    :count(parts, number) => judge_reach(count_reach(parts, domains), number)
    :all_different(variables) => distinct.judge(variables, domains)
    :one_of_rows(variables, listed) => rows.judge(variables, listed, domains)
    :satisfies(variables, written) => custom.judge(variables, written, domains)
  }
}

// Adds to `found` what follows if the condition is to be as wanted. Returns false if it can't be.
pub fn deduce(
  goal: Condition,
  wanted: Bool,
  domains: [Domain],
  edit found: List<Deduction>,
) -> Bool {
  match goal {
    :within(variable, allowed) => {
      current = domains[variable.index]
      if judge_within(current, allowed) is some(verdict) { return verdict == wanted }
      found.push(Deduction {
        variable,
        allowed: if wanted { Domain.of(allowed) } else { current.outside(allowed) },
      })
    }
    :sum(terms, total) => {
      reach = sum_reach(terms, domains)
      if judge_reach(reach, total) is some(verdict) { return verdict == wanted }
      needed = needed_reach(reach, total, wanted)
      if needed == reach {
        avoid_total(terms, reach, total, domains, edit found)
      } else {
        bound_terms(terms, reach, needed, domains, edit found)
      }
    }
    :count(parts, number) => {
      reach = count_reach(parts, domains)
      if judge_reach(reach, number) is some(verdict) { return verdict == wanted }
      needed = needed_reach(reach, number, wanted)
      if needed.low == reach.high { return decide_open_parts(parts, true, domains, edit found) }
      if needed.high == reach.low { return decide_open_parts(parts, false, domains, edit found) }
    }
    :all_different(variables) => {
      if wanted { return distinct.deduce(variables, domains, edit found) }
      return distinct.judge(variables, domains) != true
    }
    :one_of_rows(variables, listed) => {
      if wanted {
        return rows.deduce_listed(variables, listed, domains, edit found)
      }

      return rows.deduce_unlisted(variables, listed, domains, edit found)
    }
    :satisfies(variables, written) =>
      return custom.deduce(variables, written, wanted, domains, edit found)
  }

  true
}

fn judge_within(current: Domain, allowed: Span) -> Bool? {
  if allowed.covers(Span { low: current.low, high: current.high }) { return true }
  if current.intersection(Domain.of(allowed)) is none { false } else { none }
}

// A sum's or a count's *reach* is the span from the least that it could be to the most.
fn judge_reach(reach: Span, target: Span) -> Bool? {
  if reach.overlap(target).is_empty() { false } else if target.covers(reach) { true } else { none }
}

// The part of its reach that a number has to be in, to hit the target or to miss it as wanted. If
// it can miss on either side, that's the whole reach.
fn needed_reach(reach: Span, target: Span, wanted: Bool) -> Span {
  if wanted { return reach.overlap(target) }
  if target.low <= reach.low { return Span { low: target.high + 1, high: reach.high } }
  if target.high >= reach.high { return Span { low: reach.low, high: target.low - 1 } }
  reach
}

fn count_reach(parts: [Condition], domains: [Domain]) -> Span {
  var sure = 0, possible = 0
  for part in parts {
    verdict = judge(part, domains)
    if verdict == true { sure += 1 }
    if verdict != false { possible += 1 }
  }

  Span { low: sure, high: possible }
}

// Makes each part that could still go either way go the wanted way.
fn decide_open_parts(
  parts: [Condition],
  wanted: Bool,
  domains: [Domain],
  edit found: List<Deduction>,
) -> Bool {
  for part in parts {
    if judge(part, domains) is none and not deduce(part, wanted, domains, edit found) {
      return false
    }
  }

  true
}

fn term_reach(term: Term, domains: [Domain]) -> Span {
  current = domains[term.variable.index]
  (at_low, at_high) = (term.factor * current.low, term.factor * current.high)
  if term.factor >= 0 {
    Span { low: at_low, high: at_high }
  } else {
    Span { low: at_high, high: at_low }
  }
}

fn sum_reach(terms: [Term], domains: [Domain]) -> Span {
  var low = 0, high = 0
  for term in terms {
    reach = term_reach(term, domains)
    low += reach.low
    high += reach.high
  }

  Span { low, high }
}

// No term can be further above its least than the sum can, or further below its most.
fn bound_terms(
  terms: [Term],
  reach: Span,
  needed: Span,
  domains: [Domain],
  edit found: List<Deduction>,
) {
  (rise, fall) = (needed.high - reach.low, reach.high - needed.low)
  for term in terms {
    current = domains[term.variable.index]
    step = term.factor.abs()
    if step * (current.high - current.low) <= min(rise, fall) { continue }

    (up, down) = if term.factor > 0 { (rise, fall) } else { (fall, rise) }
    allowed = Domain { low: current.high - down / step, high: current.low + up / step }
    found.push(Deduction { variable: term.variable, allowed })
  }
}

// Rules out each value that would put the sum in the avoided span, whatever the other terms are.
fn avoid_total(
  terms: [Term],
  reach: Span,
  avoided: Span,
  domains: [Domain],
  edit found: List<Deduction>,
) {
  for term in terms {
    current = domains[term.variable.index]
    own = term_reach(term, domains)
    others = Span { low: reach.low - own.low, high: reach.high - own.high }
    if not current.fits_window() or others.high - others.low > avoided.high - avoided.low {
      continue
    }

    for value in current.low..current.high + 1 {
      part = term.factor * value
      if avoided.covers(Span { low: others.low + part, high: others.high + part }) {
        rule_out(term.variable, value, domains, edit found)
      }
    }
  }
}
