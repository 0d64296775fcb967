// Where a search has got to, and the way back to each branch that it has yet to try.

import ../span { Span, are_in }
import ./deduction { fits }
import ./domain { Domain }

// Going back over a step gives its variable this domain. At a fork that's the half that hasn't been
// tried, and the search goes on from there.
data Step { index: Size, domain: Domain, is_fork: Bool }

pub type Board { pub readonly domains: List<Domain>, trail: List<Step> }

pub type Narrowing = unchanged | narrowed | emptied

pub fn Board.new(ranges: [Span]) -> Board {
  claim every values: List<Int> {
    if are_in(values, ranges) { fits(values, result.domains) }
  }

  claim if (every range in ranges { range.low <= range.high }) { result.is_inside(ranges) }

  Board { domains: ranges.map(range => Domain.of(range)), trail: [] }
}

// Keeps just the allowed values of a variable. If there are none, it changes nothing.
pub fn Board.narrow(edit self, index: Size, allowed: Domain) -> Narrowing {
  claim every values: List<Int> {
    if fits(values, old @domains) and allowed.allows(values[index]) {
      result != :emptied and fits(values, @domains)
    }
  }

  claim every values: List<Int> {
    if (old self).has_waiting(values) { @has_waiting(values) }
  }

  claim every ranges: List<Span> {
    if (old self).is_inside(ranges) { @is_inside(ranges) }
  }

  before = @domains[index]
  after = before.intersection(allowed) else return :emptied
  if after == before { return :unchanged }

  @trail.push(Step { index, domain: before, is_fork: false })
  @domains[index] = after
  :narrowed
}

// Splits a variable's domain, and goes on with the part that has the preferred value.
pub fn Board.fork(edit self, index: Size, preferred: Int) {
  claim every values: List<Int> {
    if (old self).has_ahead(values) { @has_ahead(values) }
  }

  claim every ranges: List<Span> {
    if (old self).is_inside(ranges) { @is_inside(ranges) }
  }

  whole = @domains[index]
  (first, second) = whole.split(preferred)
  @trail.push(Step { index, domain: whole, is_fork: false })
  @trail.push(Step { index, domain: second, is_fork: true })
  @domains[index] = first
}

// Gives up on this branch, and moves to the latest one that hasn't been tried. Returns the index of
// the variable that was split there, or none if every branch has been tried.
pub fn Board.backtrack(edit self) -> Size? {
  claim every values: List<Int> {
    if (old self).has_waiting(values) { result is not none and @has_ahead(values) }
  }

  claim every ranges: List<Span> {
    if (old self).is_inside(ranges) { @is_inside(ranges) }
  }

  while @trail.pop() is some(step) {
    @domains[step.index] = step.domain
    if step.is_fork { return step.index }
  }

  none
}

// The search will still come to these values, in this branch or in one that's waiting.
pub spec fn Board.has_ahead(self, values: [Int]) -> Bool {
  fits(values, @domains) or @has_waiting(values)
}

pub spec fn Board.has_waiting(self, values: [Int]) -> Bool { is_waiting(values, @domains, @trail) }

spec fn is_waiting(values: [Int], domains: [Domain], trail: [Step]) -> Bool {
  step = trail.last() else return false
  if step.index >= domains.size { return false }
  earlier = domains.with_item_at(step.index, step.domain)
  step.is_fork and fits(values, earlier) or is_waiting(values, earlier, trail[..trail.size - 1])
}

// No variable is outside its range, here or after going back.
pub spec fn Board.is_inside(self, ranges: [Span]) -> Bool {
  @domains.size == ranges.size
    and (every index, current in @domains { current.is_inside(ranges[index]) })
    and every step in @trail {
      step.index < ranges.size and step.domain.is_inside(ranges[step.index])
    }
}
