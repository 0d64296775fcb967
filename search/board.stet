// Where a search has got to, and the way back to each branch that it has yet to try.

import ../span { Span }
import ./domain { Domain }

// Going back over a step gives its variable this domain. At a fork that's the half that hasn't been
// tried, and the search goes on from there.
data Step { index: Size, domain: Domain, is_fork: Bool }

pub type Board { pub readonly domains: List<Domain>, trail: List<Step> }

pub type Narrowing = unchanged | narrowed | emptied

pub fn Board.new(ranges: [Span]) -> Board {
  Board { domains: ranges.map(range => Domain.of(range)), trail: [] }
}

// Keeps just the allowed values of a variable. If there are none, it changes nothing.
pub fn Board.narrow(edit self, index: Size, allowed: Domain) -> Narrowing {
  before = @domains[index]
  after = before.intersection(allowed) else return :emptied
  if after == before { return :unchanged }

  @trail.push(Step { index, domain: before, is_fork: false })
  @domains[index] = after
  :narrowed
}

// Splits a variable's domain, and goes on with the part that has the preferred value.
pub fn Board.fork(edit self, index: Size, preferred: Int) {
  whole = @domains[index]
  (first, second) = whole.split(preferred)
  @trail.push(Step { index, domain: whole, is_fork: false })
  @trail.push(Step { index, domain: second, is_fork: true })
  @domains[index] = first
}

// Gives up on this branch, and moves to the latest one that hasn't been tried. Returns the index of
// the variable that was split there, or none if every branch has been tried.
pub fn Board.backtrack(edit self) -> Size? {
  while @trail.pop() is some(step) {
    @domains[step.index] = step.domain
    if step.is_fork { return step.index }
  }

  none
}
