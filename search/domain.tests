// Ends that are often more than a window apart, and often less.
type End = Int where -70 <= it <= 70

// Lists a domain's values straight from the definition.
fn listed(domain: Domain) -> List<Int> {
  var values = List<Int>()
  for value in domain.low..=domain.high {
    offset = value - domain.low
    if offset >= 64 or (domain.holes >> offset) % 2 == 0 { values.push(value) }
  }

  values
}

fn made(a: End, b: End, holes: u64) -> Domain { Domain { low: min(a, b), high: max(a, b), holes } }

test "an intersection has just the shared values, and no holes at its ends" (
  a: (End, End, u64),
  b: (End, End, u64),
) {
  (first, second) = (made(a.0, a.1, a.2), made(b.0, b.1, b.2))
  values = listed(first).filter(value => listed(second).has(value))
  both = first.intersection(second) else {
    expect values.is_empty()
    return
  }

  expect listed(both) == values and both.size() == values.size
  expect values.first() == both.low and values.last() == both.high
  for value in -71..=71 { expect both.has(value) == values.has(value) }
  for rank, value in values { expect both.value_at(rank) == value }
}

test "removing a span loses nothing else, and is exact in a narrow domain" (
  ends: (End, End),
  holes: u64,
  removed: (End, End),
) {
  whole = made(ends.0, ends.1, holes)
  gap = Span { low: removed.0, high: removed.1 }
  left = whole.intersection(whole.outside(gap)).map(rest => listed(rest)) else []
  expected = listed(whole).filter(value => not gap.has(value))
  expect expected.all(value => left.has(value))
  if whole.fits_window() { expect left == expected }
}

test "a split puts each value in one part" (ends: (End, End), holes: u64, pick: u8) {
  whole = made(ends.0, ends.1, holes).trimmed() else return
  if whole.is_fixed() { return }
  preferred = whole.value_at(Int(pick) % whole.size())
  (first, second) = whole.split(preferred)
  expect first.has(preferred)
  expect (listed(first) + listed(second)).sorted() == listed(whole)
}

test "a window that's all holes is skipped" {
  expect Domain { low: 0, high: 99, holes: u64.max_value() }.trimmed()
    == Domain { low: 64, high: 99 }
  expect Domain { low: 0, high: 63, holes: u64.max_value() }.trimmed() is none
}

test "an unbounded span can be intersected or removed" {
  digits = Domain { low: 0, high: 9, holes: 0b100 }
  expect digits.intersection(Domain.of(span.at_most(2))) == Domain { low: 0, high: 1 }
  expect digits.intersection(digits.outside(span.at_most(1))) == Domain { low: 3, high: 9 }
  expect digits.intersection(digits.outside(span.at_least(Int.min_value()))) is none
}
