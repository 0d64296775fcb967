// Ranges of whole numbers.

pub module

// The numbers from low to high, including both. There are none if low is above high.
pub data Span { low: Int, high: Int }

pub fn exactly(number: Int) -> Span {
  claim every n: Int { result.includes(n) == (n == number) }

  Span { low: number, high: number }
}

pub fn at_least(low: Int) -> Span {
  claim every n: Int { result.includes(n) == (n >= low) }

  Span { low, high: Int.max_value() }
}

pub fn at_most(high: Int) -> Span {
  claim every n: Int { result.includes(n) == (n <= high) }

  Span { low: Int.min_value(), high }
}

pub fn Span.has(self, number: Int) -> Bool { @low <= number <= @high }
pub fn Span.is_empty(self) -> Bool { @low > @high }

// Whether this span reaches both ends of the other.
pub fn Span.covers(self, other: Span) -> Bool { @low <= other.low and other.high <= @high }

pub fn Span.overlap(self, other: Span) -> Span {
  Span { low: max(@low, other.low), high: min(@high, other.high) }
}

// `has` for proofs, whose numbers have no limit.
pub spec fn Span.includes(self, number: Int) -> Bool { @low <= number <= @high }

// There's a value for each range, and it's in that range.
pub spec fn are_in(values: [Int], ranges: [Span]) -> Bool {
  values.size == ranges.size and every index, range in ranges { range.includes(values[index]) }
}
