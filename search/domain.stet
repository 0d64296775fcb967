// The values that a variable may still take.

import ../span { Span }

// How many values, counting up from the lowest, can be ruled out one by one.
pub const window = 64

// A range with holes in it: bit k of `holes` rules out low + k. Values beyond the window can only
// be ruled out by moving an end, so a domain takes the same room however wide it is.
pub data Domain { low: Int, high: Int, holes: u64 = 0 }

// What a domain means, for proofs.
pub spec fn Domain.allows(self, value: Int) -> Bool {
  @low <= value <= @high and not has_bit(@holes, value - @low)
}

// Its ends are in order, and both are in the range.
pub spec fn Domain.is_inside(self, range: Span) -> Bool { range.low <= @low <= @high <= range.high }

pub fn Domain.of(range: Span) -> Domain { Domain { low: range.low, high: range.high } }

// Bit k stands for start + k.
pub fn Domain.of_bits(start: Int, bits: u64) -> Domain {
  claim every value: Int { result.allows(value) == has_bit(bits, value - start) }

  Domain { low: start, high: start + window - 1, holes: ~bits }
}

pub fn Domain.is_fixed(self) -> Bool { @low == @high }
pub fn Domain.is_only(self, value: Int) -> Bool { @low == value and @high == value }
pub fn Domain.fits_window(self) -> Bool { @high - @low < window }

// This is exact for a domain that has no holes beyond its ends, as `intersection` leaves it.
pub fn Domain.size(self) -> Int { @high - @low + 1 - @holes.count_ones() }

pub fn Domain.has(self, value: Int) -> Bool {
  claim result == @allows(value)

  @low <= value <= @high and (@holes_from(value) & 1) == 0
}

// The holes, shifted so that bit 0 stands for `start`.
fn Domain.holes_from(self, start: Int) -> u64 {
  require start >= @low
  claim every value: Int {
    if value >= start {
      has_bit(result, value - start) == has_bit(@holes, value - @low)
    }
  }

  // Testing for holes first keeps the subtraction away from the ends of an unbounded span.
  if @holes != 0 and start - @low < window { @holes >> (start - @low) } else { 0 }
}

// The values as a set of bits, where bit 0 stands for `start`. They all have to fit.
pub fn Domain.bits_from(self, start: Int) -> u64 {
  require start <= @low <= @high, @high - start < window
  claim every value: Int { has_bit(result, value - start) == @allows(value) }

  (~@holes & lowest_bits(@high - @low + 1)) <<% (@low - start)
}

// The same values, with this much added to each.
pub fn Domain.shifted(self, amount: Int) -> Domain {
  claim every value: Int { result.allows(value) == @allows(value - amount) }

  Domain { low: @low + amount, high: @high + amount, holes: @holes }
}

// The values that are in both, or none if there aren't any. The result has both of its ends.
pub fn Domain.intersection(self, other: Domain) -> Domain? {
  claim if result is some(both) { @low <= both.low <= both.high <= @high }
  claim every value: Int {
    (result is some(both) and both.allows(value)) == (@allows(value) and other.allows(value))
  }

  low = max(@low, other.low)
  high = min(@high, other.high)
  if low > high { return none }
  Domain { low, high, holes: @holes_from(low) | other.holes_from(low) }.trimmed()
}

// Moves both ends inward past any holes.
fn Domain.trimmed(self) -> Domain? {
  claim if result is some(inner) { @low <= inner.low <= inner.high <= @high }
  claim every value: Int {
    (result is some(inner) and inner.allows(value)) == @allows(value)
  }

  low = @low + (~@holes).trailing_zeros()
  if low > @high { return none }
  holes = @holes_from(low)
  if @high - low >= window { return Domain { low, high: @high, holes } }

  present = ~holes & lowest_bits(@high - low + 1)
  width = present.bit_width()
  prove every k in width..64 { not has_bit(present, k) } by { none_beyond_width(present, k) }
  prove 0 <= width <= @high - low + 1
  Domain { low, high: low + width - 1, holes: holes & lowest_bits(width) }
}

// A domain that has all of this one's values outside the span. Intersecting the two removes as much
// of the span as a domain can.
pub fn Domain.outside(self, removed: Span) -> Domain {
  claim every value: Int {
    if @allows(value) and not removed.includes(value) { result.allows(value) }
  }

  first = max(removed.low, @low)
  last = min(removed.high, @high)
  if first > last { return self }
  if first == @low { return Domain { low: last + 1, high: @high } }
  if last == @high { return Domain { low: @low, high: first - 1 } }
  Domain {
    low: @low,
    high: @high,
    holes: lowest_bits(last - @low + 1) & ~lowest_bits(first - @low),
  }
}

// Divides a domain that isn't fixed in two, with the preferred value in the first part. A narrow
// domain gives up just that value, and a wide one is halved.
pub fn Domain.split(self, preferred: Int) -> (Domain, Domain) {
  require not @is_fixed(), @has(preferred)
  claim @low <= result.0.low <= result.0.high <= @high
  claim @low <= result.1.low <= result.1.high <= @high
  claim every value: Int {
    @allows(value) == (result.0.allows(value) or result.1.allows(value))
  }

  middle = @low + (@high - @low) / 2
  chosen = if @fits_window() {
    span.exactly(preferred)
  } else if preferred <= middle {
    span.at_most(middle)
  } else {
    span.at_least(middle + 1)
  }

  first = @intersection(Domain.of(chosen)) else panic("the preferred value is in the first part")
  second = @intersection(@outside(chosen)) else panic("one of the ends is in the second part")
  (first, second)
}

// The value that has this many smaller ones in the domain.
pub fn Domain.value_at(self, rank: Int) -> Int {
  require 0 <= rank < @size()

  var offset = rank, holes = @holes
  while holes != 0 and holes.trailing_zeros() <= offset {
    offset += 1
    holes &= holes - 1
  }

  @low + offset
}

// A word with its lowest `count` bits set, or all of them if it has fewer.
fn lowest_bits(count: Int) -> u64 {
  require count >= 0
  claim every k in 0..64 { has_bit(result, k) == (k < count) }

  if count >= window { u64.max_value() } else { (u64(1) << count) - 1 }
}

proof fn none_beyond_width(word: u64, k: Int) {
  claim if k >= word.bit_width() { not has_bit(word, k) }
}
