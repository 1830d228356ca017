// A stretch of time with exact ends, which linear conditions cut down.
import ./instants { Fraction, Instant, excess }

// Both ends are included.
pub data Stretch { first: Fraction, last: Fraction }

pub spec fn Stretch.has(self, time: Instant) -> Bool {
  time.rate > 0 and excess(time, @first) >= 0 and excess(time, @last) <= 0
}

pub fn Stretch.is_empty(self) -> Bool {
  claim if result {
    every time: Instant { not @has(time) }
  } else {
    @has(Instant { ticks: @first.numerator, rate: @first.denominator })
  }

  @last.is_before(@first)
}

// Keeps just the times s at which `offset + slope * s >= 0`.
pub fn Stretch.keep_where_not_negative(edit self, offset: Int, slope: Int) {
  claim every time: Instant {
    @has(time) == ((old self).has(time) and offset * time.rate + slope * time.ticks >= 0)
  }

  if slope > 0 {
    root = Fraction { numerator: -offset, denominator: slope }
    if @first.is_before(root) { @first = root }
  } else if slope < 0 {
    root = Fraction { numerator: offset, denominator: -slope }
    if root.is_before(@last) { @last = root }
  } else if offset < 0 {
    // The sum is always negative, so nothing is kept. Any stretch that ends before it begins is
    // empty, and stays so however it's cut down.
    self = Stretch { first: Fraction.whole(1), last: Fraction.whole(0) }
  }
}
