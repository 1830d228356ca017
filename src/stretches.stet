// A stretch of time with exact ends, which linear conditions cut down.
import ./instants { Fraction, Instant }

// Both ends are included.
pub data Stretch { first: Fraction, last: Fraction }

// This has the sign of `time - mark`.
pub spec fn excess(time: Instant, mark: Fraction) -> Int {
  time.ticks * mark.denominator - mark.numerator * time.rate
}

pub spec fn Stretch.has(self, time: Instant) -> Bool {
  time.rate > 0 and excess(time, @first) >= 0 and excess(time, @last) <= 0
}

pub fn Stretch.is_empty(self) -> Bool {
  claim if result {
    every time: Instant { not @has(time) }
  } else {
    @has(Instant { ticks: @first.numerator, rate: @first.denominator })
  }

  is_before(@last, @first)
}

// Keeps just the times s at which `offset + slope * s >= 0`.
pub fn Stretch.keep_where_not_negative(edit self, offset: Int, slope: Int) {
  claim every time: Instant {
    @has(time) == ((old self).has(time) and offset * time.rate + slope * time.ticks >= 0)
  }

  if slope > 0 {
    root = Fraction { numerator: -offset, denominator: slope }
    if is_before(@first, root) { @first = root }
  } else if slope < 0 {
    root = Fraction { numerator: offset, denominator: -slope }
    if is_before(root, @last) { @last = root }
  } else if offset < 0 {
    self = Stretch { first: Fraction.whole(1), last: Fraction.whole(0) }
  }
}

fn is_before(a: Fraction, b: Fraction) -> Bool {
  claim every time: Instant {
    if time.rate > 0 {
      (past_a, past_b) = (excess(time, a), excess(time, b))
      if result {
        past_a > 0 or past_b < 0
      } else {
        (past_a < 0 or past_b >= 0) and (past_b > 0 or past_a <= 0)
      }
    }
  }

  prove every time: Instant {
    excess(time, a) * b.denominator - excess(time, b) * a.denominator
      == (b.numerator * a.denominator - a.numerator * b.denominator) * time.rate
  }

  a.numerator * b.denominator < b.numerator * a.denominator
}
