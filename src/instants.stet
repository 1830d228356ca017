// Times between whole seconds, as exact fractions.

// Any rational time, `ticks / rate` seconds after 1970. Claims say "at every instant" with this.
pub spec data Instant { ticks: Int, rate: Int }

pub spec fn Instant.is_between(self, first: Int, last: Int) -> Bool {
  @rate > 0 and first * @rate <= @ticks <= last * @rate
}

// The ticks that have passed since a whole second.
pub spec fn Instant.ticks_since(self, second: Int) -> Int { @ticks - second * @rate }

pub spec fn Instant.plus(self, seconds: Int) -> Instant {
  Instant { ticks: @ticks + seconds * @rate, rate: @rate }
}

pub spec fn Instant.is_no_later_than(self, other: Instant) -> Bool {
  opaque
  @ticks * other.rate <= other.ticks * @rate
}

pub data Fraction { numerator: i128, denominator: i128 } where denominator > 0

pub fn Fraction.whole(n: Int) -> Fraction { Fraction { numerator: n, denominator: 1 } }

// An instant that the program has worked out, `elapsed` seconds after the whole second `base`.
pub data ExactTime { base: Int, elapsed: Fraction }

pub spec fn ExactTime.instant(self) -> Instant {
  Instant { ticks: @base * @elapsed.denominator + @elapsed.numerator, rate: @elapsed.denominator }
}

pub spec fn ExactTime.is_from(self, second: Int) -> Bool { @instant().ticks_since(second) >= 0 }
pub spec fn ExactTime.is_by(self, second: Int) -> Bool { @instant().ticks_since(second) <= 0 }

// Milliseconds since 1970, rounded down.
pub fn ExactTime.ms(self) -> Int {
  @base * 1000 + Int((@elapsed.numerator * 1000).floor_div(@elapsed.denominator))
}

// Two instants are in order if this second lies between them.
pub proof fn order_around(second: Int) {
  claim every a: Instant {
    every b: Instant {
      if a.rate > 0 and b.rate > 0 and a.ticks_since(second) <= 0 <= b.ticks_since(second) {
        a.is_no_later_than(b)
      }
    }
  }
}
