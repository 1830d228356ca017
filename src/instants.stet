// Times between whole seconds, as exact fractions.

// Any rational time, `ticks / rate` seconds after 1970. Claims say "at every instant" with this.
pub spec data Instant { ticks: Int, rate: Int }

pub spec fn Instant.is_between(self, first: Int, last: Int) -> Bool {
  @rate > 0 and first * @rate <= @ticks <= last * @rate
}

// The ticks that have passed since a whole second.
pub spec fn Instant.ticks_since(self, second: Int) -> Int { @ticks - second * @rate }

pub spec fn Instant.plus(self, seconds: Int) -> Instant {
  Instant { ticks: @ticks + seconds * @rate, rate: @rate }
}

pub spec fn Instant.is_no_later_than(self, other: Instant) -> Bool {
  opaque
  @ticks * other.rate <= other.ticks * @rate
}

pub data Fraction { numerator: i128, denominator: i128 } where denominator > 0

pub fn Fraction.whole(n: Int) -> Fraction { Fraction { numerator: n, denominator: 1 } }

// This has the sign of `time - mark`.
pub spec fn excess(time: Instant, mark: Fraction) -> Int {
  time.ticks * mark.denominator - mark.numerator * time.rate
}

pub fn Fraction.is_before(self, other: Fraction) -> Bool {
  claim every time: Instant {
    if time.rate > 0 {
      (past_this, past_other) = (excess(time, self), excess(time, other))
      if result {
        past_this > 0 or past_other < 0
      } else {
        (past_this < 0 or past_other >= 0) and (past_other > 0 or past_this <= 0)
      }
    }
  }

  prove every time: Instant {
    excess(time, self) * other.denominator - excess(time, other) * @denominator
      == (other.numerator * @denominator - @numerator * other.denominator) * time.rate
  }

  @numerator * other.denominator < other.numerator * @denominator
}

// An instant that the program has worked out, `elapsed` seconds after the whole second `base`.
pub data ExactTime { base: Int, elapsed: Fraction }

pub spec fn ExactTime.instant(self) -> Instant {
  Instant { ticks: @base * @elapsed.denominator + @elapsed.numerator, rate: @elapsed.denominator }
}

pub spec fn ExactTime.is_from(self, second: Int) -> Bool { @instant().ticks_since(second) >= 0 }
pub spec fn ExactTime.is_by(self, second: Int) -> Bool { @instant().ticks_since(second) <= 0 }

// Returns the position of the earliest time, or the first of several that are exactly as early.
pub fn find_earliest(times: [ExactTime?]) -> Size? {
  claim if result is some(index) {
    is_earliest(times, index, times.size)
  } else {
    every time in times { time is none }
  }

  var found: (Size, ExactTime)? = none
  for index, candidate in times {
    invariant if found is some((at, earliest)) {
      is_earliest(times, at, index) and times[at] == earliest
    } else {
      every i in 0..index { times[i] is none }
    }

    time = candidate else continue
    if found is some((_, earliest)) and not time.is_before(earliest) { continue }
    found = (index, time)
  }

  (try found).0
}

// Of the first `count` times, none is earlier than the one at `index`, and those before it are
// later.
pub spec fn is_earliest(times: [ExactTime?], index: Int, count: Int) -> Bool {
  0 <= index < count <= times.size and times[index] is some(first) and every i in 0..count {
    if times[i] is some(time) {
      first.instant().is_no_later_than(time.instant())
        and (index <= i or not time.instant().is_no_later_than(first.instant()))
    }
  }
}

fn ExactTime.is_before(self, other: ExactTime) -> Bool {
  claim result == not other.instant().is_no_later_than(@instant())

  @since_1970().is_before(other.since_1970())
}

fn ExactTime.since_1970(self) -> Fraction {
  Fraction { ..@elapsed, numerator: @base * @elapsed.denominator + @elapsed.numerator }
}

// Milliseconds since 1970, rounded down.
pub fn ExactTime.ms(self) -> Int {
  @base * 1000 + Int((@elapsed.numerator * 1000).floor_div(@elapsed.denominator))
}

// Two instants are in order if this second lies between them.
pub proof fn order_around(second: Int) {
  claim every a: Instant {
    every b: Instant {
      if a.rate > 0 and b.rate > 0 and a.ticks_since(second) <= 0 <= b.ticks_since(second) {
        a.is_no_later_than(b)
      }
    }
  }
}
