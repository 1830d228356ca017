// Why the lowest point of the parabola is the closest approach.
part of approach

// `curve` is the squared distance while both legs are flown, and `lowest` is its minimum.
spec fn is_minimum_of(a: Leg, b: Leg, curve: Parabola, lowest: Minimum) -> Bool {
  start = max(a.start, b.start)
  curve.has_minimum(min(a.end(), b.end()) - start, lowest) and every instant: Instant {
    curve.scaled_value(instant.ticks_since(start), instant.rate)
      == scaled_square_distance(a, b, instant)
  }
}

proof fn minimum_is_not_negative(a: Leg, b: Leg, curve: Parabola, lowest: Minimum) {
  require is_minimum_of(a, b, curve, lowest)
  claim lowest.value >= 0

  instant = ExactTime { base: max(a.start, b.start), elapsed: lowest.at }.instant()
  prove instant.ticks_since(max(a.start, b.start)) == lowest.at.numerator
}

proof fn rounding_keeps_order(value: Int, scale: Int, root: Int, limit: Int) {
  require value >= 0, scale > 0, root >= 0, limit >= 0
  require root * root <= value / (scale * scale) < (root + 1) * (root + 1)
  claim (root < limit) == (value < square(limit * scale))
}

proof fn products_fit(gap: Motion, widest: Int) {
  require gap.offset.abs() <= widest < 1 << 54, gap.speed.abs() < 1 << 39
  claim square(gap.offset) <= square(widest)
  claim 0 <= gap.offset * gap.offset < 1 << 108
  claim -(1 << 93) < gap.speed * gap.offset < 1 << 93
  claim 0 <= gap.speed * gap.speed < 1 << 78
}

proof fn within_at_minimum(
  a: Leg,
  b: Leg,
  curve: Parabola,
  lowest: Minimum,
  limit: Int,
  instant: Instant,
) {
  require is_minimum_of(a, b, curve, lowest)
  require lowest.value < square(limit * (a.duration * b.duration))
  require instant == ExactTime { base: max(a.start, b.start), elapsed: lowest.at }.instant()
  claim are_within(a, b, limit, instant)

  mul_monotonic(
    lowest.value + 1,
    square(limit * (a.duration * b.duration)),
    instant.rate * instant.rate,
  )
}

proof fn never_within(a: Leg, b: Leg, curve: Parabola, lowest: Minimum, limit: Int) {
  require is_minimum_of(a, b, curve, lowest)
  require lowest.value >= square(limit * (a.duration * b.duration))
  claim every instant: Instant { not are_within(a, b, limit, instant) } by {
    start = max(a.start, b.start)
    if a.is_flown_at(instant) and b.is_flown_at(instant) {
      span = min(a.end(), b.end()) - start
      parabola.nothing_is_lower(curve, span, lowest, instant.ticks_since(start), instant.rate)
      mul_monotonic(
        square(limit * (a.duration * b.duration)),
        lowest.value,
        instant.rate * instant.rate,
      )
    }
  }
}

pub proof fn is_mutual(a: Leg, b: Leg, limit: Int) {
  claim stay_apart(a, b, limit) == stay_apart(b, a, limit)
}

pub proof fn a_shared_delay_changes_nothing(a: Leg, b: Leg, late_a: Leg, late_b: Leg, limit: Int) {
  spec delay = late_a.start - a.start

  require late_a.is_delayed_from(a, delay), late_b.is_delayed_from(b, delay)

  claim stay_apart(late_a, late_b, limit) == stay_apart(a, b, limit)

  prove every instant: Instant {
    are_within(a, b, limit, instant) == are_within(late_a, late_b, limit, instant.plus(delay))
  }

  prove every instant: Instant {
    are_within(late_a, late_b, limit, instant) == are_within(a, b, limit, instant.plus(-delay))
  }
}
