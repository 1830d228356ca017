// The closest approach between two moving aircraft, each on one leg.
part proofs/approach

import ./instants { ExactTime, Instant }
import ./legs { Leg, Motion }
import ./parabola { Minimum, Parabola }
import ./units { Axis, day, reach }

spec fn square(n: Int) -> Int { n * n }

// How far apart the aircraft are along an axis, multiplied by both durations and the instant's
// rate.
spec fn scaled_gap(a: Leg, b: Leg, axis: Axis, instant: Instant) -> Int {
  a.scaled_position(axis, instant) * b.duration - b.scaled_position(axis, instant) * a.duration
}

spec fn scaled_square_distance(a: Leg, b: Leg, instant: Instant) -> Int {
  square(scaled_gap(a, b, :x, instant))
    + square(scaled_gap(a, b, :y, instant))
    + square(scaled_gap(a, b, :z, instant))
}

// Both legs are being flown at this instant, and the aircraft are less than `distance` apart.
pub spec fn are_within(a: Leg, b: Leg, distance: Int, instant: Instant) -> Bool {
  opaque
  a.is_flown_at(instant)
    and b.is_flown_at(instant)
    and scaled_square_distance(a, b, instant)
      < square(distance * a.duration * b.duration * instant.rate)
}

pub spec fn stay_apart(a: Leg, b: Leg, distance: Int) -> Bool {
  claim if a.end() < b.start or b.end() < a.start { result }

  every instant: Instant { not are_within(a, b, distance, instant) }
}

// `distance` is rounded down to a centimeter, so it's under a whole limit just if the true one is.
pub data Approach { time: ExactTime, distance: Size }

pub spec fn Approach.instant(self) -> Instant { @time.instant() }

// Returns none if one leg ends before the other starts.
pub fn closest(a: Leg, b: Leg) -> Approach? {
  claim never panics

  // **Closest approach.** The aircraft are never nearer than the distance that's reported, and at
  // the reported time they're within any greater one.
  claim every limit: Size {
    if result is some(approach) and approach.distance < limit {
      are_within(a, b, limit, approach.time.instant())
    } else {
      stay_apart(a, b, limit)
    }
  }

  claim (result is none) == (a.end() < b.start or b.end() < a.start)
  claim if result is some(approach) {
    approach.time.is_from(max(a.start, b.start)) and approach.time.is_by(min(a.end(), b.end()))
  }

  start = max(a.start, b.start)
  span = try Size.of(min(a.end(), b.end()) - start)
  curve = square_distance_from(start, a, b)
  lowest = curve.minimum(span)
  scale = i128(a.duration * b.duration)
  proof minimum_is_not_negative(a, b, curve, lowest)
  distance = Int(lowest.value / (scale * scale)).isqrt()
  time = ExactTime { base: start, elapsed: lowest.at }

  prove every limit: Size { (distance < limit) == (lowest.value < square(limit * scale)) } by {
    rounding_keeps_order(lowest.value, scale, distance, limit)
  }

  prove every limit: Size {
    if distance < limit { are_within(a, b, limit, time.instant()) }
  } by {
    within_at_minimum(a, b, curve, lowest, limit, time.instant())
  }

  prove every limit: Size {
    if distance >= limit { stay_apart(a, b, limit) }
  } by {
    never_within(a, b, curve, lowest, limit)
  }

  Approach { time, distance }
}

// The squared distance as a function of the seconds since `start`. Lengths are multiplied by both
// durations, which makes each speed a whole number.
fn square_distance_from(start: Int, a: Leg, b: Leg) -> Parabola {
  proved require a.covers(start) and b.covers(start)
  claim never panics
  claim every instant: Instant {
    result.scaled_value(instant.ticks_since(start), instant.rate)
      == scaled_square_distance(a, b, instant)
  }

  claim result.c <= 3 * square(2 * reach * (a.duration * b.duration))
  claim result.has_headroom()

  x = gap_from(start, a, b, :x)
  y = gap_from(start, a, b, :y)
  z = gap_from(start, a, b, :z)
  spec widest = 2 * reach * (a.duration * b.duration)
  proof products_fit(x, widest)
  proof products_fit(y, widest)
  proof products_fit(z, widest)
  Parabola {
    a: i128(x.speed) * x.speed + i128(y.speed) * y.speed + i128(z.speed) * z.speed,
    b: i128(x.speed) * x.offset + i128(y.speed) * y.offset + i128(z.speed) * z.offset,
    c: i128(x.offset) * x.offset + i128(y.offset) * y.offset + i128(z.offset) * z.offset,
  }
}

fn gap_from(start: Int, a: Leg, b: Leg, axis: Axis) -> Motion {
  proved require a.covers(start) and b.covers(start)
  claim never panics
  claim every instant: Instant {
    result.scaled_value(start, instant) == scaled_gap(a, b, axis, instant)
  }

  claim result.offset.abs() <= 2 * reach * (a.duration * b.duration)
  claim result.offset.abs() <= 2 * reach * day * day and result.speed.abs() <= 4 * reach * day

  (first, second) = (a.motion(axis, start), b.motion(axis, start))
  Motion {
    offset: first.offset * b.duration - second.offset * a.duration,
    speed: first.speed * b.duration - second.speed * a.duration,
  }
}
