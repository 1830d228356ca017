// Boxes of closed airspace, and whether a flight enters one.
import ./flights { Delay, Drift, Flight }
import ./instants { ExactTime, Fraction, Instant }
import ./legs { Leg, Motion }
import ./stretches { Stretch }
import ./units { Axis, Point, Time }

// The box's faces are closed too, as are its first and last instants.
pub data Closure { from: Time, until: Time, low: Point, high: Point }
  where from < until and low.x < high.x and low.y < high.y and low.z < high.z

// This closes all of the other's box, for all of the other's time.
pub spec fn Closure.covers(self, other: Closure) -> Bool {
  @from <= other.from and other.until <= @until and every axis: Axis {
    @low.along(axis) <= other.low.along(axis) and other.high.along(axis) <= @high.along(axis)
  }
}

// **Closed airspace.** At no instant of the closure is the flight's planned position in the box,
// once each face is moved out by the flight's drift.
pub spec fn stays_out(flight: Flight, delay: Delay, closure: Closure) -> Bool {
  opaque
  every i in 0..flight.leg_count() {
    leg_stays_out(flight.leg(i, delay), flight.plan.drift, closure)
  }
}

pub spec fn leg_stays_out(leg: Leg, drift: Int, closure: Closure) -> Bool {
  opaque

  claim if leg.end() < closure.from or closure.until < leg.start { result }

  every instant: Instant { not is_inside(leg, drift, closure, instant) }
}

spec fn is_inside(leg: Leg, drift: Int, closure: Closure, instant: Instant) -> Bool {
  leg.is_flown_at(instant)
    and instant.is_between(closure.from, closure.until)
    and is_between_faces(leg, drift, closure, :x, instant)
    and is_between_faces(leg, drift, closure, :y, instant)
    and is_between_faces(leg, drift, closure, :z, instant)
}

spec fn is_between_faces(
  leg: Leg,
  drift: Int,
  closure: Closure,
  axis: Axis,
  instant: Instant,
) -> Bool {
  scale = leg.duration * instant.rate
  (low, high) = (closure.low.along(axis) - drift, closure.high.along(axis) + drift)
  low * scale <= leg.scaled_position(axis, instant) <= high * scale
}

// **First entry.** The aircraft is in the closure at this time, and at no earlier one.
pub spec fn is_first_entry(
  time: ExactTime,
  flight: Flight,
  delay: Delay,
  closure: Closure,
) -> Bool {
  opaque
  drift = flight.plan.drift
  (any i in 0..flight.leg_count() {
    is_inside(flight.leg(i, delay), drift, closure, time.instant())
  })
    and every i in 0..flight.leg_count() {
      stays_out_until(time, flight.leg(i, delay), drift, closure)
    }
}

spec fn stays_out_until(time: ExactTime, leg: Leg, drift: Int, closure: Closure) -> Bool {
  every instant: Instant {
    if is_inside(leg, drift, closure, instant) { time.instant().is_no_later_than(instant) }
  }
}

// Returns when the flight first enters the closure, if it departs `delay` seconds late.
pub fn entry(flight: Flight, delay: Delay, closure: Closure) -> ExactTime? {
  claim (result is none) == stays_out(flight, delay, closure)
  claim if result is some(time) { is_first_entry(time, flight, delay, closure) }
  claim never panics

  if not share_time(flight, delay, closure) { return none }

  for i in 0..flight.leg_count() {
    invariant every done in 0..i {
      leg_stays_out(flight.leg(done, delay), flight.plan.drift, closure)
    }

    if leg_entry(flight.leg(i, delay), flight.plan.drift, closure) is some(time) {
      proof instants.order_around(flight.leg(i, delay).end())
      prove every later in i + 1..flight.leg_count() {
        flight.leg(i, delay).end() <= flight.leg(later, delay).start
      }

      prove every later in i + 1..flight.leg_count() {
        stays_out_until(time, flight.leg(later, delay), flight.plan.drift, closure)
      }

      return time
    }
  }

  none
}

pub fn share_time(flight: Flight, delay: Delay, closure: Closure) -> Bool {
  claim result or stays_out(flight, delay, closure)

  flight.departs + delay <= closure.until and closure.from <= flight.lands() + delay
}

pub fn leg_entry(leg: Leg, drift: Drift, closure: Closure) -> ExactTime? {
  claim never panics
  claim (result is none) == leg_stays_out(leg, drift, closure)
  claim if result is some(time) {
    is_inside(leg, drift, closure, time.instant()) and stays_out_until(time, leg, drift, closure)
  }

  var inside = Stretch {
    first: Fraction.whole(max(leg.start, closure.from)),
    last: Fraction.whole(min(leg.end(), closure.until)),
  }

  keep_between_faces(edit inside, leg, drift, closure, :x)
  keep_between_faces(edit inside, leg, drift, closure, :y)
  keep_between_faces(edit inside, leg, drift, closure, :z)

  // What's left is just the time that the aircraft spends in the closure.
  prove every instant: Instant {
    inside.has(instant) == is_inside(leg, drift, closure, instant)
  }

  if inside.is_empty() { return none }
  ExactTime { base: 0, elapsed: inside.first }
}

fn keep_between_faces(edit inside: Stretch, leg: Leg, drift: Drift, closure: Closure, axis: Axis) {
  claim every instant: Instant {
    inside.has(instant)
      == ((old inside).has(instant) and is_between_faces(leg, drift, closure, axis, instant))
  }

  Motion { offset, speed } = leg.motion(axis, 0)
  inside.keep_where_not_negative(offset - (closure.low.along(axis) - drift) * leg.duration, speed)
  inside.keep_where_not_negative((closure.high.along(axis) + drift) * leg.duration - offset, -speed)
}
