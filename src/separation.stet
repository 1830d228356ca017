// Whether two flights keep their separation. In each function, `delay` applies to the first flight.
part proofs/drift

import ./approach { Approach }
import ./flights { Delay, Flight }
import ./legs { Leg }
import ./instants

// **Separation.** At no instant are the two flights' planned positions nearer than the larger of
// their separations plus both of their drifts.
pub spec fn are_separated(a: Flight, delay: Delay, b: Flight) -> Bool {
  opaque
  stay_apart(a, delay, b, max(a.plan.separation, b.plan.separation) + a.plan.drift + b.plan.drift)
}

pub spec fn stay_apart(a: Flight, delay: Delay, b: Flight, limit: Int) -> Bool {
  every i in 0..a.leg_count() { leg_stays_apart(a.leg(i, delay), b, limit) }
}

pub spec fn leg_stays_apart(leg: Leg, flight: Flight, limit: Int) -> Bool {
  every j in 0..flight.leg_count() { approach.stay_apart(leg, flight.leg(j), limit) }
}

pub proof fn is_mutual(a: Flight, b: Flight) {
  claim are_separated(a, 0, b) == are_separated(b, 0, a)

  limit = required_distance(a, b)
  prove every p: Leg {
    every q: Leg {
      approach.stay_apart(p, q, limit) == approach.stay_apart(q, p, limit)
    }
  } by {
    approach.is_mutual(p, q, limit)
  }
}

pub proof fn a_shared_delay_changes_nothing(
  a: Flight,
  b: Flight,
  delay: Delay,
  late_a: Flight,
  late_b: Flight,
) {
  require late_a.is_delayed_from(a, delay), late_b.is_delayed_from(b, delay)
  claim are_separated(late_a, 0, late_b) == are_separated(a, 0, b)

  limit = required_distance(a, b)
  prove every i in 0..a.leg_count() {
    every j in 0..b.leg_count() {
      approach.stay_apart(late_a.leg(i), late_b.leg(j), limit)
        == approach.stay_apart(a.leg(i), b.leg(j), limit)
    }
  } by {
    approach.a_shared_delay_changes_nothing(a.leg(i), b.leg(j), late_a.leg(i), late_b.leg(j), limit)
  }
}

pub fn required_distance(a: Flight, b: Flight) -> Size {
  max(a.plan.separation, b.plan.separation) + a.plan.drift + b.plan.drift
}

// **Which approach is given.** It's the closest of one pair of legs, and no other pair comes
// nearer, or as near any earlier.
pub spec fn is_first_closest(given: Approach, a: Flight, delay: Delay, b: Flight) -> Bool {
  opaque
  (any i in 0..a.leg_count() { is_made_on(a.leg(i, delay), b, given) })
    and every i in 0..a.leg_count() { is_unbeaten_on(a.leg(i, delay), b, given) }
}

spec fn is_made_on(leg: Leg, flight: Flight, given: Approach) -> Bool {
  any j in 0..flight.leg_count() { approach.closest(leg, flight.leg(j)) == given }
}

spec fn is_unbeaten_on(leg: Leg, flight: Flight, given: Approach?) -> Bool {
  every j in 0..flight.leg_count() { is_preferred(given, approach.closest(leg, flight.leg(j))) }
}

// The first is nearer, or it's as near to the centimeter and no later.
spec fn is_preferred(first: Approach?, second: Approach?) -> Bool {
  other = second else return true
  first is some(given)
    and (given.distance < other.distance
      or (given.distance == other.distance and given.instant().is_no_later_than(other.instant())))
}

// Returns the closest approach, if it's too close.
pub fn loss(a: Flight, delay: Delay, b: Flight) -> Approach? {
  claim (result is none) == are_separated(a, delay, b)
  claim if result is some(given) { is_first_closest(given, a, delay, b) }
  claim never panics

  nearest = try closest(a, delay, b)
  if nearest.distance < required_distance(a, b) { nearest } else { none }
}

pub fn is_lost_on_leg(a: Flight, index: Size, delay: Delay, b: Flight) -> Bool {
  require index < a.leg_count()
  claim result == not leg_stays_apart(a.leg(index, delay), b, required_distance(a, b))

  closest_to_leg(a.leg(index, delay), b) is some(nearest)
    and nearest.distance < required_distance(a, b)
}

pub fn share_time(a: Flight, delay: Delay, b: Flight) -> Bool {
  claim result or every limit: Size { stay_apart(a, delay, b, limit) }

  a.departs + delay <= b.lands() and b.departs <= a.lands() + delay
}

// Returns none if the two are never in the air together. The earlier legs win a tie.
fn closest(a: Flight, delay: Delay, b: Flight) -> Approach? {
  claim every limit: Size { is_at_least(result, limit) == stay_apart(a, delay, b, limit) }
  claim if result is some(given) { is_first_closest(given, a, delay, b) }

  if not share_time(a, delay, b) { return none }

  var nearest: Approach? = none
  for i in 0..a.leg_count() {
    invariant if nearest is some(given) {
      given.time.is_by(a.departs + delay + a.plan.waypoints[i].at)
        and any done in 0..i { is_made_on(a.leg(done, delay), b, given) }
    }

    invariant every done in 0..i { is_unbeaten_on(a.leg(done, delay), b, nearest) }

    proof instants.order_around(a.leg(i, delay).start)
    nearest = nearer(nearest, closest_to_leg(a.leg(i, delay), b))
  }

  nearest
}

// Only looks at the flight's legs that share some time with `leg`.
fn closest_to_leg(leg: Leg, flight: Flight) -> Approach? {
  claim every limit: Size {
    is_at_least(result, limit) == leg_stays_apart(leg, flight, limit)
  }

  claim is_unbeaten_on(leg, flight, result)
  claim if result is some(given) {
    is_made_on(leg, flight, given) and given.time.is_from(leg.start) and given.time.is_by(leg.end())
  }

  proof flights.waypoints_are_in_order(flight.plan.value)
  passed =
    flight.plan.waypoints.partition_point(waypoint => flight.departs + waypoint.at < leg.start)
  var nearest: Approach? = none
  for j in max(passed - 1, 0)..flight.leg_count() {
    // This includes the legs that were skipped, since they end before `leg` starts.
    invariant every limit: Size {
      is_at_least(nearest, limit)
        == every done in 0..j { approach.stay_apart(leg, flight.leg(done), limit) }
    }

    invariant if nearest is some(given) {
      is_made_on(leg, flight, given)
        and given.time.is_by(flight.departs + flight.plan.waypoints[j].at)
    }

    invariant every done in 0..j {
      is_preferred(nearest, approach.closest(leg, flight.leg(done)))
    }

    other = flight.leg(j)
    if other.start > leg.end() { break }
    proof instants.order_around(other.start)
    nearest = nearer(nearest, approach.closest(leg, other))
  }

  nearest
}

spec fn is_at_least(nearest: Approach?, limit: Int) -> Bool {
  if nearest is some(found) { found.distance >= limit } else { true }
}

fn nearer(earlier: Approach?, later: Approach?) -> Approach? {
  proved require if earlier is some(one) and later is some(next) {
    one.instant().is_no_later_than(next.instant())
  }

  claim result == earlier or result == later
  claim every other: Approach? {
    if is_preferred(earlier, other) or is_preferred(later, other) { is_preferred(result, other) }
  }

  claim every limit: Size {
    is_at_least(result, limit) == (is_at_least(earlier, limit) and is_at_least(later, limit))
  }

  first = earlier else return later
  if later is some(second) and second.distance < first.distance { second } else { first }
}
