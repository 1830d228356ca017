// Who may remove a filed flight, and when.
part of state

pub fn State.cancel(edit self, caller: Name, id: FlightId, now: Int, is_grounded: Bool = false)
    fails Refusal {
  claim if (old self).is_safe() { @is_safe() }

  // It removes the flight that was named, and nothing else.
  claim if succeeds {
    @flights.row(id) is none
      and @flights.differs_only_at(old @flights, id)
      and identical(@closures, old @closures)
  } else {
    identical(self, old self)
  }

  // A team can't cancel another's flight, or one that has departed.
  claim every other: FlightId {
    if caller != "manager"
        and (old @flights).row(other) is some(flight)
        and (other.0 != caller or flight.departs <= now) {
      @flights.row(other) == flight
    }
  }

  // But it can cancel its own until then. The manager can cancel any that isn't in the air, and is
  // the only one who can say that a flight is grounded.
  claim succeeds
    == ((old @flights).row(id) is some(named)
      and if caller == "manager" {
        is_grounded or now < named.departs or now > named.lands()
      } else {
        not is_grounded and caller == id.0 and now < named.departs
      })

  // **In the air.** A flight that has left and isn't past its last waypoint stays on file, unless
  // the manager has said that this very flight is grounded.
  claim every other: FlightId {
    if (old @flights).row(other) is some(flown)
        and flown.departs <= now
        and (any waypoint in flown.plan.waypoints { now <= flown.departs + waypoint.at }) {
      @flights.row(other) == flown or (caller == "manager" and is_grounded and other == id)
    }
  }

  flight = @flights.get(id) else fail Refusal.missing
  if caller != manager {
    if caller != id.0 or is_grounded { fail Refusal.forbidden }
    if flight.departs <= now { fail Refusal.departed }
  }

  if flight.departs <= now <= flight.lands() and not is_grounded { fail Refusal.airborne }
  @flights.remove(id)
}
