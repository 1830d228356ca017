// Removing what has ended.
part of state

// How long a flight or a closure stays on file after it ends. That also allows for a fast clock.
const retention = units.day

pub fn State.remove_expired(edit self, now: Int) {
  claim if (old self).is_safe() { @is_safe() }

  // **Expiry.** What ended over a day ago is removed, and everything else stays as it was.
  claim every id: FlightId {
    was = (old @flights).row(id)
    has_expired = was is some(flight) and now - flight.lands() > 24 * 60 * 60
    @flights.row(id) == if has_expired { none } else { was }
  }

  claim every name: Name {
    was = (old @closures).row(name)
    has_expired = was is some(closure) and now - closure.until > 24 * 60 * 60
    @closures.row(name) == if has_expired { none } else { was }
  }

  for (id, flight) in @flights.all().to_list() {
    if flight.lands() + retention < now { @flights.remove(id) }
  }

  for (name, closure) in @closures.all().to_list() {
    if closure.until + retention < now { @closures.remove(name) }
  }
}
