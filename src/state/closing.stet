// Closing airspace, extending a closure and reopening it, which only the manager may do.
part of state

const max_closures = 1_000

// **First in the way.** This filed flight enters the closure. Any other enters it later, or at the
// same instant and with a later name.
spec fn State.is_first_in_way(self, id: FlightId, closure: Closure) -> Bool {
  flight = @flights.row(id) else return false
  first = closures.entry(flight, 0, closure) else return false
  not closures.stays_out(flight, 0, closure) and every other_id: FlightId {
    if @flights.row(other_id) is some(other) and closures.entry(other, 0, closure) is some(time) {
      first.instant().is_no_later_than(time.instant())
        and (id <= other_id or not time.instant().is_no_later_than(first.instant()))
    }
  }
}

pub fn State.close(edit self, caller: Name, name: Name, closure: Closure) fails Refusal | Occupied {
  claim if (old self).is_safe() { @is_safe() }
  claim if caller != "manager" { fails :forbidden }

  // The manager can close any box that there's room for, unless a filed flight is in the way.
  claim succeeds
    == (caller == "manager"
      and (old @closures).row(name) is none
      and (old @closures).size() < 1_000
      and every id: FlightId {
        if (old @flights).row(id) is some(flight) { closures.stays_out(flight, 0, closure) }
      })

  claim if fails Occupied { flight: id } { @is_first_in_way(id, closure) }

  // It adds this closure, and changes nothing else.
  claim if succeeds {
    @closures.row(name) == closure
      and @closures.differs_only_at(old @closures, name)
      and identical(@flights, old @flights)
  } else {
    identical(self, old self)
  }

  if caller != manager { fail Refusal.forbidden }
  if @closures.has(name) { fail Refusal.exists }
  if @closures.size() >= max_closures { fail Refusal.too_many }
  @check_unoccupied(closure)
  @closures.insert(name, closure)
}

// Moves a closure's end to `until`, unless that's earlier or a filed flight is in the way.
pub fn State.extend(edit self, caller: Name, name: Name, until: Time) fails Refusal | Occupied {
  claim if (old self).is_safe() { @is_safe() }

  // Only the manager can extend a closure, to any end from its present one on that leaves every
  // filed flight outside.
  claim if caller != "manager" {
    fails Refusal(:forbidden)
  } else if (old @closures).row(name) is some(was) {
    if until < was.until {
      fails Refusal(:earlier)
    } else if until == was.until {
      succeeds and identical(self, old self)
    } else {
      extended = Closure { from: was.from, until, low: was.low, high: was.high }
      if fails Occupied { flight: id } {
        @is_first_in_way(id, extended)
      } else {
        succeeds and @closures.row(name) == extended
      }
    }
  } else {
    fails Refusal(:missing)
  }

  // It changes nothing else, and takes no more room.
  claim if succeeds {
    @closures.differs_only_at(old @closures, name)
      and @closures.size() == (old @closures).size()
      and identical(@flights, old @flights)
  } else {
    identical(self, old self)
  }

  // **Nothing opens.** Whatever the reply, each place is still closed whenever it was before.
  claim every other: Name {
    if (old @closures).row(other) is some(was) {
      @closures.row(other) is some(kept) and kept.covers(was)
    }
  }

  if caller != manager { fail Refusal.forbidden }
  closure = @closures.get(name) else fail Refusal.missing
  if until < closure.until { fail Refusal.earlier }
  if until == closure.until { return }

  extended = Closure { ..closure, until }
  @check_unoccupied(extended)
  @closures.put(name, extended)
}

fn State.check_unoccupied(self, closure: Closure) fails Occupied {
  claim succeeds == every id: FlightId {
    if @flights.row(id) is some(flight) { closures.stays_out(flight, 0, closure) }
  }

  claim if fails Occupied { flight: id } { @is_first_in_way(id, closure) }

  filed = @flights.all().to_list()
  entries = filed.map(((_, flight)) => closures.entry(flight, 0, closure))
  if instants.find_earliest(entries) is some(first) { fail Occupied { flight: filed[first].0 } }
}

pub fn State.reopen(edit self, caller: Name, name: Name) fails Refusal {
  claim if (old self).is_safe() { @is_safe() }
  claim if caller != "manager" { fails :forbidden }
  claim succeeds == (caller == "manager" and (old @closures).row(name) is not none)

  // It removes the closure that was named, and nothing else.
  claim if succeeds {
    @closures.row(name) is none
      and @closures.differs_only_at(old @closures, name)
      and identical(@flights, old @flights)
  } else {
    identical(self, old self)
  }

  if caller != manager { fail Refusal.forbidden }
  if not @closures.has(name) { fail Refusal.missing }
  @closures.remove(name)
}
