// What's on file, and the rules that every change to it has to follow.
import server/saved_state
import server/store
import ./airspace { Obstacle }
import ./closures { Closure }
import ./flights { Delay, Flight }
import ./instants
import ./names { FlightId, Name }
import ./refusal { Occupied, Refusal, Stale }
import ./separation { are_separated }
import ./series { Draft, Series }
import ./units { Time }

// Whoever signs in under this name runs the field.
const manager = "manager"

// How long a flight or a closure stays on file after it ends. That also allows for a fast clock.
const retention = units.day

const max_flights_per_team = 1_000
const max_closures = 1_000

pub type State {
  pub readonly flights: store.Table<FlightId, Flight> = store.Table(),
  pub readonly closures: store.Table<Name, Closure> = store.Table(),
}

pub State is store.Tables

pub const database = saved_state.Database<State>.new()

pub fn State.new() -> State { State {} }

pub State is saved_state.Stored {
  fn rules(before: State, after: State, edit tx: saved_state.Tx) {
    // These cover every change that the server makes, including any that's added later.
    proved require if before.is_safe() { after.is_safe() }

    // A flight that has departed may be removed, but it's never altered.
    proved require every id: FlightId {
      if before.flights.row(id) is some(was) and after.flights.row(id) is some(now) {
        now == was or tx.now.seconds() < was.departs
      }
    }

    // A closure may be removed, but it never shrinks.
    proved require every name: Name {
      if before.closures.row(name) is some(was) and after.closures.row(name) is some(now) {
        now.covers(was)
      }
    }
  }
}

// **Safety.** Every two filed flights keep their separation, and none enters closed airspace.
pub spec fn State.is_safe(self) -> Bool {
  every id: FlightId {
    if @flights.row(id) is some(flight) {
      (every other_id: FlightId {
        if other_id != id and @flights.row(other_id) is some(other) {
          are_separated(flight, 0, other)
        }
      })
        and every name: Name {
          if @closures.row(name) is some(closure) { closures.stays_out(flight, 0, closure) }
        }
    }
  }
}

pub proof fn an_empty_field_is_safe() { claim State {}.is_safe() }

// The flight, `delay` seconds late, conflicts with nothing that's on file.
pub spec fn State.is_clear_for(self, flight: Flight, delay: Delay) -> Bool {
  (every id: FlightId {
    if @flights.row(id) is some(other) { are_separated(flight, delay, other) }
  })
    and every name: Name {
      if @closures.row(name) is some(closure) { closures.stays_out(flight, delay, closure) }
    }
}

pub fn State.obstacles(self) -> List<Obstacle> {
  claim every flight: Flight {
    every delay: Delay {
      airspace.avoids_all(flight, delay, result) == @is_clear_for(flight, delay)
    }
  }

  filed = @flights.all().to_list().map(((id, flight)) => Obstacle.flight(id, flight))
  closed = @closures.all().to_list().map(((name, closure)) => Obstacle.closure(name, closure))
  filed + closed
}

spec fn State.is_stale(self, team: Name, draft: Draft) -> Bool {
  draft.original is not none and @flights.row((team, draft.name)) != draft.original
}

pub spec fn State.has_stale(self, team: Name, series: Series) -> Bool {
  any draft in series.drafts { @is_stale(team, draft) }
}

fn State.check_originals(self, team: Name, series: Series, now: Int) fails Refusal | Stale {
  claim if @has_stale(team, series) {
    fails Stale { .. }
  } else if series.has_departed_original(now) {
    fails Refusal(:departed)
  } else {
    succeeds
  }

  // The one that's named is the first in the draft.
  claim if fails Stale { flight: named } {
    any i, first in series.drafts {
      named == (team, first.name)
        and @is_stale(team, first)
        and every earlier in 0..i { not @is_stale(team, series.drafts[earlier]) }
    }
  }

  for draft in series.drafts {
    original = draft.original else continue
    id = (team, draft.name)
    if @flights.get(id) != original { fail Stale { flight: id } }
  }

  series.check_not_departed(now)
}

// The field that a series has to fit into. The copy shares its rows with this one.
pub fn State.without_originals(self, team: Name, series: Series) -> State {
  // Other claims call this, and so rely on its returning.
  claim never panics
  claim terminates

  // It leaves out the originals of the series' amendments, and nothing else.
  claim every id: FlightId {
    result.flights.row(id)
      == if id.0 == team and series.amends(id.1) { none } else { @flights.row(id) }
  }

  claim identical(result.closures, @closures)
  claim if @is_safe() { result.is_safe() }

  // Each of them gives up its share of the quota.
  claim if not @has_stale(team, series) {
    result.flights.count_in(:under(team))
      == @flights.count_in(:under(team)) - series.drafts.count(draft => draft.original is not none)
  }

  var rest = copy self
  for draft in series.drafts {
    if draft.original is not none { rest.flights.remove((team, draft.name)) }
  }

  rest
}

pub fn State.obstacles_for(self, team: Name, series: Series, now: Int) -> List<Obstacle>
    fails Refusal | Stale {
  claim succeeds == not (@has_stale(team, series) or series.has_departed_original(now))
  claim if succeeds { result == @without_originals(team, series).obstacles() }

  @check_originals(team, series, now)
  @without_originals(team, series).obstacles()
}

// Replaces each of the series' originals and files each of its new flights, or changes nothing.
// `began` is when the commit's turn came. Its checks can take many seconds from then.
pub fn State.commit(edit self, team: Name, series: Series, began: Int) fails Refusal | Stale {
  claim if (old self).is_safe() { @is_safe() }

  // **Whole or not at all.** A refusal changes nothing. Otherwise each flight is filed as it was
  // drafted, and nothing else changes.
  claim if fails { identical(self, old self) }
  claim if succeeds {
    every draft in series.drafts { @flights.row((team, draft.name)) == draft.flight }
  }

  claim every id: FlightId {
    if not series.drafts.any(draft => id == (team, draft.name)) {
      @flights.row(id) == (old @flights).row(id)
    }
  }

  claim identical(@closures, old @closures)

  // This series is checked against this field, and then the clock is read again. If it passed, it's
  // only refused for an original that has departed by then.
  claim before State.check_series(field, checked_team, checked, now) {
    identical(field, old self) and checked_team == team and checked == series and now == began
  }

  claim after State.check_series(_, _, _, _) returned _ { Clock.now called }
  claim succeeds
    == (State.check_series(_, _, _, _) returned _
      and last Clock.now returned time
      and not series.has_departed_original(time.seconds()))

  // **Only my team, in time.** A filed flight is only altered by its own team, before it departs,
  // and by an amendment that copied this very version.
  claim every id: FlightId {
    if (old @flights).row(id) is some(was) and @flights.row(id) != was {
      id.0 == team
        and began < was.departs
        and any draft in series.drafts { draft.name == id.1 and draft.original == was }
    }
  }

  // **However long the checks take.** A filed flight is only replaced if the clock, when it was
  // read after them, hadn't reached its departure.
  claim every id: FlightId {
    if (old @flights).row(id) is some(was) and @flights.row(id) != was {
      last Clock.now returned time and time.seconds() < was.departs
    }
  }

  // A new flight never replaces one that's on file.
  claim every id: FlightId {
    if (old @flights).row(id) is some(was) and not (id.0 == team and series.amends(id.1)) {
      @flights.row(id) == was
    }
  }

  // An amendment never brings back a flight that's gone.
  claim every name: Name {
    if series.amends(name) and (old @flights).row((team, name)) is none {
      @flights.row((team, name)) is none
    }
  }

  @check_series(team, series, began)
  series.check_not_departed(Clock.now().seconds())
  @put_series(team, series)
}

// The series' new flights have free names, and fit in the team's quota. An amendment takes over its
// original's name and share.
pub spec fn State.has_room_for(self, team: Name, series: Series) -> Bool {
  added = series.drafts.size - series.drafts.count(draft => draft.original is not none)
  @flights.count_in(:under(team)) + added <= 1_000 and every draft in series.drafts {
    draft.original is not none or @flights.row((team, draft.name)) is none
  }
}

// Decides whether the series may be filed, and if not, which reason it's given.
pub fn State.check_series(self, team: Name, series: Series, now: Int) fails Refusal | Stale {
  // **Acceptance.** The originals are judged first. Then there has to be room for the series, and
  // no flight may depart in the past, or conflict with anything but the originals.
  spec others = @without_originals(team, series)
  claim if @has_stale(team, series) {
    fails Stale { .. }
  } else if series.has_departed_original(now) {
    fails Refusal(:departed)
  } else {
    succeeds
      == (@has_room_for(team, series) and series.is_separated() and every draft in series.drafts {
        draft.flight.departs >= now and others.is_clear_for(draft.flight, 0)
      })
  }

  // A series is only refused for a conflict if it has one.
  claim if fails Refusal(:conflict) {
    any draft in series.drafts { not others.is_clear_for(draft.flight, 0) }
  }

  claim if fails Refusal(:self_conflict) { not series.is_separated() }

  @check_originals(team, series, now)
  (rest, drafts) = (@without_originals(team, series), series.drafts)
  if drafts.any(draft => rest.flights.has((team, draft.name))) { fail Refusal.exists }
  if rest.flights.count_under(team) + drafts.size > max_flights_per_team { fail Refusal.too_many }
  if drafts.any(draft => draft.flight.departs < now) { fail Refusal.past }
  if series.has_self_conflict() { fail Refusal.self_conflict }

  obstacles = rest.obstacles()
  if drafts.any(draft => obstacles.any(obstacle => obstacle.blocks(draft.flight, 0))) {
    fail Refusal.conflict
  }

  prove every draft in drafts { airspace.avoids_all(draft.flight, 0, obstacles) }
}

// Files a series that has passed its checks, in place of its originals.
fn State.put_series(edit self, team: Name, series: Series) {
  spec others = (old self).without_originals(team, series)
  proved require series.is_separated()
  proved require every draft in series.drafts { others.is_clear_for(draft.flight, 0) }

  self = @without_originals(team, series)
  drafts = series.drafts
  for done, draft in drafts {
    invariant if (old self).is_safe() { @is_safe() }
    invariant every i in done..drafts.size { @is_clear_for(drafts[i].flight, 0) }
    invariant every i in 0..done { @flights.row((team, drafts[i].name)) == drafts[i].flight }
    invariant every id: FlightId {
      if not drafts.any(other => id == (team, other.name)) {
        @flights.row(id) == others.flights.row(id)
      }
    }

    @add_flight((team, draft.name), draft.flight)
  }
}

fn State.add_flight(edit self, id: FlightId, flight: Flight) {
  proved require @is_clear_for(flight, 0)
  claim if (old self).is_safe() { @is_safe() }
  claim every next: Flight {
    if (old self).is_clear_for(next, 0) and are_separated(next, 0, flight) {
      @is_clear_for(next, 0)
    }
  }

  prove every other: Flight {
    are_separated(flight, 0, other) == are_separated(other, 0, flight)
  } by {
    separation.is_mutual(flight, other)
  }

  @flights.insert(id, flight)
}

pub fn State.cancel(edit self, caller: Name, id: FlightId, now: Int, is_grounded: Bool = false)
    fails Refusal {
  claim if (old self).is_safe() { @is_safe() }

  // It removes the flight that was named, and nothing else.
  claim if succeeds {
    @flights.row(id) is none
      and @flights.differs_only_at(old @flights, id)
      and identical(@closures, old @closures)
  } else {
    identical(self, old self)
  }

  // A team can't cancel another's flight, or one that has departed.
  claim every other: FlightId {
    if caller != "manager"
        and (old @flights).row(other) is some(flight)
        and (other.0 != caller or flight.departs <= now) {
      @flights.row(other) == flight
    }
  }

  // But it can cancel its own until then. The manager can cancel any that isn't in the air, and is
  // the only one who can say that a flight is grounded.
  claim succeeds
    == ((old @flights).row(id) is some(named)
      and if caller == "manager" {
        is_grounded or now < named.departs or now > named.lands()
      } else {
        not is_grounded and caller == id.0 and now < named.departs
      })

  // **In the air.** A flight that has left and isn't past its last waypoint stays on file, unless
  // the manager has said that this very flight is grounded.
  claim every other: FlightId {
    if (old @flights).row(other) is some(flown)
        and flown.departs <= now
        and (any waypoint in flown.plan.waypoints { now <= flown.departs + waypoint.at }) {
      @flights.row(other) == flown or (caller == "manager" and is_grounded and other == id)
    }
  }

  flight = @flights.get(id) else fail Refusal.missing
  if caller != manager {
    if caller != id.0 or is_grounded { fail Refusal.forbidden }
    if flight.departs <= now { fail Refusal.departed }
  }

  if flight.departs <= now <= flight.lands() and not is_grounded { fail Refusal.airborne }
  @flights.remove(id)
}

// **First in the way.** This filed flight enters the closure. Any other enters it later, or at the
// same instant and with a later name.
spec fn State.is_first_in_way(self, id: FlightId, closure: Closure) -> Bool {
  flight = @flights.row(id) else return false
  first = closures.entry(flight, 0, closure) else return false
  not closures.stays_out(flight, 0, closure) and every other_id: FlightId {
    if @flights.row(other_id) is some(other) and closures.entry(other, 0, closure) is some(time) {
      first.instant().is_no_later_than(time.instant())
        and (id <= other_id or not time.instant().is_no_later_than(first.instant()))
    }
  }
}

pub fn State.close(edit self, caller: Name, name: Name, closure: Closure) fails Refusal | Occupied {
  claim if (old self).is_safe() { @is_safe() }
  claim if caller != "manager" { fails :forbidden }

  // The manager can close any box that there's room for, unless a filed flight is in the way.
  claim succeeds
    == (caller == "manager"
      and (old @closures).row(name) is none
      and (old @closures).size() < 1_000
      and every id: FlightId {
        if (old @flights).row(id) is some(flight) { closures.stays_out(flight, 0, closure) }
      })

  claim if fails Occupied { flight: id } { @is_first_in_way(id, closure) }

  // It adds this closure, and changes nothing else.
  claim if succeeds {
    @closures.row(name) == closure
      and @closures.differs_only_at(old @closures, name)
      and identical(@flights, old @flights)
  } else {
    identical(self, old self)
  }

  if caller != manager { fail Refusal.forbidden }
  if @closures.has(name) { fail Refusal.exists }
  if @closures.size() >= max_closures { fail Refusal.too_many }
  @check_unoccupied(closure)
  @closures.insert(name, closure)
}

// Moves a closure's end to `until`, unless that's earlier or a filed flight is in the way.
pub fn State.extend(edit self, caller: Name, name: Name, until: Time) fails Refusal | Occupied {
  claim if (old self).is_safe() { @is_safe() }

  // Only the manager can extend a closure, to any end from its present one on that leaves every
  // filed flight outside.
  claim if caller != "manager" {
    fails Refusal(:forbidden)
  } else if (old @closures).row(name) is some(was) {
    if until < was.until {
      fails Refusal(:earlier)
    } else if until == was.until {
      succeeds and identical(self, old self)
    } else {
      extended = Closure { from: was.from, until, low: was.low, high: was.high }
      if fails Occupied { flight: id } {
        @is_first_in_way(id, extended)
      } else {
        succeeds and @closures.row(name) == extended
      }
    }
  } else {
    fails Refusal(:missing)
  }

  // It changes nothing else, and takes no more room.
  claim if succeeds {
    @closures.differs_only_at(old @closures, name)
      and @closures.size() == (old @closures).size()
      and identical(@flights, old @flights)
  } else {
    identical(self, old self)
  }

  // **Nothing opens.** Whatever the reply, each place is still closed whenever it was before.
  claim every other: Name {
    if (old @closures).row(other) is some(was) {
      @closures.row(other) is some(kept) and kept.covers(was)
    }
  }

  if caller != manager { fail Refusal.forbidden }
  closure = @closures.get(name) else fail Refusal.missing
  if until < closure.until { fail Refusal.earlier }
  if until == closure.until { return }

  extended = Closure { ..closure, until }
  @check_unoccupied(extended)
  @closures.put(name, extended)
}

fn State.check_unoccupied(self, closure: Closure) fails Occupied {
  claim succeeds == every id: FlightId {
    if @flights.row(id) is some(flight) { closures.stays_out(flight, 0, closure) }
  }

  claim if fails Occupied { flight: id } { @is_first_in_way(id, closure) }

  filed = @flights.all().to_list()
  entries = filed.map(((_, flight)) => closures.entry(flight, 0, closure))
  if instants.find_earliest(entries) is some(first) { fail Occupied { flight: filed[first].0 } }
}

pub fn State.reopen(edit self, caller: Name, name: Name) fails Refusal {
  claim if (old self).is_safe() { @is_safe() }
  claim if caller != "manager" { fails :forbidden }
  claim succeeds == (caller == "manager" and (old @closures).row(name) is not none)

  // It removes the closure that was named, and nothing else.
  claim if succeeds {
    @closures.row(name) is none
      and @closures.differs_only_at(old @closures, name)
      and identical(@flights, old @flights)
  } else {
    identical(self, old self)
  }

  if caller != manager { fail Refusal.forbidden }
  if not @closures.has(name) { fail Refusal.missing }
  @closures.remove(name)
}

pub fn State.remove_expired(edit self, now: Int) {
  claim if (old self).is_safe() { @is_safe() }

  // **Expiry.** What ended over a day ago is removed, and everything else stays as it was.
  claim every id: FlightId {
    was = (old @flights).row(id)
    has_expired = was is some(flight) and now - flight.lands() > 24 * 60 * 60
    @flights.row(id) == if has_expired { none } else { was }
  }

  claim every name: Name {
    was = (old @closures).row(name)
    has_expired = was is some(closure) and now - closure.until > 24 * 60 * 60
    @closures.row(name) == if has_expired { none } else { was }
  }

  for (id, flight) in @flights.all().to_list() {
    if flight.lands() + retention < now { @flights.remove(id) }
  }

  for (name, closure) in @closures.all().to_list() {
    if closure.until + retention < now { @closures.remove(name) }
  }
}
