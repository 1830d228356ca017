// Filing a series: `check_series` decides whether it may be filed, `add_series` files it, and
// `commit` looks at the clock between the two.
part of state

const max_flights_per_team = 1_000

// Replaces each of the series' originals and files each of its new flights, or changes nothing.
// `began` is when the commit's turn came. Its checks can take many seconds from then.
pub fn State.commit(edit self, team: Name, series: Series, began: Int) fails Refusal | Stale {
  claim if (old self).is_safe() { @is_safe() }

  // **Whole or not at all.** A refusal changes nothing. Otherwise each flight is filed as it was
  // drafted, and nothing else changes.
  claim if fails { identical(self, old self) }
  claim if succeeds {
    every draft in series.drafts { @flights.row((team, draft.name)) == draft.flight }
  }

  claim every id: FlightId {
    if not series.drafts.any(draft => id == (team, draft.name)) {
      @flights.row(id) == (old @flights).row(id)
    }
  }

  claim identical(@closures, old @closures)

  // This series is checked against this field, and then the clock is read again. If it passed, it's
  // only refused for an original that has departed by then.
  claim before State.check_series(field, checked_team, checked, now) {
    identical(field, old self) and checked_team == team and checked == series and now == began
  }

  claim after State.check_series(_, _, _, _) returned _ { Clock.now called }
  claim succeeds
    == (State.check_series(_, _, _, _) returned _
      and last Clock.now returned time
      and not series.has_departed_original(time.seconds()))

  // **Only my team, in time.** A filed flight is only altered by its own team, before it departs,
  // and by an amendment that copied this very version.
  claim every id: FlightId {
    if (old @flights).row(id) is some(was) and @flights.row(id) != was {
      id.0 == team
        and began < was.departs
        and any draft in series.drafts { draft.name == id.1 and draft.original == was }
    }
  }

  // **However long the checks take.** A filed flight is only replaced if the clock, when it was
  // read after them, hadn't reached its departure.
  claim every id: FlightId {
    if (old @flights).row(id) is some(was) and @flights.row(id) != was {
      last Clock.now returned time and time.seconds() < was.departs
    }
  }

  // A new flight never replaces one that's on file.
  claim every id: FlightId {
    if (old @flights).row(id) is some(was) and not (id.0 == team and series.amends(id.1)) {
      @flights.row(id) == was
    }
  }

  // An amendment never brings back a flight that's gone.
  claim every name: Name {
    if series.amends(name) and (old @flights).row((team, name)) is none {
      @flights.row((team, name)) is none
    }
  }

  @check_series(team, series, began)
  series.check_not_departed(Clock.now().seconds())
  self = @without_originals(team, series)
  @add_series(team, series)
}

// The series' new flights have free names, and fit in the team's quota. An amendment takes over its
// original's name and share.
pub spec fn State.has_room_for(self, team: Name, series: Series) -> Bool {
  added = series.drafts.size - series.drafts.count(draft => draft.original is not none)
  @flights.count_in(:under(team)) + added <= 1_000 and every draft in series.drafts {
    draft.original is not none or @flights.row((team, draft.name)) is none
  }
}

// Decides whether the series may be filed, and if not, which reason it's given.
pub fn State.check_series(self, team: Name, series: Series, now: Int) fails Refusal | Stale {
  // **Acceptance.** The originals are judged first. Then there has to be room for the series, and
  // no flight may depart in the past, or conflict with anything but the originals.
  spec others = @without_originals(team, series)
  claim if @has_stale(team, series) {
    fails Stale { .. }
  } else if series.has_departed_original(now) {
    fails Refusal(:departed)
  } else {
    succeeds
      == (@has_room_for(team, series) and series.is_separated() and every draft in series.drafts {
        draft.flight.departs >= now and others.is_clear_for(draft.flight, 0)
      })
  }

  // A series is only refused for a conflict if it has one.
  claim if fails Refusal(:conflict) {
    any draft in series.drafts { not others.is_clear_for(draft.flight, 0) }
  }

  claim if fails Refusal(:self_conflict) { not series.is_separated() }

  @check_originals(team, series, now)
  (rest, drafts) = (@without_originals(team, series), series.drafts)
  if drafts.any(draft => rest.flights.has((team, draft.name))) { fail Refusal.exists }
  if rest.flights.count_under(team) + drafts.size > max_flights_per_team { fail Refusal.too_many }
  if drafts.any(draft => draft.flight.departs < now) { fail Refusal.past }
  if series.has_self_conflict() { fail Refusal.self_conflict }

  obstacles = rest.obstacles()
  if drafts.any(draft => obstacles.any(obstacle => obstacle.blocks(draft.flight, 0))) {
    fail Refusal.conflict
  }
}

fn State.add_series(edit self, team: Name, series: Series) {
  proved require series.is_separated()
  proved require every draft in series.drafts { @is_clear_for(draft.flight, 0) }

  drafts = series.drafts
  for done, draft in drafts {
    invariant if (old self).is_safe() { @is_safe() }
    invariant every i in done..drafts.size { @is_clear_for(drafts[i].flight, 0) }
    invariant every i in 0..done { @flights.row((team, drafts[i].name)) == drafts[i].flight }
    invariant every id: FlightId {
      if not drafts.any(other => id == (team, other.name)) {
        @flights.row(id) == (old @flights).row(id)
      }
    }

    @add_flight((team, draft.name), draft.flight)
  }
}

fn State.add_flight(edit self, id: FlightId, flight: Flight) {
  proved require @is_clear_for(flight, 0)
  claim if (old self).is_safe() { @is_safe() }
  claim every next: Flight {
    if (old self).is_clear_for(next, 0) and are_separated(next, 0, flight) {
      @is_clear_for(next, 0)
    }
  }

  prove every other: Flight {
    are_separated(flight, 0, other) == are_separated(other, 0, flight)
  } by {
    separation.is_mutual(flight, other)
  }

  @flights.insert(id, flight)
}
