// The filed flights that a series' amendments copied, which that series doesn't have to clear.
part of state

spec fn State.is_stale(self, team: Name, draft: Draft) -> Bool {
  draft.original is not none and @flights.row((team, draft.name)) != draft.original
}

pub spec fn State.has_stale(self, team: Name, series: Series) -> Bool {
  any draft in series.drafts { @is_stale(team, draft) }
}

fn State.check_originals(self, team: Name, series: Series, now: Int) fails Refusal | Stale {
  claim if @has_stale(team, series) {
    fails Stale { .. }
  } else if series.has_departed_original(now) {
    fails Refusal(:departed)
  } else {
    succeeds
  }

  // The one that's named is the first in the draft.
  claim if fails Stale { flight: named } {
    any i, first in series.drafts {
      named == (team, first.name)
        and @is_stale(team, first)
        and every earlier in 0..i { not @is_stale(team, series.drafts[earlier]) }
    }
  }

  for draft in series.drafts {
    original = draft.original else continue
    id = (team, draft.name)
    if @flights.get(id) != original { fail Stale { flight: id } }
  }

  series.check_not_departed(now)
}

// The field that a series has to fit into. The copy shares its rows with this one.
pub fn State.without_originals(self, team: Name, series: Series) -> State {
  // It leaves out the originals of the series' amendments, and nothing else.
  claim every id: FlightId {
    result.flights.row(id)
      == if id.0 == team and series.amends(id.1) { none } else { @flights.row(id) }
  }

  claim identical(result.closures, @closures)
  claim if @is_safe() { result.is_safe() }

  // Each of them gives up its share of the quota.
  claim if not @has_stale(team, series) {
    result.flights.count_in(:under(team))
      == @flights.count_in(:under(team)) - series.drafts.count(draft => draft.original is not none)
  }

  var rest = copy self
  for draft in series.drafts {
    if draft.original is not none { rest.flights.remove((team, draft.name)) }
  }

  rest
}

pub fn State.obstacles_for(self, team: Name, series: Series, now: Int) -> List<Obstacle>
    fails Refusal | Stale {
  claim succeeds == not (@has_stale(team, series) or series.has_departed_original(now))
  claim if succeeds { result == @without_originals(team, series).obstacles() }

  @check_originals(team, series, now)
  @without_originals(team, series).obstacles()
}
