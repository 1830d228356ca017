// Copies filed flights into a draft, to be amended. Nothing on file changes until the commit.
import ./names { FlightId, Name }
import ./refusal { Refusal }
import ./series { Draft, Series }
import ./state { State }

spec fn is_copy_of(field: State, id: FlightId, draft: Draft) -> Bool {
  draft.name == id.1 and draft.original == field.flights.row(id) and draft.original == draft.flight
}

// The flight at `ids[index]` may join the draft, once those before it have.
spec fn can_amend(
  field: State,
  team: Name,
  drafted: [Draft],
  ids: [FlightId],
  index: Int,
  now: Int,
) -> Bool {
  id = ids.get(index) else return false
  flight = field.flights.row(id) else return false
  id.0 == team
    and now < flight.departs
    and (every draft in drafted { draft.name != id.1 })
    and (every earlier in 0..index { ids[earlier].1 != id.1 })
    and drafted.size + index < 100
}

// Returns the series with an amendment of each of these filed flights at its end.
pub fn added_to(take series: Series, field: State, team: Name, ids: [FlightId], now: Int) -> Series
    fails Refusal {
  spec drafted = (old series).drafts

  // Each is copied as it's filed, in the order given.
  claim if succeeds {
    result.drafts.size == drafted.size + ids.size
      and (every i, was in drafted { result.drafts[i] == was })
      and every i, id in ids { is_copy_of(field, id, result.drafts[drafted.size + i]) }
  }

  // That's allowed for just the team's own flights that haven't departed, if they fit in the draft.
  claim succeeds == every i in 0..ids.size { can_amend(field, team, drafted, ids, i, now) }

  for done, id in ids {
    invariant series.drafts.size == drafted.size + done
    invariant every i in 0..done { is_copy_of(field, ids[i], series.drafts[drafted.size + i]) }
    invariant every i in 0..done { can_amend(field, team, drafted, ids, i, now) }

    flight = field.flights.get(id) else fail Refusal.missing
    if id.0 != team { fail Refusal.forbidden }
    if flight.departs <= now { fail Refusal.departed }
    series.add(Draft { name: id.1, flight, original: flight })
  }

  series
}
