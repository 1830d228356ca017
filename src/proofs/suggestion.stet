// Why `SUGGEST`, `DELAY` and `COMMIT` agree. These functions make the calls that a session does, on
// a field that doesn't change meanwhile. They're only here to be proved, and the server never runs
// them. They end with the commit's checks, and `State.commit` claims what follows from those.
part of session

import ../airspace { Obstacle }
import ../flights { Flight }
import ../refusal { Stale }
import ../separation { are_separated }

// **A suggestion can be committed.** The commit may come at any time after the search.
pub fn take_suggestion(
  field: State,
  team: Name,
  take series: Series,
  window: Delay,
  searched_at: Int,
  committed_at: Int,
) fails Refusal | Stale {
  claim succeeds
    or fails Refusal(:exists | :too_many | :past)
    or (fails Refusal(:departed) and (old series).has_departed_original(committed_at))
  claim if field.has_room_for(team, old series) and committed_at == searched_at { succeeds }

  obstacles = field.obstacles_for(team, series, searched_at) catch _ { return }
  suggested = delays.earliest(series, window, obstacles, searched_at) catch _ { return }
  series.delay(suggested)
  proof a_moved_series_has_the_same_field(field, team, old series, suggested, series)
  proof a_moved_series_is_as_searched(
    field.without_originals(team, old series),
    obstacles,
    old series,
    suggested,
    series,
  )
  field.check_series(team, series, committed_at)
}

// **No smaller delay can.** And if the search found none, no delay in the window can. Returns
// whether the series passed its checks.
pub fn take_less_than_suggested(
  field: State,
  team: Name,
  take series: Series,
  window: Delay,
  tried: Delay,
  now: Int,
) -> Bool {
  require tried <= window
  claim not result

  obstacles = field.obstacles_for(team, series, now) catch _ { return false }
  suggested: Int = delays.earliest(series, window, obstacles, now) catch _ { window + 1 }
  if tried >= suggested { return false }
  series.delay(tried) catch _ { return false }
  proof a_moved_series_has_the_same_field(field, team, old series, tried, series)
  proof a_moved_series_is_as_searched(
    field.without_originals(team, old series),
    obstacles,
    old series,
    tried,
    series,
  )
  field.check_series(team, series, now) catch _ { return false }
  true
}

proof fn a_moved_series_has_the_same_field(
  field: State,
  team: Name,
  series: Series,
  delay: Delay,
  moved: Series,
) {
  require moved.is_delayed_from(series, delay), not field.has_stale(team, series)

  spec searched = field.without_originals(team, series)
  spec entered = field.without_originals(team, moved)
  claim not field.has_stale(team, moved)
  claim every now: Int {
    moved.has_departed_original(now) == series.has_departed_original(now)
  }

  claim field.has_room_for(team, moved) == field.has_room_for(team, series)
  claim every flight: Flight {
    entered.is_clear_for(flight, 0) == searched.is_clear_for(flight, 0)
  }
}

proof fn a_moved_series_is_as_searched(
  field: State,
  obstacles: [Obstacle],
  series: Series,
  delay: Delay,
  moved: Series,
) {
  require obstacles == field.obstacles(), moved.is_delayed_from(series, delay)

  spec drafted = series.drafts
  spec late = moved.drafts
  claim moved.is_separated() == series.is_separated()
  claim every i in 0..late.size {
    field.is_clear_for(late[i].flight, 0)
      == airspace.avoids_all(drafted[i].flight, delay, obstacles)
  } by {
    prove every obstacle in obstacles {
      airspace.avoids(late[i].flight, 0, obstacle)
        == airspace.avoids(drafted[i].flight, delay, obstacle)
    } by {
      delays.a_moved_flight_is_as_searched(drafted[i].flight, delay, late[i].flight, obstacle)
    }
  }

  prove every i in 0..late.size {
    every j in 0..i {
      are_separated(late[i].flight, 0, late[j].flight)
        == are_separated(drafted[i].flight, 0, drafted[j].flight)
    }
  } by {
    separation.a_shared_delay_changes_nothing(
      drafted[i].flight,
      drafted[j].flight,
      delay,
      late[i].flight,
      late[j].flight,
    )
  }
}
