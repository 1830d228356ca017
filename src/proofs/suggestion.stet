// Why `SUGGEST`, `DELAY` and `COMMIT` agree. These functions make the calls that a session does, on
// a field that doesn't change meanwhile. They're only here to be proved, and the server never runs
// them.
part of session

import ../airspace { Obstacle }
import ../separation { are_separated }

// **A suggestion can be committed.** The commit may come at any time after the search.
pub fn take_suggestion(
  edit field: State,
  team: Name,
  take series: Series,
  window: Delay,
  searched_at: Int,
  committed_at: Int,
) fails Refusal {
  claim succeeds or fails :exists or fails :too_many or fails :past
  claim if (old field).has_room_for(team, old series) and committed_at == searched_at { succeeds }

  obstacles = field.obstacles()
  suggested = delays.earliest(series, window, obstacles, searched_at) catch _ { return }
  series.delay(suggested)
  proof a_moved_series_is_as_searched(field, obstacles, old series, suggested, series)
  field.file(team, series, committed_at)
}

// **No smaller delay can.** And if the search found none, no delay in the window can. Returns
// whether the series was filed.
pub fn take_less_than_suggested(
  edit field: State,
  team: Name,
  take series: Series,
  window: Delay,
  tried: Delay,
  now: Int,
) -> Bool {
  require tried <= window
  claim not result

  obstacles = field.obstacles()
  suggested: Int = delays.earliest(series, window, obstacles, now) catch _ { window + 1 }
  if tried >= suggested { return false }
  series.delay(tried) catch _ { return false }
  proof a_moved_series_is_as_searched(field, obstacles, old series, tried, series)
  field.file(team, series, now) catch _ { return false }
  true
}

proof fn a_moved_series_is_as_searched(
  field: State,
  obstacles: [Obstacle],
  series: Series,
  delay: Delay,
  moved: Series,
) {
  require obstacles == field.obstacles(), moved.is_delayed_from(series, delay)

  spec drafted = series.drafts
  spec late = moved.drafts
  claim moved.is_separated() == series.is_separated()
  claim every i in 0..late.size {
    field.is_clear_for(late[i].flight, 0)
      == airspace.avoids_all(drafted[i].flight, delay, obstacles)
  } by {
    prove every obstacle in obstacles {
      airspace.avoids(late[i].flight, 0, obstacle)
        == airspace.avoids(drafted[i].flight, delay, obstacle)
    } by {
      delays.a_moved_flight_is_as_searched(drafted[i].flight, delay, late[i].flight, obstacle)
    }
  }

  prove every i in 0..late.size {
    every j in 0..i {
      are_separated(late[i].flight, 0, late[j].flight)
        == are_separated(drafted[i].flight, 0, drafted[j].flight)
    }
  } by {
    separation.a_shared_delay_changes_nothing(
      drafted[i].flight,
      drafted[j].flight,
      delay,
      late[i].flight,
      late[j].flight,
    )
  }
}
