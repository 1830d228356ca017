// Searches for the earliest clear departure of a whole series.
import ./airspace { Obstacle, avoids, avoids_all }
import ./flights { Delay, Flight }
import ./refusal { Refusal }
import ./series { Series }

// With this delay, the flight neither departs before `now` nor conflicts with an obstacle.
spec fn can_fly(flight: Flight, delay: Delay, obstacles: [Obstacle], now: Int) -> Bool {
  flight.departs + delay >= now and avoids_all(flight, delay, obstacles)
}

pub spec fn is_clear(series: Series, delay: Delay, obstacles: [Obstacle], now: Int) -> Bool {
  every draft in series.drafts { can_fly(draft.flight, delay, obstacles, now) }
}

pub fn earliest(series: Series, window: Delay, obstacles: [Obstacle], now: Int) -> Delay
    fails Refusal {
  // **Suggestion.** It's the smallest clear whole number of seconds in the window.
  claim if succeeds {
    result <= window
      and series.is_separated()
      and is_clear(series, result, obstacles, now)
      and every sooner in 0..result { not is_clear(series, sooner, obstacles, now) }
  }

  // There's always a suggestion if one would do.
  claim if fails and series.is_separated() and series.can_delay(window) {
    every delay in 0..=window { not is_clear(series, delay, obstacles, now) }
  }

  // A refusal gives the right reason.
  claim (fails :bad_time) == not series.can_delay(window)
  claim (fails :self_conflict) == (series.can_delay(window) and not series.is_separated())

  if not series.can_delay(window) { fail Refusal.bad_time }
  if series.has_self_conflict() { fail Refusal.self_conflict }

  // Waiting for one obstacle can run into another, so go round until none of them moves the delay.
  var delay: Delay = 0
  loop {
    invariant every sooner in 0..delay { not is_clear(series, sooner, obstacles, now) }

    tried = delay
    for done, draft in series.drafts {
      invariant tried <= delay <= window
      invariant if delay == tried {
        every i in 0..done { can_fly(series.drafts[i].flight, delay, obstacles, now) }
      }

      delay = wait_for_each(draft.flight, delay, window, obstacles, now) else fail Refusal.blocked
    }

    if delay == tried { return delay }
  }
}

// Raises the delay until the departure isn't past, and then until each obstacle in turn is out of
// the way. Returns none if that leaves the window.
fn wait_for_each(
  flight: Flight,
  from: Delay,
  window: Delay,
  obstacles: [Obstacle],
  now: Int,
) -> Delay? {
  claim if result is some(delay) { from <= delay <= window }
  claim if result == from { can_fly(flight, from, obstacles, now) }
  claim every skipped in from..=window {
    if can_fly(flight, skipped, obstacles, now) { result is some(delay) and delay <= skipped }
  }

  soonest = max(from, now - flight.departs)
  if soonest > window { return none }
  var delay: Delay = soonest
  for obstacle in obstacles {
    invariant every skipped in soonest..delay { not avoids_all(flight, skipped, obstacles) }

    delay = try wait_for(obstacle, flight, delay, window)
  }

  delay
}

fn wait_for(obstacle: Obstacle, flight: Flight, from: Delay, window: Delay) -> Delay? {
  require from <= window
  claim if result is some(delay) { from <= delay <= window and avoids(flight, delay, obstacle) }
  claim every skipped in from..=window {
    if avoids(flight, skipped, obstacle) { result is some(delay) and delay <= skipped }
  }

  var delay = from
  while obstacle.first_blocked_leg(flight, delay) is some(leg) {
    invariant every skipped in from..delay { not avoids(flight, skipped, obstacle) }

    // A leg usually stays blocked for many seconds, and the others needn't be tried meanwhile.
    while obstacle.blocks_leg(flight, leg, delay) {
      if delay == window { return none }
      delay += 1
    }
  }

  delay
}

// A flight whose departure has been moved is clear of just what the search said it would be.
pub proof fn a_moved_flight_is_as_searched(
  flight: Flight,
  delay: Delay,
  moved: Flight,
  obstacle: Obstacle,
) {
  require moved.is_delayed_from(flight, delay)
  claim avoids(moved, 0, obstacle) == avoids(flight, delay, obstacle)
}
