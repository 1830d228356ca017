// Searches for the earliest clear departure of a whole series.
import ./airspace { Obstacle, avoids, avoids_all }
import ./flights { Delay, Flight }
import ./refusal { Refusal }
import ./series { Series }

// With this delay, the flight neither departs before `now` nor conflicts with an obstacle.
spec fn can_fly(flight: Flight, delay: Delay, obstacles: [Obstacle], now: Int) -> Bool {
  flight.departs + delay >= now and avoids_all(flight, delay, obstacles)
}

pub spec fn is_clear(series: Series, delay: Delay, obstacles: [Obstacle], now: Int) -> Bool {
  every draft in series.drafts { can_fly(draft.flight, delay, obstacles, now) }
}

pub fn earliest(series: Series, window: Delay, obstacles: [Obstacle], now: Int) -> Delay
    fails Refusal {
  // **Suggestion.** It's the smallest clear whole number of seconds in the window.
  claim if succeeds {
    result <= window
      and series.can_delay(result)
      and series.is_separated()
      and is_clear(series, result, obstacles, now)
      and every sooner in 0..result { not is_clear(series, sooner, obstacles, now) }
  }

  // There's always a suggestion if one would do.
  claim if fails and series.is_separated() {
    every delay in 0..=window {
      if series.can_delay(delay) { not is_clear(series, delay, obstacles, now) }
    }
  }

  // A refusal gives the right reason.
  claim if series.is_separated() { succeeds or fails :blocked } else { fails :self_conflict }

  if series.has_self_conflict() { fail Refusal.self_conflict }

  // Waiting for one obstacle can run into another, so each wait starts the checks again. A flight
  // that had to wait is the likeliest to again, so it goes to the front, and the rest of the series
  // isn't checked until it's clear.
  var queue = series.drafts.map(draft => draft.flight)
  var delay: Delay = 0, cleared: Size = 0
  while cleared < queue.size {
    invariant every sooner in 0..delay { not is_clear(series, sooner, obstacles, now) }
    invariant every flight: Flight { queue.has(flight) == series.has_flight(flight) }
    invariant every flight in queue[..cleared] { can_fly(flight, delay, obstacles, now) }

    later =
      wait_for_each(queue[cleared], series, delay, window, obstacles, now) else fail Refusal.blocked
    if later == delay {
      cleared += 1
    } else {
      queue.insert(0, queue.remove(cleared))
      delay = later
      cleared = 0
    }
  }

  if not series.can_delay(delay) { fail Refusal.blocked }
  delay
}

// Raises the delay until the flight's departure isn't past, and then until each obstacle in turn is
// out of its way. Returns none if that leaves the window.
fn wait_for_each(
  flight: Flight,
  series: Series,
  from: Delay,
  window: Delay,
  obstacles: [Obstacle],
  now: Int,
) -> Delay? {
  proved require series.has_flight(flight)
  claim if result is some(delay) { from <= delay <= window }
  claim if result == from { can_fly(flight, from, obstacles, now) }
  claim every skipped in from..=window {
    if is_clear(series, skipped, obstacles, now) { result is some(delay) and delay <= skipped }
  }

  soonest = max(from, now - flight.departs)
  if soonest > window { return none }
  var delay: Delay = soonest
  for obstacle in obstacles {
    invariant every skipped in soonest..delay { not is_clear(series, skipped, obstacles, now) }

    // What's in one flight's way is likely to be in the next one's, so the whole series waits.
    if obstacle.blocks(flight, delay) { delay = try wait_together(obstacle, series, delay, window) }
  }

  delay
}

spec fn all_avoid(series: Series, delay: Delay, obstacle: Obstacle) -> Bool {
  every draft in series.drafts { avoids(draft.flight, delay, obstacle) }
}

fn wait_together(obstacle: Obstacle, series: Series, from: Delay, window: Delay) -> Delay? {
  require from <= window
  claim if result is some(delay) {
    from <= delay <= window and all_avoid(series, delay, obstacle)
  }

  claim every skipped in from..=window {
    if all_avoid(series, skipped, obstacle) { result is some(delay) and delay <= skipped }
  }

  var delay = from
  while series.drafts.first_where(draft => obstacle.blocks(draft.flight, delay)) is some(draft) {
    invariant every skipped in from..delay { not all_avoid(series, skipped, obstacle) }

    delay = try wait_for(obstacle, draft.flight, delay, window)
  }

  delay
}

fn wait_for(obstacle: Obstacle, flight: Flight, from: Delay, window: Delay) -> Delay? {
  require from <= window
  claim if result is some(delay) { from <= delay <= window and avoids(flight, delay, obstacle) }
  claim every skipped in from..=window {
    if avoids(flight, skipped, obstacle) { result is some(delay) and delay <= skipped }
  }

  var delay = from
  while obstacle.first_blocked_leg(flight, delay) is some(leg) {
    invariant every skipped in from..delay { not avoids(flight, skipped, obstacle) }

    // A leg usually stays blocked for many seconds, and the others needn't be tried meanwhile.
    while obstacle.blocks_leg(flight, leg, delay) {
      if delay == window { return none }
      delay += 1
    }
  }

  delay
}

// A flight whose departure has been moved is clear of just what the search said it would be.
pub proof fn a_moved_flight_is_as_searched(
  flight: Flight,
  delay: Delay,
  moved: Flight,
  obstacle: Obstacle,
) {
  require moved.is_delayed_from(flight, delay)
  claim avoids(moved, 0, obstacle) == avoids(flight, delay, obstacle)
}
