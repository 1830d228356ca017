import ./samples { Digit, SmallClosure, SmallFlight, crane, flight, hover, point }
import ./units { day, last_time }

fn entry_ms(flown: Flight, delay: Delay, closure: Closure) -> Int? {
  entry(flown, delay, closure).map(time => time.ms())
}

test "a leg that crosses a box enters it, though both of its waypoints are outside" {
  expect entry_ms(flight(0, [(0, 0, 0, 30), (1, 100, 0, 30)]), 0, crane(0, 60)) == 400
  expect entry_ms(flight(0, [(0, 100, 0, 30), (1, 0, 0, 30)], drift: 5), 0, crane(0, 60)) == 350
}

test "a leg may pass a corner, but not touch it" {
  expect entry_ms(flight(0, [(0, 20, -9, 30), (4, 60, 31, 30)]), 0, crane(0, 60)) is none
  expect entry_ms(flight(0, [(0, 20, -10, 30), (4, 60, 30, 30)]), 0, crane(0, 60)) == 2000
}

test "a hover enters a box if it could drift into it" {
  expect entry_ms(hover(0, 10, 37, drift: 2), 0, crane(5, 60)) is none
  expect entry_ms(hover(0, 10, 37, drift: 3), 0, crane(5, 60)) == 5000
}

test "a box is only closed from its first instant to its last" {
  crossing = flight(0, [(0, 0, 0, 30), (10, 100, 0, 30)])
  expect entry_ms(crossing, each(13, 27), crane(20, 30)) is none
  expect entry_ms(crossing, 14, crane(20, 30)) == 20_000
  expect entry_ms(crossing, 26, crane(20, 30)) == 30_000
}

test "the longest and latest leg doesn't overflow" {
  longest =
    flight(last_time - day, [(0, -10_000, -10_000, 0), (day, 10_000, 10_000, 10_000)], drift: 1000)
  box = Closure {
    from: 0,
    until: last_time,
    low: point(1000, 1000, 0),
    high: point(10_000, 10_000, 10_000),
  }

  expect entry_ms(longest, 0, box) == (last_time - day / 2) * 1000
}

// How far the sampled position is outside the box, along the axis on which that's furthest.
fn sampled_clearance(flown: Flight, closure: Closure, seconds: F64) -> F64? {
  [x, y, z] = try samples.sampled_position(flown, seconds)
  (low, high) = (closure.low, closure.high)
  gaps = [
    F64(low.x) - x,
    F64(low.y) - y,
    F64(low.z) - z,
    x - F64(high.x),
    y - F64(high.y),
    z - F64(high.z),
  ]
  gaps.max_by(gap => gap)
}

// The aircraft moves at most 0.9 cm along an axis in a millisecond.
test "the first entry agrees with sampling the path" (
  small: SmallFlight,
  delay: Digit,
  box: SmallClosure,
) {
  (flown, closure) = (small.flight(), box.closure())
  entered = entry_ms(flown, delay, closure)
  for ms in closure.from * 1000..=closure.until * 1000 by 125 {
    clearance = sampled_clearance(flown, closure, F64(ms - delay * 1000) / 1000.0) else continue
    if clearance < F64(flown.plan.drift) - 0.000001 {
      expect entered is some(first) and first <= ms
    }
  }

  first = entered else return
  expect closure.from * 1000 <= first <= closure.until * 1000
  expect sampled_clearance(flown, closure, F64(first - delay * 1000) / 1000.0) is some(clearance)
    and clearance <= F64(flown.plan.drift) + 0.9
}
