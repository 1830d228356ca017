import ./samples { Digit, SmallFlight, flight, hover }

test "paths that cross between their waypoints conflict, unless one is late enough" {
  east = flight(0, [(0, -100, 0, 30), (20, 100, 0, 30)])
  north = flight(0, [(0, 0, -100, 30), (20, 0, 100, 30)])
  expect loss(east, 0, north) is some(met) and met.distance == 0 and met.time.ms() == 10_000
  expect loss(east, 1, north) is some(near) and near.distance == 707 and near.time.ms() == 10_500
  expect loss(east, 2, north) is none
}

test "the larger separation and both drifts are required, and exactly that much is enough" {
  ours = hover(0, 60, 0, separation: 10, drift: 2)
  expect loss(ours, 0, hover(0, 60, 25, separation: 20, drift: 3)) is none
  expect loss(ours, 0, hover(0, 60, 24, separation: 20, drift: 3)) is not none
  expect loss(ours, 0, hover(0, 60, 11, separation: 1)) is not none
}

test "a flight counts at the instants that it departs and lands, and not outside them" {
  theirs = hover(60, 60, 0)
  expect loss(hover(0, 10, 0), each(50, 120), theirs) is not none
  expect loss(hover(0, 10, 0), each(49, 121), theirs) is none
}

test "of two approaches that are as close to the centimeter, the earlier is given" {
  // It passes x = 0 after 10 s and 30 s.
  out_and_back = flight(0, [(0, -100, 5, 30), (20, 100, 5, 30), (40, -100, 5, 30)])
  still = hover(0, 40, 0)
  (ours, theirs) = each((out_and_back, still), (still, out_and_back))
  expect loss(ours, 0, theirs) is some(met) and met.distance == 500 and met.time.ms() == 10_000
}

fn sampled_distance(a: Flight, delay: Delay, b: Flight, seconds: F64) -> F64? {
  p = try samples.sampled_position(a, seconds - F64(delay))
  q = try samples.sampled_position(b, seconds)
  ((p[0] - q[0]).powi(2) + (p[1] - q[1]).powi(2) + (p[2] - q[2]).powi(2)).sqrt()
}

// The aircraft close by at most 3.2 cm in a millisecond, and rounding down loses under 1 cm.
test "the closest approach agrees with sampling both paths" (
  first: SmallFlight,
  delay: Digit,
  second: SmallFlight,
) {
  (a, b) = (first.flight(), second.flight())
  nearest = closest(a, delay, b)
  for step in 0..50 * 8 {
    distance = sampled_distance(a, delay, b, F64(step) / 8.0) else continue
    expect nearest is some(found) and F64(found.distance) <= distance + 0.000001
  }

  found = nearest else return
  expect sampled_distance(a, delay, b, F64(found.time.ms()) / 1000.0) is some(distance)
    and distance < F64(found.distance) + 4.2
}
