import ./units { Point, day }

fn leg(start: Int, duration: Int, from: (Int, Int, Int), to: (Int, Int, Int)) -> Leg {
  Leg {
    start,
    duration,
    from: Point { x: from.0, y: from.1, z: from.2 },
    to: Point { x: to.0, y: to.1, z: to.2 },
  }
}

// The time in milliseconds, and the distance.
fn nearest(a: Leg, b: Leg) -> (Int, Int)? {
  closest(a, b).map(approach => (approach.time.ms(), Int(approach.distance)))
}

test "aircraft that pass between two whole seconds are seen to" {
  east = leg(10, 1, (0, 0, 0), (4000, 0, 0))
  west = leg(10, 1, (4000, 300, 400), (0, 300, 400))
  expect nearest(east, west) == (10_500, 500)
}

test "the closest approach is within the time that both legs share" {
  passing = leg(0, 10, (0, 0, 0), (1000, 0, 0))
  spot = (500, 0, 0)
  expect nearest(passing, leg(0, 3, spot, spot)) == (3000, 200)
  expect nearest(passing, leg(8, 60, spot, spot)) == (8000, 300)
  expect nearest(passing, leg(10, 5, spot, spot)) == (10_000, 500)
  expect nearest(passing, leg(11, 5, spot, spot)) is none
}

test "aircraft in formation are closest from the start" {
  left = leg(0, 10, (0, 0, 0), (1000, 0, 0))
  right = leg(5, 10, (500, 70, 0), (1500, 70, 0))
  expect nearest(left, right) == (5000, 70)
}

test "the longest legs between the field's corners don't overflow" {
  far = 1_000_000
  corners = [(-far, -far, 0), (far, far, far), (far, -far, far)]
  a = leg(each(0, 1, day - 1), each(1, day - 1, day), each(corners), each(corners))
  b = leg(0, day, each(corners), each(corners))
  expect nearest(a, b) is some((_, distance)) and distance <= 3 * far
  expect nearest(a, b) == nearest(b, a)
}
