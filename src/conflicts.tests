import tasks
import ./samples { Digit, SmallClosure, SmallFlight, crane, flight, hover, point, series_of }
import ./units { day, last_time }

fn Conflict.summary(self) -> Text {
  match @cause {
    :flight((_, name), _) | :draft(name, _) | :closure(name) => "{@draft} {name}"
  }
}

test "conflicts come in the order of the drafts, and then of their times" {
  obstacles: List<Obstacle> = [
    :closure("late", crane(50, 60)),
    :flight(("blue", "early"), hover(5, 5, 50)),
  ]
  var cursor = Cursor(series_of([hover(20, 40, 50), hover(0, 60, 50)]), obstacles)
  expect cursor.fetch(9).conflicts.map(conflict => conflict.summary())
    == ["test-0 late", "test-1 early", "test-1 test-0", "test-1 late"]
}

test "a fetch that runs out of time is refused, and the next goes on from the same place" {
  var cursor = Cursor(series_of(List.filled(4, hover(0, 9, 0))), [])
  expect cursor.fetch(2).has_more
  expect tasks.limit_waits(0s, () => cursor.fetch(2)) fails :busy
  expect cursor.fetch(2).conflicts.map(conflict => conflict.summary())
    == ["test-2 test-1", "test-3 test-0"]
}

test "times and distances are rounded down, and places to the nearest centimeter" {
  // After 2/3 s it's at (2/3, 2/3, 2/3), which is 81.65 cm from the hover.
  climbing = flight(0, [(0, 0, 0, 0), (1, 1, 1, 1)])
  still = flight(0, [(0, 1, 1, 0), (1, 1, 1, 0)])
  expect conflict_with(Draft { name: "up", flight: climbing }, :draft("still", still)) == Conflict {
    draft: "up",
    time: Moment.from_ms(666),
    place: Point { x: 67, y: 67, z: 67 },
    cause: :draft("still", NearMiss { place: point(1, 1, 0), distance: 81, required: 1000 }),
  }

  nearer = flight(0, [(0, 1, 0, 0), (1, 1, 0, 0)])
  expect conflict_with(Draft { name: "up", flight: climbing }, :draft("still", nearer))?.place
    == Point { x: 33, y: 33, z: 33 }
}

test "the places on the longest and latest legs don't overflow" {
  rising = flight(last_time - 1, [(0, -10_000, -10_000, 0), (day, 10_000, 10_000, 10_000)])
  falling = flight(last_time, [(0, 10_000, 10_000, 10_000), (day - 2, -10_000, -10_000, 0)])
  found = conflict_with(Draft { name: "up", flight: rising }, :draft("down", falling))
  expect found?.place == point(0, 0, 5000)
  expect found?.time == Moment.from_seconds(last_time - 1 + day / 2)
}

test "pages of any size list each conflicting pair once" (
  ours: [SmallFlight; 3],
  theirs: [SmallFlight; 4],
  box: SmallClosure,
  size: Digit,
) {
  series = series_of(ours.map(small => small.flight()))
  var obstacles: List<Obstacle> = [:closure("box", box.closure())]
  for index, small in theirs { obstacles.push(:flight(("blue", "{index}"), small.flight())) }

  var expected = List<Text>()
  for position, Draft { name, flight: drafted, original: _ } in series.drafts {
    if closures.entry(drafted, 0, box.closure()) is not none { expected.push("{name} box") }
    for index, small in theirs {
      if separation.loss(drafted, 0, small.flight()) is not none { expected.push("{name} {index}") }
    }

    for earlier in series.drafts[..position] {
      if separation.loss(drafted, 0, earlier.flight) is not none {
        expected.push("{name} {earlier.name}")
      }
    }
  }

  var cursor = Cursor(series, obstacles), listed = List<Text>()
  loop {
    page = cursor.fetch(size + 1)
    expect page.conflicts.size == min(size + 1, expected.size - listed.size)
    listed.append(page.conflicts.map(conflict => conflict.summary()))
    expect page.has_more == (listed.size < expected.size)
    if not page.has_more { break }
  }

  expect listed.sorted() == expected.sorted()
}

// An aircraft moves at most 0.9 cm along an axis in a millisecond, and rounding adds 0.5 cm.
fn is_on_path(place: Point, flown: Flight, time: Moment) -> Bool {
  [x, y, z] = samples.sampled_position(flown, F64(time.ms()) / 1000.0) else return false
  [x - F64(place.x), y - F64(place.y), z - F64(place.z)].all(gap => gap.abs() <= 1.4)
}

test "a conflict's places are where the aircraft are at its time" (
  ours: SmallFlight,
  theirs: SmallFlight,
) {
  found = conflict_with(
    Draft { name: "ours", flight: ours.flight() },
    :draft("theirs", theirs.flight()),
  ) else return
  expect is_on_path(found.place, ours.flight(), found.time)
  expect found.cause is :draft(_, miss) and is_on_path(miss.place, theirs.flight(), found.time)
}
