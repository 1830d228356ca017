import ./samples { Digit, SmallClosure, SmallFlight, crane, hover, series_of }
import ./state { State }
import ./units

fn closed(from: Int, until: Int) -> Obstacle { :closure("crane", crane(from, until)) }

test "a clear series needs no delay, unless it would depart in the past" {
  series = series_of([hover(200, 10, 0), hover(100, 10, 0)])
  expect earliest(series, 0, [], now: 100) == 0
  expect earliest(series, 30, [], now: 130) == 30
  expect earliest(series, 29, [], now: 130) fails :blocked
}

test "the last second of the window counts" {
  series = series_of([hover(0, 10, 50)])
  expect earliest(series, 61, [closed(0, 60)], now: 0) == 61
  expect earliest(series, 60, [closed(0, 60)], now: 0) fails :blocked
}

test "a gap that fits at just one second is found, in whatever order the obstacles come" {
  series = series_of([hover(0, 10, 50)])
  expect earliest(series, 999, [closed(72, 200), closed(0, 60)], now: 0) == 61
  expect earliest(series, 999, [closed(71, 200), closed(0, 60)], now: 0) == 201
}

test "a delay that clears one flight mustn't push another into a conflict" {
  series = series_of([hover(0, 10, 0), hover(0, 10, 50)])
  obstacles: List<Obstacle> = [:flight(("blue", "one"), hover(65, 30, 0)), closed(0, 60)]
  expect earliest(series, 999, obstacles, now: 0) == 96
}

test "no delay helps flights that conflict with each other" {
  series = series_of([hover(0, 10, 0), hover(5, 10, 0)])
  expect earliest(series, 99, [], now: 0) fails :self_conflict
}

test "a window that runs past the last possible departure is searched up to it" {
  last = units.last_time
  expect earliest(series_of([hover(last, 10, 0)]), 1, [], now: 0) == 0

  series = series_of([hover(last - 5, 10, 50)])
  expect earliest(series, 99, [closed(0, last - 1)], now: 0) == 5
  expect earliest(series, 99, [closed(0, last)], now: 0) fails :blocked
}

test "the suggestion is the first delay with which a commit succeeds" (
  ours: [SmallFlight; 2],
  theirs: [SmallFlight; 4],
  box: SmallClosure,
  now: Digit,
) {
  var field = State.new()
  field.close("manager", "box", box.closure())
  for index, small in theirs {
    field.commit("team-{index}", series_of([small.flight()]), began: 0) catch Refusal(:conflict) {}
  }

  series = series_of(ours.map(small => small.flight()))
  suggested: Delay? = some(earliest(series, 20, field.obstacles(), now)) catch _ { none }
  for delay in 0..=20 {
    var moved = copy series
    moved.delay(delay)
    field.commit("red", moved, now) catch _ { continue }
    expect suggested == delay
    return
  }

  expect suggested is none
}
