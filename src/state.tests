import clock { FakeClock }
import ./amendments
import ./samples { crane, hover, series_of }

const red_flight: FlightId = ("red", "test-0")

// Commits at a time that stands still during the checks.
fn State.commit_at(edit self, team: Name, series: Series, now: Int) {
  with Clock = FakeClock { ms: 1000 * now, frozen: true } { @commit(team, series, began: now) }
}

// Red's flight is in the air from 100 to 160.
fn field_with_flight() -> State {
  var field = State()
  field.commit_at("red", series_of([hover(100, 60, 0)]), now: 100)
  field
}

test "a team cancels its own flight until it departs, and the manager while it's on the ground" {
  var field = field_with_flight()
  expect field.cancel("blue", red_flight, now: 0) fails :forbidden
  expect field.cancel("red", red_flight, now: 100) fails :departed
  expect field.cancel("manager", red_flight, now: each(100, 130, 160)) fails :airborne

  (caller, now) = each(("red", 99), ("manager", 99), ("manager", 161))
  field.cancel(caller, red_flight, now)
  expect field.cancel(caller, red_flight, now) fails :missing
}

test "only the manager says that a flight is grounded, which removes it at any time" {
  var field = field_with_flight()
  (team, now) = (each("red", "blue"), each(99, 100, 130, 160, 161))
  expect field.cancel(team, red_flight, now, is_grounded: true) fails :forbidden
  field.cancel("manager", red_flight, now, is_grounded: true)
  expect field.cancel(each(team, "manager"), red_flight, now, is_grounded: true) fails :missing
}

fn amended_to(flight: Flight) -> Series {
  var amended = Series()
  amended.add(Draft { name: "test-0", flight, original: hover(100, 60, 0) })
  amended
}

test "an amendment replaces its original until that departs, though the two overlap" {
  var field = field_with_flight()
  amended = amended_to(hover(105, 60, 0))
  expect field.commit_at("red", amended, now: each(100, 130, 161)) fails Refusal(:departed)
  field.commit_at("red", amended, now: 99)
  expect field.flights.all().to_list() == [(red_flight, hover(105, 60, 0))]
}

test "an original goes by the clock at the end of the checks, and its amendment by their start" {
  var field = State()
  field.commit_at("red", series_of([hover(100, 60, 0)]), now: 0)
  var amended = amendments.added_to(Series(), field, "red", [red_flight], now: 0)
  amended.replan("test-0", hover(90, 60, 0))

  Clock.now.answer_next(Moment.from_ms(each(100_000, 161_000)))
  expect field.commit("red", amended, began: 90) fails Refusal(:departed)
  expect field.flights.get(red_flight) == hover(100, 60, 0)

  Clock.now.answer_next(Moment.from_ms(99_999))
  field.commit("red", amended, began: 90)
  expect field.flights.get(red_flight) == hover(90, 60, 0)
}

test "an amendment is stale if any part of what's filed differs from its original" {
  var field = State()
  filed = each(
    hover(101, 60, 0),
    hover(100, 59, 0),
    hover(100, 60, 1),
    hover(100, 60, 0, separation: 11),
    hover(100, 60, 0, drift: 1),
    samples.flight(100, [(0, 0, 0, 30), (30, 0, 0, 30), (60, 0, 0, 30)]),
  )
  field.commit_at("red", series_of([filed]), now: 0)
  amended = amended_to(hover(500, 60, 0))
  expect field.commit_at("red", amended, now: each(0, 200)) fails Stale {
    flight: ("red", "test-0"),
  }

  expect field.flights.get(red_flight) == filed
}

test "an amendment that's refused leaves its original on file" {
  var field = field_with_flight()
  field.commit_at("blue", series_of([hover(200, 60, 0)]), now: 0)
  field.close("manager", "crane", crane(0, 999))
  filed = field.flights.all().to_list()
  in_the_way = each(hover(200, 60, 0), hover(100, 60, 50))
  expect field.commit_at("red", amended_to(in_the_way), now: 0) fails Refusal(:conflict)
  expect field.commit_at("red", amended_to(hover(49, 60, 0)), now: 50) fails Refusal(:past)
  expect field.flights.all().to_list() == filed
}

test "an extension is only stopped by a flight that would reach its box, allowing for drift" {
  var field = State()
  field.close("manager", "crane", crane(0, 50))
  field.commit_at("blue", series_of([hover(100, 60, 37, drift: 2)]), now: 0)
  field.commit_at("red", series_of([hover(200, 60, 38, drift: 2)]), now: 0)
  expect field.extend("manager", "crane", 200) fails Occupied { flight: ("red", "test-0") }

  field.cancel("red", red_flight, now: 0)
  field.extend("manager", "crane", units.last_time)
  expect field.closures.get("crane") == crane(0, units.last_time)
}

test "entries are compared exactly, even the fastest flights' at the latest time" {
  var field = State()
  departs = units.last_time - 1

  // They reach the crane 25 microseconds apart, in the same millisecond.
  field.flights.put(("blue", "a"), samples.flight(departs, [
    (0, -9_999, 0, 30),
    (1, 10_000, 0, 30),
  ]))
  field.flights.put(("red", "a"), samples.flight(departs, [(0, -9_998, 0, 60), (1, 10_000, 0, 60)]))
  expect field.close("manager", "crane", crane(0, units.last_time)) fails Occupied {
    flight: ("red", "a"),
  }
}

test "of flights that enter at the same instant, the one that's listed first is named" {
  var field = State()
  ids: List<FlightId> = [("red-2", "a"), ("red", "b-1"), ("red", "b"), ("red0", "a")]
  for departs, id in ids { field.flights.put(id, hover(departs, 60, 50)) }
  for (id, _) in field.flights.all().to_list() {
    expect field.close("manager", "crane", crane(30, 40)) fails Occupied { flight: named }
      and named == id
    field.flights.remove(id)
  }
}

test "a flight and a closure are kept until a day after they end" {
  var field = field_with_flight()
  field.close("manager", "crane", crane(0, 161))
  for (now, kept) in [(160, (1, 1)), (161, (0, 1)), (162, (0, 0))] {
    field.remove_expired(now + 86_400)
    expect field.flights.size() == kept.0 and field.closures.size() == kept.1
  }
}

test "a series that would take a team past its quota is refused, and other teams have their own" {
  var field = State()
  for i in 0..999 {
    field.flights.put(("red", "old-{i}"), hover(100 + 2 * i, 1, 0))
  }

  pair = series_of([hover(0, 1, 0), hover(2, 1, 0)])
  expect field.commit_at("red", pair, now: 0) fails Refusal(:too_many)
  field.commit_at("re", pair, now: 0)
  field.commit_at("red", series_of([hover(4, 1, 0)]), now: 0)
}

test "there's room for a thousand closures" {
  var field = State()
  for i in 0..1000 { field.close("manager", "crane-{i}", crane(0, 1)) }
  expect field.close("manager", "extra", crane(0, 1)) fails Refusal(:too_many)
}
