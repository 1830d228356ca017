import ../samples { crane, hover, series_of }

test "an extension is only stopped by a flight that would reach its box, allowing for drift" {
  var field = State()
  field.close("manager", "crane", crane(0, 50))
  field.commit_at("blue", series_of([hover(100, 60, 37, drift: 2)]), now: 0)
  field.commit_at("red", series_of([hover(200, 60, 38, drift: 2)]), now: 0)
  expect field.extend("manager", "crane", 200) fails Occupied { flight: ("red", "test-0") }

  field.cancel("red", red_flight, now: 0)
  field.extend("manager", "crane", units.last_time)
  expect field.closures.get("crane") == crane(0, units.last_time)
}

test "entries are compared exactly, even the fastest flights' at the latest time" {
  var field = State()
  departs = units.last_time - 1

  // They reach the crane 25 microseconds apart, in the same millisecond.
  field.flights.put(("blue", "a"), samples.flight(departs, [
    (0, -9_999, 0, 30),
    (1, 10_000, 0, 30),
  ]))
  field.flights.put(("red", "a"), samples.flight(departs, [(0, -9_998, 0, 60), (1, 10_000, 0, 60)]))
  expect field.close("manager", "crane", crane(0, units.last_time)) fails Occupied {
    flight: ("red", "a"),
  }
}

test "of flights that enter at the same instant, the one that's listed first is named" {
  var field = State()
  ids: List<FlightId> = [("red-2", "a"), ("red", "b-1"), ("red", "b"), ("red0", "a")]
  for departs, id in ids { field.flights.put(id, hover(departs, 60, 50)) }
  for (id, _) in field.flights.all().to_list() {
    expect field.close("manager", "crane", crane(30, 40)) fails Occupied { flight: named }
      and named == id
    field.flights.remove(id)
  }
}

test "there's room for a thousand closures" {
  var field = State()
  for i in 0..1000 { field.close("manager", "crane-{i}", crane(0, 1)) }
  expect field.close("manager", "extra", crane(0, 1)) fails Refusal(:too_many)
}
