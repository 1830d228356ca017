import ../amendments
import ../samples { crane, hover, series_of }

fn amended_to(flight: Flight) -> Series {
  var amended = Series()
  amended.add(Draft { name: "test-0", flight, original: hover(100, 60, 0) })
  amended
}

test "an amendment replaces its original until that departs, though the two overlap" {
  var field = field_with_flight()
  amended = amended_to(hover(105, 60, 0))
  expect field.commit_at("red", amended, now: each(100, 130, 161)) fails Refusal(:departed)
  field.commit_at("red", amended, now: 99)
  expect field.flights.all().to_list() == [(red_flight, hover(105, 60, 0))]
}

test "an original goes by the clock at the end of the checks, and its amendment by their start" {
  var field = State()
  field.commit_at("red", series_of([hover(100, 60, 0)]), now: 0)
  var amended = amendments.added_to(Series(), field, "red", [red_flight], now: 0)
  amended.replan("test-0", hover(90, 60, 0))

  Clock.now.answer_next(Moment.from_ms(each(100_000, 161_000)))
  expect field.commit("red", amended, began: 90) fails Refusal(:departed)
  expect field.flights.get(red_flight) == hover(100, 60, 0)

  Clock.now.answer_next(Moment.from_ms(99_999))
  field.commit("red", amended, began: 90)
  expect field.flights.get(red_flight) == hover(90, 60, 0)
}

test "an amendment is stale if any part of what's filed differs from its original" {
  var field = State()
  filed = each(
    hover(101, 60, 0),
    hover(100, 59, 0),
    hover(100, 60, 1),
    hover(100, 60, 0, separation: 11),
    hover(100, 60, 0, drift: 1),
    samples.flight(100, [(0, 0, 0, 30), (30, 0, 0, 30), (60, 0, 0, 30)]),
  )
  field.commit_at("red", series_of([filed]), now: 0)
  amended = amended_to(hover(500, 60, 0))
  expect field.commit_at("red", amended, now: each(0, 200)) fails Stale {
    flight: ("red", "test-0"),
  }

  expect field.flights.get(red_flight) == filed
}

test "an amendment that's refused leaves its original on file" {
  var field = field_with_flight()
  field.commit_at("blue", series_of([hover(200, 60, 0)]), now: 0)
  field.close("manager", "crane", crane(0, 999))
  filed = field.flights.all().to_list()
  in_the_way = each(hover(200, 60, 0), hover(100, 60, 50))
  expect field.commit_at("red", amended_to(in_the_way), now: 0) fails Refusal(:conflict)
  expect field.commit_at("red", amended_to(hover(49, 60, 0)), now: 50) fails Refusal(:past)
  expect field.flights.all().to_list() == filed
}

test "a series that would take a team past its quota is refused, and other teams have their own" {
  var field = State()
  for i in 0..999 {
    field.flights.put(("red", "old-{i}"), hover(100 + 2 * i, 1, 0))
  }

  pair = series_of([hover(0, 1, 0), hover(2, 1, 0)])
  expect field.commit_at("red", pair, now: 0) fails Refusal(:too_many)
  field.commit_at("re", pair, now: 0)
  field.commit_at("red", series_of([hover(4, 1, 0)]), now: 0)
}
