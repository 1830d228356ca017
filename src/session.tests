import ./samples { hover, series_of }

const red_flight: FlightId = ("red", "test-0")

test "an original goes by the clock at the end of the checks, and its amendment by their start" {
  var field = State()
  field.commit("red", series_of([hover(100, 60, 0)]), now: 0)
  var amended = field.with_amendments("red", Series(), [red_flight], now: 0)
  amended.replan("test-0", hover(90, 60, 0))

  Clock.now.answer_next(Moment.from_ms(each(100_000, 161_000)))
  expect commit_in_time(edit field, "red", amended, began: 90) fails Refusal(:departed)
  expect field.flights.get(red_flight) == hover(100, 60, 0)

  Clock.now.answer_next(Moment.from_ms(99_999))
  commit_in_time(edit field, "red", amended, began: 90)
  expect field.flights.get(red_flight) == hover(90, 60, 0)
}
