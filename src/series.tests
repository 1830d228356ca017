import ./samples { hover }

test "a series has room for a hundred flights" {
  var series = Series()
  for i in 0..100 {
    series.add(Draft { name: "flight-{i}", flight: hover(0, 1, 0) })
  }

  expect series.add(Draft { name: "extra", flight: hover(0, 1, 0) }) fails :too_many
}

test "a delay that one flight can't take moves none of them" {
  var series = Series()
  series.add(Draft { name: "early", flight: hover(0, 1, 0) })
  series.add(Draft { name: "late", flight: hover(last_time - 5, 1, 0) })
  expect series.delay(6) fails :bad_time
  series.delay(5)
  expect series.drafts.map(draft => Int(draft.flight.departs)) == [5, last_time]
}
