// What the tests of the parts in state/ share.
import clock { FakeClock }
import ./samples { hover, series_of }

const red_flight: FlightId = ("red", "test-0")

// Commits at a time that stands still during the checks.
fn State.commit_at(edit self, team: Name, series: Series, now: Int) {
  with Clock = FakeClock { ms: 1000 * now, frozen: true } { @commit(team, series, began: now) }
}

// Red's flight is in the air from 100 to 160.
fn field_with_flight() -> State {
  var field = State()
  field.commit_at("red", series_of([hover(100, 60, 0)]), now: 100)
  field
}
