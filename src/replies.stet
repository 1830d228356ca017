// Writes replies in the forms that protocol.stet reads.
import time
import ./closures { Closure }
import ./conflicts { Conflict, NearMiss, Page }
import ./flights { Flight }
import ./names { FlightId, Name }
import ./refusal { Occupied, Refusal, Stale }
import ./units { Meters, Point }

pub fn refused(reason: Refusal) -> Text { "ERR {reason.name} {reason.explanation}" }

pub fn occupied(refusal: Occupied) -> Text {
  "ERR occupied {flight_name(refusal.flight)} is filed through that box"
}

pub fn stale(refusal: Stale) -> Text {
  way_forward = "send DROP {refusal.flight.1}, and then AMEND it again, or use FLIGHT if it's gone"
  "ERR stale {flight_name(refusal.flight)} is no longer on file as it was copied, so {way_forward}"
}

pub fn listing(rows: [Text]) -> Text { with_rows("OK {rows.size}", rows) }

pub fn page(fetched: Page) -> Text {
  rows = fetched.conflicts.map(conflict_row)
  with_rows("OK {rows.size} {if fetched.has_more { "more" } else { "done" }}", rows)
}

fn with_rows(take reply: Text, rows: [Text]) -> Text {
  for row in rows { reply.add("\n{row}") }
  reply
}

pub fn flight_name(id: FlightId) -> Text { "{id.0}/{id.1}" }

pub fn schedule_row(id: FlightId, flight: Flight) -> Text {
  "{flight_name(id)} {timestamp(flight.departs)} {timestamp(flight.lands())}"
}

pub fn flight_row(name: Str, flight: Flight) -> Text {
  path = flight.plan.waypoints
  room = "SEPARATION {meters(flight.plan.separation)} DRIFT {meters(flight.plan.drift)}"
  var row = "{name} DEPART {timestamp(flight.departs)} {room} FROM {place(path[0].point)}"
  for i in 1..path.size {
    (from, to) = (path[i - 1], path[i])
    row.add(
      if to.point == from.point {
        " HOVER {to.at - from.at}"
      } else {
        " TO {place(to.point)} AT {to.at}"
      }
    )
  }

  row
}

pub fn closure_row(name: Name, closure: Closure) -> Text {
  times = "{timestamp(closure.from)} {timestamp(closure.until)}"
  "{name} {times} {place(closure.low)} {place(closure.high)}"
}

fn conflict_row(conflict: Conflict) -> Text {
  cause = match conflict.cause {
    :flight(id, miss) => "FLIGHT {flight_name(id)} {near_miss(miss)}"
    :draft(name, miss) => "DRAFT {name} {near_miss(miss)}"
    :closure(name) => "CLOSURE {name}"
  }

  "{conflict.draft} {time.format_ms(conflict.time)} {place(conflict.place)} {cause}"
}

fn near_miss(miss: NearMiss) -> Text {
  "{place(miss.place)} DISTANCE {meters(miss.distance)} REQUIRED {meters(miss.required)}"
}

fn timestamp(seconds: Int) -> Text { time.Timestamp.of(Moment.from_seconds(seconds)).text() }

fn place(point: Point) -> Text { "{meters(point.x)},{meters(point.y)},{meters(point.z)}" }

fn meters(centimeters: Int) -> Text { Meters.units(centimeters).text().without_trailing_zeros() }
