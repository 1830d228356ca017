// Writes replies in the forms that protocol.stet reads.
import time
import ./closures { Closure }
import ./names { Name }
import ./refusal { Refusal }
import ./units { Meters, Point }

pub fn refused(reason: Refusal) -> Text { "ERR {reason.name} {reason.explanation}" }

pub fn listing(rows: [Text]) -> Text {
  var reply = "OK {rows.size}"
  for row in rows { reply.add("\n{row}") }
  reply
}

pub fn closure_row(name: Name, closure: Closure) -> Text {
  times = "{timestamp(closure.from)} {timestamp(closure.until)}"
  "{name} {times} {place(closure.low)} {place(closure.high)}"
}

fn timestamp(seconds: Int) -> Text { time.Timestamp.of(Moment.from_seconds(seconds)).text() }

fn place(point: Point) -> Text { "{meters(point.x)},{meters(point.y)},{meters(point.z)}" }

fn meters(centimeters: Int) -> Text { Meters.units(centimeters).text().without_trailing_zeros() }
