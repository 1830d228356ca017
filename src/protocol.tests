import ./replies
import ./samples

test "a point is read exactly, and is never rounded or cut to fit" {
  expect parse_point("-1.25,10000,0.5") == Point { x: -125, y: 1_000_000, z: 50 }
  word = each("1,2", "1,2,3,4", "1,,3", "0.001,0,0", "10000.01,0,0", "0,0,-0.01", "a,b,c")
  expect parse_point(word) fails :bad_point
}

test "a time is a whole second, with any offset" {
  expect parse_time("1970-01-01T01:00:07+01:00") == 7
  expect parse_time("9999-01-01T00:00:00Z") == units.last_time
  word = each("2040-05-01T09:00:00.5Z", "1969-12-31T23:59:59Z", "9999-01-01T00:00:01Z", "60")
  expect parse_time(word) fails :bad_time
}

test "a closure's times and corners have to be in order" {
  (early, late) = ("2040-05-01T09:00:00Z", "2040-05-01T10:00:00Z")
  expect parse("CLOSE crane {early} {late} 0,0,0 1,1,1") is :close(_, _)
  expect parse("CLOSE crane {late} {each(early, late)} 0,0,0 1,1,1") fails :bad_box
  expect parse("CLOSE crane {early} {late} 0,0,0 {each("-1,1,1", "1,0,1", "1,1,0")}") fails :bad_box
}

fn parse_flight(path: Str, room: Str = "SEPARATION 10 DRIFT 2") -> Request {
  parse("FLIGHT survey DEPART 1970-01-01T00:01:00Z {room} FROM 0,0,0 {path}")
}

test "a hover stays at the waypoint before it" {
  expected =
    samples.flight(60, [(0, 0, 0, 0), (10, 0, 0, 30), (15, 0, 0, 30), (20, 7, 8, 9)], drift: 2)
  expect parse_flight("TO 0,0,30 AT 10 HOVER 5 TO 7,8,9 AT 20")
    == :flight(Draft { name: "survey", flight: expected })
}

test "a path has to go forward in time, within its limits" {
  expect parse_flight(each("HOVER 86400", "HOVER 1 ".repeat(199))) is :flight(_)
  path = each(
    "",
    "HOVER 0",
    "HOVER 5 TO 1,1,1 AT 5",
    "HOVER 5 TO 1,1,1 AT 4",
    "HOVER 86400 HOVER 1",
    "HOVER 1 ".repeat(200),
  )
  expect parse_flight(path) fails :bad_path
}

test "a flight is refused for any word that's out of range or left over" {
  expect parse_flight(
    each("HOVER -1", "HOVER 1.5", "HOVER 99999999999999999999")
  ) fails :bad_seconds
  expect parse_flight(each("HOVER", "HOVER 1 TO 1,1,1", "HOVER 1 LAND")) fails :syntax
  expect parse_flight("HOVER 1", "SEPARATION 0.99 DRIFT 0") fails :bad_separation
  expect parse_flight("HOVER 1", "SEPARATION 1 DRIFT -0.01") fails :bad_drift
}

test "a flight and a closure read back as the replies write them" (
  name: Name,
  flight: Flight,
  closure: Closure,
) {
  expect parse("FLIGHT {replies.flight_row(name, flight)}") == :flight(Draft { name, flight })
  expect parse("CLOSE {replies.closure_row("crane", closure)}") == :close("crane", closure)
}

test "REPLAN reads its arguments as FLIGHT does, whichever of them is wrong" {
  var words = "a DEPART 2040-05-01T10:00:00Z SEPARATION 9 DRIFT 2 FROM 0,0,3 HOVER 6".words().list()
  words[each(0..words.size)] = each("", "?", "0")
  arguments = words.join(" ")
  request = parse("FLIGHT {arguments}") catch reason {
    expect parse("REPLAN {arguments}") fails reason
    return
  }

  expect request is :flight(draft) and parse("REPLAN {arguments}") == :replan(draft)
}

test "only GROUNDED may follow the flight that's canceled" {
  expect parse("CANCEL red/a") == :cancel(("red", "a"), is_grounded: false)
  expect parse("CANCEL red/a GROUNDED") == :cancel(("red", "a"), is_grounded: true)
  extra = each("NOW", "grounded", "ANYWAY", "NOT GROUNDED", "GROUNDED GROUNDED")
  expect parse("CANCEL red/a {extra}") fails :syntax
}

test "only ANYWAY may follow a commit's count" {
  expect parse("COMMIT 2") == :commit(2, ignores_doubt: false)
  expect parse("COMMIT 2 ANYWAY") == :commit(2, ignores_doubt: true)
  expect parse("COMMIT 2 {each("PLEASE", "anyway", "GROUNDED", "ANYWAY ANYWAY")}") fails :syntax
  expect parse("COMMIT {each("", "0", "x")} ANYWAY") fails :bad_count
}

test "a line is an edit by its first word alone" {
  command = each("FLIGHT", "AMEND", "REPLAN", "DROP", "DELAY", "ROLLBACK")
  expect is_edit("{each("", " \t")}{command}{each("", " 1", "\tno such thing")}")
  expect not is_edit(each("FLIGHTS", "DRAFT", "SHOW DROP"))
}

expect parse_name("red/one") fails :bad_name
expect parse("") fails :unknown
expect parse("CLOSURES now") fails :syntax

test "no line makes the parser panic" (line: List<u8>) {
  _ = parse(line) catch _ {}
}
