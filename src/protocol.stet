// Parses a line into a request. Every number's range is checked here.
import time
import ./closures { Closure }
import ./names { Name }
import ./refusal { Refusal }
import ./units { Coordinate, Height, Meters, Point, Time }

pub type Request = close(name: Name, closure: Closure) | closures

// Returns the token from a connection's first line.
pub fn parse_login(line: [u8]) -> Text? {
  ["LOGIN", token] = (try line.utf8()).words().list() else return none
  token
}

pub fn parse(line: [u8]) -> Request fails Refusal {
  text = line.utf8() else fail Refusal.unknown
  words = text.words().list()
  command = words.first() else fail Refusal.unknown
  arguments = words[1..]
  match command {
    "CLOSE" => {
      [name, from, until, low, high] = arguments else fail Refusal.syntax
      :close(parse_name(name), parse_closure(from, until, low, high))
    }
    "CLOSURES" => without_arguments(arguments, :closures)
    else => fail Refusal.unknown
  }
}

fn without_arguments(arguments: [Str], take request: Request) -> Request {
  if not arguments.is_empty() { fail Refusal.syntax }
  request
}

fn parse_closure(from_word: Str, until_word: Str, low_word: Str, high_word: Str) -> Closure {
  (from, until) = (parse_time(from_word), parse_time(until_word))
  (low, high) = (parse_point(low_word), parse_point(high_word))
  if from >= until or low.x >= high.x or low.y >= high.y or low.z >= high.z { fail Refusal.bad_box }
  Closure { from, until, low, high }
}

fn parse_name(word: Str) -> Name { Name.of(word) else fail Refusal.bad_name }

fn parse_time(word: Str) -> Time {
  timestamp = time.Timestamp.parse(word) catch _ { fail Refusal.bad_time }
  (seconds, nanoseconds) = timestamp.to_parts()
  if nanoseconds != 0 { fail Refusal.bad_time }
  Time.of(seconds) else fail Refusal.bad_time
}

fn parse_point(word: Str) -> Point { read_point(word) else fail Refusal.bad_point }

fn read_point(word: Str) -> Point? {
  [x, y, z] = word.split(',').list() else return none
  Point {
    x: try Coordinate.of(try centimeters(x)),
    y: try Coordinate.of(try centimeters(y)),
    z: try Height.of(try centimeters(z)),
  }
}

fn centimeters(meters: Str) -> Int? { Meters.read(meters)?.units }
