// Parses a line into a request. Every number's range is checked here.
import time
import ./closures { Closure }
import ./flights { Delay, Drift, Elapsed, Flight, Plan, Separation, Waypoint }
import ./names { FlightId, Name }
import ./refusal { Refusal }
import ./series { Draft }
import ./units { Coordinate, Height, Meters, Point, Time }

pub type Count = Int where 1 <= it <= 1_000

// A line's first word. An *edit* is a command that changes the draft.
table Command | word: Str  | is_edit: Bool {
  flight      | "FLIGHT"   | true
  amend       | "AMEND"    | true
  replan      | "REPLAN"   | true
  drop        | "DROP"     | true
  delay       | "DELAY"    | true
  draft       | "DRAFT"    | false
  rollback    | "ROLLBACK" | true
  check       | "CHECK"    | false
  fetch       | "FETCH"    | false
  suggest     | "SUGGEST"  | false
  commit      | "COMMIT"   | false
  flights     | "FLIGHTS"  | false
  show        | "SHOW"     | false
  cancel      | "CANCEL"   | false
  close       | "CLOSE"    | false
  extend      | "EXTEND"   | false
  reopen      | "REOPEN"   | false
  closures    | "CLOSURES" | false
}

pub type Request =
  | flight(Draft)
  | amend(List<FlightId>)
  | replan(Draft)
  | drop(Name)
  | delay(Delay)
  | draft
  | rollback
  | check
  | fetch(Count)
  | suggest(window: Delay)
  | commit(count: Count, ignores_doubt: Bool)
  | flights
  | show(FlightId)
  | cancel(id: FlightId, is_grounded: Bool)
  | close(name: Name, closure: Closure)
  | extend(name: Name, until: Time)
  | reopen(Name)
  | closures

pub fn Request.may_change_file(self) -> Bool {
  self is :commit(_, _) | :cancel(_, _) | :close(_, _) | :extend(_, _) | :reopen(_)
}

// Returns the token from a connection's first line.
pub fn parse_login(line: [u8]) -> Text? {
  ["LOGIN", token] = (try line.utf8()).words().list() else return none
  token
}

pub fn parse(line: [u8]) -> Request fails Refusal {
  text = line.utf8() else fail Refusal.unknown
  words = text.words().list()
  command = command_of(words) else fail Refusal.unknown
  arguments = words[1..]
  match command {
    :flight => :flight(parse_draft(arguments))
    :amend => {
      if arguments.is_empty() { fail Refusal.syntax }
      :amend(arguments.map(parse_flight_id))
    }
    :replan => :replan(parse_draft(arguments))
    :drop => :drop(parse_name(only_argument(arguments)))
    :delay => :delay(parse_seconds(only_argument(arguments)))
    :draft => without_arguments(arguments, :draft)
    :rollback => without_arguments(arguments, :rollback)
    :check => without_arguments(arguments, :check)
    :fetch => :fetch(parse_count(only_argument(arguments)))
    :suggest => :suggest(parse_seconds(only_argument(arguments)))
    :commit => {
      (count, ignores_doubt) = argument_and_flag(arguments, "ANYWAY")
      :commit(parse_count(count), ignores_doubt)
    }
    :flights => without_arguments(arguments, :flights)
    :show => :show(parse_flight_id(only_argument(arguments)))
    :cancel => {
      (id, is_grounded) = argument_and_flag(arguments, "GROUNDED")
      :cancel(parse_flight_id(id), is_grounded)
    }
    :close => {
      [name, from, until, low, high] = arguments else fail Refusal.syntax
      :close(parse_name(name), parse_closure(from, until, low, high))
    }
    :extend => {
      [name, until] = arguments else fail Refusal.syntax
      :extend(parse_name(name), parse_time(until))
    }
    :reopen => :reopen(parse_name(only_argument(arguments)))
    :closures => without_arguments(arguments, :closures)
  }
}

// Whether the line's command is an edit, even if the rest doesn't parse.
pub fn is_edit(line: [u8]) -> Bool {
  text = line.utf8() else return false
  command_of(text.words().list()) is some(command) and command.is_edit
}

fn command_of(words: [Str]) -> Command? {
  first = try words.first()
  Command.all.first_where(command => command.word == first)
}

fn without_arguments(arguments: [Str], take request: Request) -> Request {
  if not arguments.is_empty() { fail Refusal.syntax }
  request
}

fn only_argument(arguments: [Str]) -> Str {
  [argument] = arguments else fail Refusal.syntax
  argument
}

// Returns the only argument, and whether `flag` follows it.
fn argument_and_flag(arguments: [Str], flag: Str) -> (Str, Bool) {
  match arguments {
    [argument] => (argument, false)
    [argument, word] if word == flag => (argument, true)
    else => fail Refusal.syntax
  }
}

fn parse_draft(words: [Str]) -> Draft {
  [name, "DEPART", departs, "SEPARATION", separation, "DRIFT", drift, ..] =
    words else fail Refusal.syntax
  plan = Plan {
    separation: parse_separation(separation),
    drift: parse_drift(drift),
    waypoints: parse_path(words[7..]),
  }

  Draft {
    name: parse_name(name),
    flight: Flight { departs: parse_time(departs), plan: Frozen.of(plan) },
  }
}

fn parse_path(words: [Str]) -> List<Waypoint> {
  ["FROM", origin, ..] = words else fail Refusal.syntax
  var waypoints: List<Waypoint> = [Waypoint { at: 0, point: parse_point(origin) }]
  var rest = words[2..]
  while not rest.is_empty() {
    previous = waypoints[waypoints.size - 1]
    match rest {
      ["TO", point, "AT", seconds, ..] => {
        waypoints.push(waypoint_after(previous, parse_seconds(seconds), parse_point(point)))
        rest = rest[4..]
      }
      ["HOVER", seconds, ..] => {
        waypoints.push(
          waypoint_after(previous, previous.at + parse_seconds(seconds), previous.point)
        )
        rest = rest[2..]
      }
      else => fail Refusal.syntax
    }
  }

  if not 2 <= waypoints.size <= flights.max_waypoints { fail Refusal.bad_path }
  waypoints
}

fn waypoint_after(previous: Waypoint, at: Int, point: Point) -> Waypoint {
  if at <= previous.at { fail Refusal.bad_path }
  Waypoint { at: Elapsed.of(at) else fail Refusal.bad_path, point }
}

fn parse_closure(from_word: Str, until_word: Str, low_word: Str, high_word: Str) -> Closure {
  (from, until) = (parse_time(from_word), parse_time(until_word))
  (low, high) = (parse_point(low_word), parse_point(high_word))
  if from >= until or low.x >= high.x or low.y >= high.y or low.z >= high.z { fail Refusal.bad_box }
  Closure { from, until, low, high }
}

fn parse_name(word: Str) -> Name { Name.of(word) else fail Refusal.bad_name }

fn parse_flight_id(word: Str) -> FlightId {
  (team, name) = word.cut('/')
  (parse_name(team), parse_name(name else fail Refusal.syntax))
}

fn parse_count(word: Str) -> Count {
  Count.of(word.parse_digits(10) else fail Refusal.bad_count) else fail Refusal.bad_count
}

fn parse_time(word: Str) -> Time {
  timestamp = time.Timestamp.parse(word) catch _ { fail Refusal.bad_time }
  (seconds, nanoseconds) = timestamp.to_parts()
  if nanoseconds != 0 { fail Refusal.bad_time }
  Time.of(seconds) else fail Refusal.bad_time
}

fn parse_seconds(word: Str) -> Delay {
  Delay.of(word.parse_digits(10) else fail Refusal.bad_seconds) else fail Refusal.bad_seconds
}

fn parse_separation(word: Str) -> Separation {
  Separation.of(centimeters(word) else fail Refusal.bad_separation) else fail Refusal.bad_separation
}

fn parse_drift(word: Str) -> Drift {
  Drift.of(centimeters(word) else fail Refusal.bad_drift) else fail Refusal.bad_drift
}

fn parse_point(word: Str) -> Point { read_point(word) else fail Refusal.bad_point }

fn read_point(word: Str) -> Point? {
  [x, y, z] = word.split(',').list() else return none
  Point {
    x: try Coordinate.of(try centimeters(x)),
    y: try Coordinate.of(try centimeters(y)),
    z: try Height.of(try centimeters(z)),
  }
}

fn centimeters(meters: Str) -> Int? { Meters.read(meters)?.units }
