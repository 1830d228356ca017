// What the scenes share: their day, their teams, ways to send lines, and flights and closures.
import time
import server/scenarios {
  checkpoint, move_clock, power_loss, send_sigterm, start, write_bytes, write_bytes_until,
}

// Each scene starts at 09:00 on this day.
pub fn at(time_of_day: Str) -> Text { "2040-05-01T{time_of_day}Z" }

pub fn moment_at(time_of_day: Str) -> Moment {
  time.parse(at(time_of_day)) else panic("that isn't a time of day")
}

pub fn clock() -> Moment { Moment.from_ms(checkpoint().at) }

pub fn set_clock(time_of_day: Str) { move_clock(moment_at(time_of_day) - clock()) }

pub const teams: List<Text> = ["red", "blue", "manager"]

pub fn token_of(team: Str) -> Text { "the-secret-token-of-{team}" }

pub fn sign_in(connection: Str, team: Str) {
  expect send(connection, "LOGIN {token_of(team)}") == "OK {team}"
}

pub fn sign_in_again() {
  for team in teams {
    scenarios.close(team)
    sign_in(team, team)
  }
}

pub fn restart_at(moment: Moment) {
  send_sigterm()
  move_clock(moment - clock())
  start([])
  sign_in_again()
}

pub fn lose_power() {
  power_loss()
  start([])
  sign_in_again()
}

// Sends a request on the named connection. The reply is empty if there wasn't one.
pub fn send(connection: Str, request: Str) -> Text {
  write_bytes(connection, "{request}\n", 10s).bytes().utf8_lossy().trim_end()
}

// Sends a request that should be refused, and returns the word that says why.
pub fn refusal_of(connection: Str, request: Str) -> Text { reason_in(send(connection, request)) }

// Sends the requests without waiting, and returns the replies' lines, with a word for each refusal.
pub fn send_together(connection: Str, requests: [Str]) -> List<Text> {
  send(connection, requests.join("\n")).lines().map(reason_in)
}

pub fn reason_in(reply: Str) -> Text {
  ["ERR", reason, ..] = reply.words().list() else return reply
  reason
}

// Writes without waiting for a reply. Any earlier replies that have arrived are discarded.
pub fn post(connection: Str, text: Str) { _ = write_bytes_until(connection, text, 0s, _ => true) }

// These lines change nothing, but their replies are over twice what a connection holds unread.
pub fn clogging_lines() -> Text {
  long = flight("long", "10:00:00", "0,0,30{" HOVER 1".repeat(199)}")
  "FLIGHT {long}\n{"DRAFT\n".repeat(100)}ROLLBACK\n"
}

// Each team already has one session, which has the team's name.
pub fn add_sessions(team: Str, count: Int) {
  for i in 0..count { sign_in("{team}-{i}", team) }
}

pub fn expect_too_many(team: Str) {
  reply = write_bytes("extra", "LOGIN {token_of(team)}\nCLOSE {tower}\n", 100ms)
  expect reply.bytes().utf8_lossy() == "ERR too_many that would be over a limit\n"
  expect reply.is_closed()
  scenarios.close("extra")
}

pub fn flight(name: Str, departs: Str, path: Str, drift: Str = "2.5") -> Text {
  "{name} DEPART {at(departs)} SEPARATION 10 DRIFT {drift} FROM {path}"
}

// Every hover is over the same spot, so two conflict if they share an instant.
pub fn hover(name: Str, departs: Str, seconds: Int) -> Text {
  dated_hover(name, at(departs), seconds)
}

pub fn dated_hover(name: Str, timestamp: Str, seconds: Int) -> Text {
  "{name} DEPART {timestamp} SEPARATION 10 DRIFT 2 FROM 0,0,30 HOVER {seconds}"
}

// These two cross above the origin, ten seconds after they depart.
pub const eastward = "-100,0,30 TO 100,0,30 AT 20"
pub const northward = "0,-100,30 TO 0,100,30 AT 20"

// This is far from both of those, and from the tower.
pub const aside = "500,500,0 TO 500,500,30 AT 5 HOVER 15"

// A line of the reply to FLIGHTS.
pub fn schedule_row(name: Str, departs: Str, lands: Str) -> Text {
  "{name} {at(departs)} {at(lands)}"
}

// The box is around the hovers' spot, unless another is given.
pub fn closure(name: Str, from: Str, until: Str, box: Str = "-5,-5,0 5,5,50") -> Text {
  "{name} {at(from)} {at(until)} {box}"
}

pub fn crane_until(until: Str) -> Text { closure("crane", "10:00:00", until) }

// This is on the eastward path, and off the northward one.
pub const tower: Text = closure("tower", "10:00:00", "10:05:00", "40,-10,0 60,10.5,80")

pub fn draft(connection: Str, plan: Str) { expect send(connection, "FLIGHT {plan}") == "OK" }

pub fn file(connection: Str, plan: Str) {
  draft(connection, plan)
  expect send(connection, "COMMIT 1") == "OK 1"
}

// Files the hovers f0 to f999, the first of them at 10:00.
pub fn fill_quota(connection: Str, seconds: Int, apart: Duration) {
  lines = List.filled_by(1000, i => {
    departs = time.format(moment_at("10:00:00") + apart * i)
    "FLIGHT {dated_hover("f{i}", departs, seconds)}"
  })

  for series in lines.chunks(100) {
    expect send(connection, "{series.join("\n")}\nCOMMIT 100").ends_with("\nOK 100")
  }
}

pub fn close(airspace: Str) { expect send("manager", "CLOSE {airspace}") == "OK" }

pub fn filed_names(connection: Str) -> List<Text> { listed_names(connection, "FLIGHTS") }

pub fn listed_names(connection: Str, request: Str) -> List<Text> {
  listing = send(connection, request)
  lines = listing.lines()
  expect lines.first() == "OK {lines.size - 1}"
  lines[1..].map(line => "{line.cut(' ').0}")
}
