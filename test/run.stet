// Runs the built server at its largest sizes, with many sessions at once, and through a kill.
import exec
import net
import tasks
import server/listener { Connection }
import ./support/client { ask, expect_refusal, expect_reply, with_session }
import ./support/program { start_server, with_server }

// Drafts 100 flights of 200 waypoints, which cross the whole field for 85,570 s, one above another.
fn draft_largest_series(edit session: Connection, name: Str, day: Int, command: Str = "FLIGHT") {
  for layer in 0..100 {
    var line =
      "{command} {name}-{layer} DEPART 2999-01-{day.zero_pad(2)}T00:00:00Z SEPARATION 1 DRIFT 0.25"
    line.add(" FROM -9999.99,-9999.99,{2 * layer}")
    for i in 1..200 {
      corner = if i % 2 == 0 { "-9999.99" } else { "9999.99" }
      line.add(" TO {corner},{corner},{2 * layer} AT {430 * i}")
    }

    expect_reply(edit session, line, "OK")
  }
}

// A team may only have 32 sessions, so the racers come from two.
fn team_of(racer: Int) -> Str {
  if racer % 2 == 0 { "red" } else { "blue" }
}

fn race_for_one_spot(port: net.Port) {
  racers = List.filled_by(50, i => client.open_session(port, team_of(i)))
  replies = tasks.map_index(racers.size, i => {
    var session = client.wrap(racers[i])
    hover = "DEPART 2998-01-01T00:00:00Z SEPARATION 1 DRIFT 0 FROM 0,0,9 HOVER 9"
    expect_reply(edit session, "FLIGHT racer-{i} {hover}", "OK")
    ask(edit session, "COMMIT 1")
  })

  winner = replies.find("OK 1") else panic("nobody committed")
  if replies.count(reply => reply.starts_with("ERR conflict ")) != 49 {
    panic("the others weren't all refused")
  }

  var session = client.wrap(racers[winner])
  expect_reply(edit session, "CANCEL {team_of(winner)}/racer-{winner}", "OK")
}

fn file_nine_days(edit session: Connection) {
  for day in 1..=9 {
    draft_largest_series(edit session, "day-{day}", day)
    expect_reply(edit session, "COMMIT 100", "OK 100")
  }
}

// The longest typo, behind a flood of blank lines, stops a commit but keeps the largest draft.
fn file_tenth_day_after_typo(edit session: Connection) {
  draft_largest_series(edit session, "day-10", 10)
  session.send("\n".repeat(100_000) + " ".repeat(16_384) + "\n")
  expect_reply(edit session, "X ".repeat(8_192), "ERR unknown there is no such command")
  expect_refusal(edit session, "COMMIT 100", "unsure")
  expect_reply(edit session, "COMMIT 100 ANYWAY", "OK 100")
}

// Moves the first day's series to the twelfth, by way of the second, which is taken.
fn amend_largest_series(edit session: Connection) {
  names = List.filled_by(100, layer => "red/day-1-{layer}")
  expect_reply(edit session, "AMEND {names.join(" ")}", "OK")
  expect_reply(edit session, "SUGGEST 86400", "OK 0")
  draft_largest_series(edit session, "day-1", 2, command: "REPLAN")
  expect_reply(edit session, "CHECK", "OK")
  expect_reply(edit session, "FETCH 1000", "OK 100 done", rows: 100)
  draft_largest_series(edit session, "day-1", 12, command: "REPLAN")
  expect_reply(edit session, "COMMIT 100", "OK 100")
}

fn expect_amended_series(edit session: Connection) {
  for layer in 0..100 {
    if not ask(edit session, "SHOW red/day-1-{layer}").contains(" DEPART 2999-01-12T") {
      panic("the amendment of day-1-{layer} was lost")
    }
  }
}

fn search_full_field(edit session: Connection) {
  expect_reply(edit session, "FLIGHTS", "OK 1000", rows: 1000)
  draft_largest_series(edit session, "again", 10)
  expect_reply(edit session, "DRAFT", "OK 100", rows: 100)
  expect_reply(edit session, "CHECK", "OK")
  expect_reply(edit session, "FETCH 1000", "OK 100 done", rows: 100)

  // Each flight would meet its twin head on, until that has landed or is on its last leg. There the
  // twin is 65 m ahead after a second.
  expect_reply(edit session, "SUGGEST 86400", "OK {430 * 198 + 1}")
}

// The flights go from corner to corner by way of the middle, and never near the other two corners.
const middle = "-5,-5,0 5,5,500"
const far_corner = "9000,-10000,0 10000,-9000,500"

const first_second = "2998-01-01T00:00:00Z 2998-01-01T00:00:01Z"
const last_time = "9999-01-01T00:00:00Z"

// The longest extension has to be checked against every leg of every flight.
fn extend_in_full_file(edit manager: Connection) {
  expect_reply(edit manager, "CLOSE middle {first_second} {middle}", "OK")
  for i in 0..999 {
    expect_reply(edit manager, "CLOSE corner-{i} {first_second} {far_corner}", "OK")
  }

  occupied = "ERR occupied red/day-2-0 is filed through that box"
  expect_reply(edit manager, "EXTEND middle {last_time}", occupied)
  expect_reply(edit manager, "EXTEND corner-0 {last_time}", "OK")
}

fn expect_extended_closure(edit session: Connection) {
  expect_reply(edit session, "CLOSURES", "OK 1000")
  if session.read_line(16_384) != "corner-0 2998-01-01T00:00:00Z {last_time} {far_corner}" {
    panic("the extension was lost")
  }
}

fn main() {
  first = start_server()
  race_for_one_spot(first.port)
  with_session(first.port, session => {
    file_nine_days(edit session)
    file_tenth_day_after_typo(edit session)
  })

  with_session(first.port, session => amend_largest_series(edit session))
  with_session(first.port, manager => extend_in_full_file(edit manager), team: "manager")
  _ = exec.stop(first.process, :kill, 10s)

  with_server(server => {
    with_session(server.port, session => expect_amended_series(edit session))
    with_session(server.port, session => expect_extended_closure(edit session))
    with_session(server.port, session => search_full_field(edit session))
  })
}
