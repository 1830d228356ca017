// Searches for a delay on a field whose launch pad is in use all day. The server gives up on a
// search after 30 s, and each of these needs about one.
import exec
import net
import settings
import time
import server/listener { Connection }
import ./support/client { expect_reply, start_server, with_session }

const window = 86_400

// A hover over the pad, in seconds after midnight.
data Visit { start: Int, duration: Int }

// `visits` are on file, and their names are in this order. The draft has `ours` in this order, and
// each none stands for a flight that stays away from the pad.
data Day { visits: List<Visit>, ours: List<Visit?> }

fn add_flight(edit session: Connection, name: Str, start: Int, path: Str) {
  departs = time.format(Moment.from_seconds(32_000_000_000 + start))
  expect_reply(
    edit session,
    "FLIGHT {name} DEPART {departs} SEPARATION 1 DRIFT 0 FROM {path}",
    "OK",
  )
}

// It has a waypoint for each second.
fn Visit.path(self) -> Text { "0,0,5{" HOVER 1".repeat(@duration)}" }

// Takes off well away from the pad, and then crosses above it 198 times.
fn patrol(lane: Int, seconds_per_leg: Int) -> Text {
  var path = "500,{10 * lane},0"
  for i in 1..200 {
    corner = if i % 2 == 0 { "-400,-400" } else { "400,400" }
    path.add(" TO {if i == 1 { "500,{10 * lane}" } else { corner }},{20 + 2 * lane}")
    path.add(" AT {seconds_per_leg * i}")
  }

  path
}

fn file_traffic(edit session: Connection, visits: [Visit]) {
  for lane in 0..50 {
    add_flight(edit session, "patrol-{lane}", 0, patrol(100 + lane, 430))
  }

  expect_reply(edit session, "COMMIT 50", "OK 50")

  for index, visit in visits {
    add_flight(edit session, "visit-{index.zero_pad(3)}", visit.start, visit.path())
    expect_reply(edit session, "COMMIT 1", "OK 1")
  }
}

fn expect_suggestion(port: net.Port, folder: Str, day: Day, expected: Str) {
  server = start_server(port, folder)
  with_session(port, session => {
    file_traffic(edit session, day.visits)
    for index, ours in day.ours {
      (start, path) = if ours is some(visit) {
        (visit.start, visit.path())
      } else {
        (0, patrol(index, 9))
      }

      add_flight(edit session, "ours-{index}", start, path)
    }

    expect_reply(edit session, "SUGGEST {window}", expected)
  })

  if exec.stop(server, :term, 10s) is not :exited(0) { panic("the server didn't stop cleanly") }
}

// The pad has no gap until its last visit ends, and the visits' names run against their times.
fn day_without_gaps() -> Day {
  Day {
    visits: List.filled_by(950, i => Visit { start: 60 * (949 - i), duration: 50 }),
    ours: List.filled_by(100, i => if i == 0 {
      some(Visit { start: 0, duration: 20 })
    } else {
      none
    }),
  }
}

fn main() {
  port = settings.port("PORT") else panic("PORT isn't set")
  expect_suggestion(port, "no-gaps", day_without_gaps(), "OK {60 * 949 + 51}")
}
