// Searches for a delay on a field whose launch pad is in use all day.
import random
import time
import server/listener { Connection }
import ./support/client { expect_reply, with_session }
import ./support/program { with_server }

const window = 86_400

// Each search takes under a second, so this leaves room for a slow machine.
const time_allowed = 8s

// A hover over the pad, in seconds after midnight.
data Visit { start: Int, duration: Int }

// `visits` are on file, and their names are in this order. The draft has `ours` in this order, and
// each none stands for a flight that stays away from the pad.
data Day { visits: List<Visit>, ours: List<Visit?> }

fn add_flight(edit session: Connection, name: Str, start: Int, path: Str) {
  departs = time.format(Moment.from_seconds(32_000_000_000 + start))
  expect_reply(
    edit session,
    "FLIGHT {name} DEPART {departs} SEPARATION 1 DRIFT 0 FROM {path}",
    "OK",
  )
}

// It has a waypoint for each second.
fn Visit.path(self) -> Text { "0,0,5{" HOVER 1".repeat(@duration)}" }

// Takes off well away from the pad, and then crosses above it 198 times.
fn patrol(lane: Int, seconds_per_leg: Int) -> Text {
  var path = "500,{10 * lane},0"
  for i in 1..200 {
    corner = if i % 2 == 0 { "-400,-400" } else { "400,400" }
    path.add(" TO {if i == 1 { "500,{10 * lane}" } else { corner }},{20 + 2 * lane}")
    path.add(" AT {seconds_per_leg * i}")
  }

  path
}

fn file_traffic(edit session: Connection, visits: [Visit]) {
  for lane in 0..50 {
    add_flight(edit session, "patrol-{lane}", 0, patrol(100 + lane, 430))
  }

  expect_reply(edit session, "COMMIT 50", "OK 50")

  for index, visit in visits {
    add_flight(edit session, "visit-{index.zero_pad(3)}", visit.start, visit.path())
    expect_reply(edit session, "COMMIT 1", "OK 1")
  }
}

// On each of these days, the series has to wait until the last visit has ended.
fn expect_suggestion(folder: Str, day: Day) {
  ends = day.visits.map(visit => visit.start + visit.duration)
  last_end = ends.max() else panic("each day has a visit")
  with_server(folder: folder, server => with_session(server.port, session => {
    file_traffic(edit session, day.visits)
    for index, ours in day.ours {
      (start, path) = if ours is some(visit) {
        (visit.start, visit.path())
      } else {
        (0, patrol(index, 9))
      }

      add_flight(edit session, "ours-{index}", start, path)
    }

    began = Clock.monotonic()
    expect_reply(edit session, "SUGGEST {window}", "OK {last_end + 1}")
    taken = Clock.monotonic() - began
    if taken > time_allowed { panic("the search in {folder} took {taken}") }
  }))
}

// The pad has no gap until its last visit ends, and the visits' names run against their times.
fn day_without_gaps() -> Day {
  Day {
    visits: List.filled_by(950, i => Visit { start: 60 * (949 - i), duration: 50 }),
    ours: List.filled_by(100, i => if i == 0 {
      some(Visit { start: 0, duration: 20 })
    } else {
      none
    }),
  }
}

// `turns` of our flights use the pad one after another, and no gap between the visits on file is
// long enough for them all. The visits' names come in any order, and so may the draft.
fn drawn_day(edit rng: random.Rng, turns: Int, is_shuffled: Bool) -> Day {
  duration = rng.between(100, 199)
  var ours = List<Visit?>()
  for i in 0..100 {
    ours.push(if i < turns { Visit { start: i * (duration + 1), duration } } else { none })
  }

  needed = turns * (duration + 1) - 1
  var visits = List<Visit>(), start = 0
  while start < window - 100 {
    visit = Visit { start, duration: rng.between(45, 60) }
    visits.push(visit)
    start += visit.duration + rng.between(needed / 2, needed)
  }

  rng.shuffle(edit visits)
  if is_shuffled { rng.shuffle(edit ours) }
  Day { visits, ours }
}

fn main() {
  expect_suggestion("no-gaps", day_without_gaps())

  var rng = random.new(1)
  for turns in [1, 2, 10, 100] {
    for is_shuffled in [false, true] {
      expect_suggestion("{turns}-{is_shuffled}", drawn_day(edit rng, turns, is_shuffled))
    }
  }
}
