// A field so crowded that a commit or a search of a hundred flights takes seconds.
import net
import server/listener { Connection }
import ./client { expect_reply, with_session }

pub fn fill_field(port: net.Port) {
  with_session(port, team: "blue", blue => {
    for first in 0..1000 by 100 {
      draft(edit blue, first, 100)
      expect_reply(edit blue, "COMMIT 100", "OK 100")
    }
  })
}

// These all hover at the same time, 50 m apart.
pub fn draft(edit session: Connection, first: Int, count: Int) {
  for k in first..first + count {
    path = "{50 * (k % 100)},{50 * (k / 100)},30{" HOVER 10".repeat(199)}"
    line = "FLIGHT f{k} DEPART 2040-05-01T10:00:00Z SEPARATION 10 DRIFT 2 FROM {path}"
    expect_reply(edit session, line, "OK")
  }
}

// A hover that's well away from the crowd.
pub fn lone_hover(name: Str, departs: Str, seconds: Int = 600) -> Text {
  "{name} DEPART {departs} SEPARATION 10 DRIFT 2 FROM -500,0,30 HOVER {seconds}"
}

pub fn file_lone_hover(edit red: Connection, departs: Str) {
  expect_reply(edit red, "FLIGHT {lone_hover("a", departs)}", "OK")
  expect_reply(edit red, "COMMIT 1", "OK 1")
}

// Drafts a hundred flights, one of which puts red/a back by an hour.
pub fn draft_slow_amendment(edit red: Connection) {
  expect_reply(edit red, "AMEND red/a", "OK")
  expect_reply(edit red, "DELAY 3600", "OK")
  draft(edit red, 1000, 99)
}
