// Has flights depart while a commit is being checked, which takes no time in a simulation.
import tasks
import time
import server/listener { Connection }
import ./support/client { expect_refusal, expect_reply, with_session }
import ./support/crowd { lone_hover }
import ./support/program { with_server }

fn in_a_few_seconds() -> Moment { Moment.from_seconds(Clock.now().seconds() + 4) }

fn timestamp(moment: Moment) -> Text { time.Timestamp.of(moment).text() }

fn wait_until_just_before(moment: Moment) { _ = tasks.sleep(moment - Clock.now() - 500ms) }

fn amend_as_original_departs(edit red: Connection, departs: Moment) {
  crowd.file_lone_hover(edit red, timestamp(departs))
  crowd.draft_slow_amendment(edit red)
  wait_until_just_before(departs)
  expect_refusal(edit red, "COMMIT 100", "departed")
  expect_reply(edit red, "SHOW red/a", "OK {lone_hover("red/a", timestamp(departs))}")
  expect_reply(edit red, "FLIGHTS", "OK 1001", rows: 1001)
  expect_reply(edit red, "DRAFT", "OK 100", rows: 100)
}

fn expect_airspace_kept(edit other: Connection, departs: Moment) {
  expect_reply(edit other, "FLIGHT {lone_hover("b", timestamp(departs + 60s), 60)}", "OK")
  expect_refusal(edit other, "COMMIT 1", "conflict")
}

// `past` goes by when the commit's turn came.
fn file_as_new_flight_departs(edit red: Connection, departs: Moment) {
  expect_reply(edit red, "FLIGHT {lone_hover("a", timestamp(departs))}", "OK")
  crowd.draft(edit red, 1000, 99)
  wait_until_just_before(departs)
  expect_reply(edit red, "COMMIT 100", "OK 100")
}

fn main() {
  with_server(server => {
    crowd.fill_field(server.port)

    departs = in_a_few_seconds()
    with_session(server.port, red => amend_as_original_departs(edit red, departs))
    with_session(server.port, team: "manager", manager => {
      expect_airspace_kept(edit manager, departs)
      expect_reply(edit manager, "CANCEL red/a GROUNDED", "OK")
    })

    with_session(server.port, red => file_as_new_flight_departs(edit red, in_a_few_seconds()))
  })
}
