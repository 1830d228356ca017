// Logs in while a team's earlier lines are still running, which takes no time in a simulation.
import net
import tasks
import server/listener { Connection }
import ./support/client {
  expect_prompt_reply, expect_refusal, expect_reply, login, with_connection, with_session,
}
import ./support/crowd { aside }
import ./support/program { with_server }

fn at(hour: Int) -> Text { "2040-05-01T{hour}:00:00Z" }

fn begin(edit session: Connection, lines: Str) {
  session.send("{lines}\n")
  session.flush()
  _ = tasks.sleep(200ms)
}

fn expect_departure(edit red: Connection, hour: Int) {
  expect_reply(edit red, "SHOW red/a", "OK {aside("red/a", at(hour))}")
}

fn expect_amended(port: net.Port, hour: Int) {
  with_session(port, red => {
    expect_departure(edit red, hour)
    for k in 1000..1099 { expect_reply(edit red, "CANCEL red/f{k}", "OK") }
  })
}

fn look_after_hanging_up(port: net.Port) {
  with_session(port, red => {
    crowd.file_aside(edit red, at(10))
    crowd.draft_slow_amendment(edit red)
    begin(edit red, "COMMIT 100")
  })

  expect_amended(port, 11)
}

fn look_with_old_connection_open(port: net.Port) {
  with_session(port, teammate => with_session(port, red => {
    crowd.draft_slow_amendment(edit red)
    begin(edit red, "COMMIT 100")
    with_connection(port, blue => expect_prompt_reply(edit blue, login("blue"), "OK blue"))
    _ = tasks.all(
      () => {
        _ = tasks.sleep(100ms)
        expect_prompt_reply(edit teammate, "CLOSURES", "OK 0")
      },
      () => expect_amended(port, 12),
    )
  }))
}

fn cancel_behind_search(edit red: Connection, is_sent_together: Bool) {
  crowd.draft(edit red, 1000, 100)
  if is_sent_together { return begin(edit red, "SUGGEST 600\nCANCEL red/a") }
  begin(edit red, "SUGGEST 600")
  begin(edit red, "CANCEL red/a")
}

fn file_again(port: net.Port) {
  with_session(port, red => {
    expect_refusal(edit red, "CANCEL red/a", "missing")
    crowd.file_aside(edit red, at(13))
  })
}

fn leave_old_cancels(port: net.Port) {
  for is_sent_together in [true, false] {
    with_session(port, red => cancel_behind_search(edit red, is_sent_together))
    file_again(port)
  }

  with_session(port, red => {
    cancel_behind_search(edit red, is_sent_together: true)
    Net.shutdown(red.socket)
    file_again(port)
    if red.read_exact(8) != "OK 0\nOK\n" { panic("a half-closed session lost its replies") }
  })

  with_session(port, red => expect_departure(edit red, 13))
}

fn main() {
  with_server(server => {
    crowd.fill_field(server.port)
    look_after_hanging_up(server.port)
    look_with_old_connection_open(server.port)
    leave_old_cancels(server.port)
  })
}
