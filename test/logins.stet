// Logs in while a team's earlier lines are still running, which takes no time in a simulation, or
// are still in a real socket.
import exec
import net
import tasks
import server/listener { Connection }
import ./support/client {
  expect_prompt_reply, expect_refusal, expect_reply, login, with_connection, with_session,
}
import ./support/crowd { lone_hover }
import ./support/program { Server, with_server }

fn at(hour: Int) -> Text { "2040-05-01T{hour}:00:00Z" }

fn begin(edit session: Connection, lines: Str) {
  session.send("{lines}\n")
  session.flush()
  _ = tasks.sleep(200ms)
}

fn expect_departure(edit red: Connection, hour: Int) {
  expect_reply(edit red, "SHOW red/a", "OK {lone_hover("red/a", at(hour))}")
}

fn expect_amended(port: net.Port, hour: Int) {
  with_session(port, red => {
    expect_departure(edit red, hour)
    for k in 1000..1099 { expect_reply(edit red, "CANCEL red/f{k}", "OK") }
  })
}

fn look_after_hanging_up(port: net.Port) {
  with_session(port, red => {
    crowd.file_lone_hover(edit red, at(10))
    crowd.draft_slow_amendment(edit red)
    begin(edit red, "COMMIT 100")
  })

  expect_amended(port, 11)
}

fn look_with_old_connection_open(port: net.Port) {
  with_session(port, teammate => with_session(port, red => {
    crowd.draft_slow_amendment(edit red)
    begin(edit red, "COMMIT 100")
    with_connection(port, blue => expect_prompt_reply(edit blue, login("blue"), "OK blue"))
    _ = tasks.all(
      () => {
        _ = tasks.sleep(100ms)
        expect_prompt_reply(edit teammate, "CLOSURES", "OK 0")
      },
      () => expect_amended(port, 12),
    )
  }))
}

fn cancel_behind_search(edit red: Connection, is_sent_together: Bool) {
  crowd.draft(edit red, 1000, 100)
  if is_sent_together { return begin(edit red, "SUGGEST 600\nCANCEL red/a") }
  begin(edit red, "SUGGEST 600")
  begin(edit red, "CANCEL red/a")
}

fn file_again(port: net.Port) {
  with_session(port, red => {
    expect_refusal(edit red, "CANCEL red/a", "missing")
    crowd.file_lone_hover(edit red, at(13))
  })
}

fn leave_old_cancels(port: net.Port) {
  for is_sent_together in [true, false] {
    with_session(port, red => cancel_behind_search(edit red, is_sent_together))
    file_again(port)
  }

  with_session(port, red => {
    cancel_behind_search(edit red, is_sent_together: true)
    Net.shutdown(red.socket)
    file_again(port)
    if red.read_exact(8) != "OK 0\nOK\n" { panic("a half-closed session lost its replies") }
  })

  with_session(port, red => expect_departure(edit red, 13))
}

// The server is paused, so that it finds both logins at once, and reads the later one first.
fn log_in_together(server: Server) {
  with_connection(server.port, earlier => {
    _ = tasks.sleep(50ms)
    if Exec.signal(server.process, :stop, false) is not :done { panic("the server wasn't paused") }
    _ = tasks.sleep(50ms)
    with_connection(server.port, later => {
      earlier.send("{login("manager")}\nCLOSE crane {at(10)} 2040-05-01T10:30:00Z -5,-5,0 5,5,50\n")
      later.send("{login("manager")}\nCLOSURES\n")
      if Exec.signal(server.process, :cont, false) is not :done {
        panic("the server wasn't resumed")
      }

      if later.read_exact(16) != "OK manager\nOK 1\n" { panic("a login overtook a change") }
    })
  })
}

// The teammate's input never runs out, so the login has to stop waiting at what had arrived.
fn log_in_during_flood(port: net.Port) {
  with_connection(port, fresh => with_session(port, teammate => {
    blank_lines = "\n".repeat(1 << 20)
    tasks.cancel_when(
      () => {
        _ = tasks.sleep(200ms)
        expect_reply(edit fresh, login("red"), "OK red")
      },
      () => {
        while Net.write(teammate.socket, blank_lines) is :sent {}
      },
    )
  }))
}

fn main() {
  with_server(server => {
    crowd.fill_field(server.port)
    look_after_hanging_up(server.port)
    look_with_old_connection_open(server.port)
    leave_old_cancels(server.port)
  })

  with_server(folder: "empty", server => {
    log_in_together(server)
    log_in_during_flood(server.port)
  })
}
