// Logs in to the built server, and hangs up on it, over real sockets.
import exec
import net
import tasks
import ./support/client { expect_refusal, expect_reply, login, with_connection, with_session }
import ./support/program { Server, with_server }

fn crowd_out_others(port: net.Port) {
  _held = List.filled_by(32, _ => {
    socket = net.connect("127.0.0.1", port)
    var session = client.wrap(socket)
    expect_reply(edit session, login("red"), "OK red")
    socket
  })

  for _ in 0..=1000 {
    with_connection(port, extra => expect_refusal(edit extra, login("red"), "too_many"))
  }

  for team in ["blue", "manager"] {
    with_session(port, team: team, _ => {})
  }
}

const crane = "crane 2040-05-01T10:00:00Z 2040-05-01T10:30:00Z"

fn hang_up_without_reading(port: net.Port, ending: Str) {
  with_session(port, team: "manager", manager => {
    expect_reply(edit manager, "CLOSE {crane} -5,-5,0 5,5,50", "OK")
    manager.send("CLOSURES\nREOPEN crane\nCLOSE {crane} -9,-9,0 9,9,50\n{ending}")
  })

  with_session(port, team: "manager", manager => {
    expect_reply(edit manager, "CLOSURES", "OK 1")
    if manager.read_line(99) != "{crane} -9,-9,0 9,9,50" { panic("the box wasn't enlarged") }
    expect_reply(edit manager, "REOPEN crane", "OK")
  })
}

// The server is paused, so that it finds both logins at once, and reads the later one first.
fn log_in_together(server: Server) {
  with_connection(server.port, earlier => {
    _ = tasks.sleep(50ms)
    if Exec.signal(server.process, :stop, false) is not :done { panic("the server wasn't paused") }
    _ = tasks.sleep(50ms)
    with_connection(server.port, later => {
      earlier.send("{login("manager")}\nCLOSE {crane} -5,-5,0 5,5,50\n")
      later.send("{login("manager")}\nCLOSURES\n")
      if Exec.signal(server.process, :cont, false) is not :done {
        panic("the server wasn't resumed")
      }

      if later.read_exact(16) != "OK manager\nOK 1\n" { panic("a login overtook a change") }
    })
  })
}

// The teammate's input never runs out, so the login has to stop waiting at what had arrived.
fn log_in_during_flood(port: net.Port) {
  with_connection(port, fresh => with_session(port, teammate => {
    blank_lines = "\n".repeat(1 << 20)
    tasks.cancel_when(
      () => {
        _ = tasks.sleep(200ms)
        expect_reply(edit fresh, login("red"), "OK red")
      },
      () => {
        while Net.write(teammate.socket, blank_lines) is :sent {}
      },
    )
  }))
}

fn main() {
  with_server(server => {
    crowd_out_others(server.port)
    for _ in 0..25 {
      for ending in ["", "REOPEN crane"] { hang_up_without_reading(server.port, ending) }
    }

    log_in_together(server)
    log_in_during_flood(server.port)
  })
}
