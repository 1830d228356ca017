// Holds all of a team's sessions, and hangs up on sessions, over real sockets.
import net
import ./support/client { expect_refusal, expect_reply, login, with_connection, with_session }
import ./support/program { with_server }

fn crowd_out_others(port: net.Port) {
  _held = List.filled_by(32, _ => client.open_session(port, "red"))
  for _ in 0..=1000 {
    with_connection(port, extra => expect_refusal(edit extra, login("red"), "too_many"))
  }

  for team in ["blue", "manager"] {
    with_session(port, team: team, _ => {})
  }
}

const crane = "crane 2040-05-01T10:00:00Z 2040-05-01T10:30:00Z"

fn hang_up_without_reading(port: net.Port, ending: Str) {
  with_session(port, team: "manager", manager => {
    expect_reply(edit manager, "CLOSE {crane} -5,-5,0 5,5,50", "OK")
    manager.send("CLOSURES\nREOPEN crane\nCLOSE {crane} -9,-9,0 9,9,50\n{ending}")
  })

  with_session(port, team: "manager", manager => {
    expect_reply(edit manager, "CLOSURES", "OK 1")
    if manager.read_line(99) != "{crane} -9,-9,0 9,9,50" { panic("the box wasn't enlarged") }
    expect_reply(edit manager, "REOPEN crane", "OK")
  })
}

fn main() {
  with_server(server => {
    crowd_out_others(server.port)
    for _ in 0..25 {
      for ending in ["", "REOPEN crane"] { hang_up_without_reading(server.port, ending) }
    }
  })
}
