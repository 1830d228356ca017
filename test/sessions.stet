// Logs in to the built server, and hangs up on it, over real sockets.
import exec
import net
import settings
import ./support/client {
  expect_refusal, expect_reply, login, start_server, with_connection, with_session,
}

fn crowd_out_others(port: net.Port) {
  _held = List.filled_by(32, _ => {
    socket = net.connect("127.0.0.1", port)
    var session = client.wrap(socket)
    expect_reply(edit session, login("red"), "OK red")
    socket
  })

  for _ in 0..=1000 {
    with_connection(port, extra => expect_refusal(edit extra, login("red"), "too_many"))
  }

  for team in ["blue", "manager"] {
    with_session(port, team: team, _ => {})
  }
}

fn main() {
  port = settings.port("PORT") else panic("PORT isn't set")
  server = start_server(port)
  crowd_out_others(port)
  if exec.stop(server, :term, 10s) is not :exited(0) { panic("the server didn't stop cleanly") }
}
