// Talks to the built server, for the scripts.
import net
import server/listener { Connection }
import ./program { token_of }

pub fn with_session<T, E>(
  port: net.Port,
  talk: fn(edit Connection) -> T fails E,
  team: Str = "red",
) -> T {
  with_connection(port, session => {
    expect_reply(edit session, login(team), "OK {team}")
    talk(edit session)
  })
}

// The session lasts until its socket is dropped.
pub fn open_session(port: net.Port, team: Str) -> net.Conn {
  socket = net.connect("127.0.0.1", port)
  var session = wrap(socket)
  expect_reply(edit session, login(team), "OK {team}")
  socket
}

// Hangs up as soon as `talk` returns.
pub fn with_connection<T, E>(port: net.Port, talk: fn(edit Connection) -> T fails E) -> T {
  socket = net.connect("127.0.0.1", port)
  var connection = wrap(socket)
  talk(edit connection)
}

pub fn wrap(socket: net.Conn) -> Connection { listener.wrap_outgoing(socket.id(), 60s) }

pub fn login(team: Str) -> Text { "LOGIN {token_of(team)}" }

pub fn ask(edit session: Connection, request: Str) -> Text {
  session.send("{request}\n")
  session.read_line(16_384).utf8_lossy()
}

pub fn expect_reply(edit session: Connection, request: Str, expected: Str, rows: Int = 0) {
  reply = ask(edit session, request)
  if reply != expected {
    panic("{request.first_bytes(40)} gave {reply}, not {expected}")
  }

  for _ in 0..rows { session.skip_line() }
}

pub fn expect_refusal(edit session: Connection, request: Str, reason: Str) {
  reply = ask(edit session, request)
  if not reply.starts_with("ERR {reason} ") { panic("{request} gave {reply}, not {reason}") }
}

// A second is well within the time of a large commit, but leaves room for a slow machine.
pub fn expect_prompt_reply(edit session: Connection, request: Str, expected: Str) {
  began = Clock.monotonic()
  expect_reply(edit session, request, expected)
  taken = Clock.monotonic() - began
  if taken > 1s { panic("{expected} took {taken}") }
}
