// Handles one connection: it signs a team in, and then answers each of its lines.
import error
import net
import server/auth_throttle
import server/config
import server/listener
import ./names { Name }
import ./protocol
import ./refusal { Occupied, Refusal, Stale }
import ./replies
import ./session { Session }

const max_line_size = 16_384

// A draft is lost with its connection, so a team that has signed in gets time to think.
const session_idle_timeout = 1h

pub const options: listener.Options = listener.Options {
  files_per_connection: 0,
  memory_per_connection: 4 << 20,  // the largest draft, and a cursor's snapshot of a busy field
  request_read_timeout: 30s,
  shutdown_timeout: 4s,
}

pub fn handle_connection(edit connection: listener.Connection, tokens: config.Tokens) {
  greeting = next_line(edit connection)
  team = sign_in(connection.socket, greeting, tokens) catch reason {
    return connection.send("{replies.refused(reason)}\n")
  }

  send_now(edit connection, "OK {team}")
  connection.idle_timeout = session_idle_timeout
  run_session(edit connection, Session(team))
}

fn sign_in(socket: net.Conn, line: [u8], tokens: config.Tokens) -> Name {
  token = protocol.parse_login(line) else fail Refusal.login
  match auth_throttle.verify_token_text(socket, token, tokens) {
    :valid(team) => Name.of(team) else panic("main checked each team's name")
    :invalid => fail Refusal.login
    :try_later => fail Refusal.busy
  }
}

fn run_session(edit connection: listener.Connection, take session: Session) {
  loop {
    line = next_line(edit connection)
    if line.utf8() is some(text) and text.is_blank() { continue }
    reply = session.answer_line(line) catch e {
      match e {
        Refusal(reason) => replies.refused(reason)
        Occupied(refusal) => replies.occupied(refusal)
        Stale(refusal) => replies.stale(refusal)
        error.Error(failure) => {
          Log.line("can't save a change: {failure}")
          replies.refused(if failure.had_no_effect() { :not_saved } else { :unconfirmed })
        }
      }
    }

    send_now(edit connection, reply)
  }
}

// `send` alone holds a reply back while more requests are waiting, and those may take many seconds.
fn send_now(edit connection: listener.Connection, reply: Str) {
  connection.send("{reply}\n")
  connection.flush()
}

fn next_line(edit connection: listener.Connection) -> List<u8> {
  connection.mark_idle()
  connection.read_line(max_line_size)
}

pub fn send_goodbye(socket: net.Conn, reason: listener.EndReason) {
  match reason {
    :full => _ = Net.write(socket, "{replies.refused(:busy)}\n")
    :too_long => _ = Net.write(socket, "{replies.refused(:too_long)}\n")
    :draining | :idle | :stopped(_) | :closed | :aborted => {}
  }
}
