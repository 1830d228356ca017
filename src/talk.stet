// Handles one connection: it signs a team in, and then answers each of its lines.
import error
import net
import server/auth_throttle
import server/config
import server/listener
import ./client { Client }
import ./link
import ./names { Name }
import ./protocol
import ./refusal { Occupied, Refusal, Stale }
import ./replies
import ./roster { Sessions }
import ./session { Session }

// A draft is lost with its connection, so a team that has signed in gets time to think.
const session_idle_timeout = 1h

pub const options: listener.Options = listener.Options {
  files_per_connection: 0,
  memory_per_connection: 4 << 20,  // the largest draft, and a cursor's snapshot of a busy field
  request_read_timeout: 30s,
  shutdown_timeout: 4s,
}

pub fn handle_connection(edit connection: listener.Connection, tokens: config.Tokens) {
  connection.mark_idle()
  greeting = connection.read_line(link.max_line_size)
  team = sign_in(connection.socket, greeting, tokens) catch reason {
    return connection.send("{replies.refused(reason)}\n")
  }

  place = Sessions.join(team) else return connection.send("{replies.refused(:too_many)}\n")
  connection.idle_timeout = session_idle_timeout
  var client = Client(place)
  client.wait_for_team(edit connection)
  client.send(edit connection, "OK {team}")
  run_session(edit connection, edit client, Session(team))
}

fn sign_in(socket: net.Conn, line: [u8], tokens: config.Tokens) -> Name {
  token = protocol.parse_login(line) else fail Refusal.login
  match auth_throttle.verify_token_text(socket, token, tokens) {
    :valid(team) => Name.of(team) else panic("main checked each team's name")
    :invalid => fail Refusal.login
    :try_later => fail Refusal.busy
  }
}

fn run_session(edit connection: listener.Connection, edit client: Client, take session: Session) {
  loop {
    line = client.next_line(edit connection)
    if line.utf8() is some(text) and text.is_blank() { continue }
    reply = session.answer_line(line) catch e {
      match e {
        Refusal(reason) => replies.refused(reason)
        Occupied(refusal) => replies.occupied(refusal)
        Stale(refusal) => replies.stale(refusal)
        error.Error(failure) => {
          Log.line("can't save a change: {failure}")
          replies.refused(if failure.had_no_effect() { :not_saved } else { :unconfirmed })
        }
      }
    }

    client.send(edit connection, reply)
  }
}

pub fn send_goodbye(socket: net.Conn, reason: listener.EndReason) {
  match reason {
    :full => _ = Net.write(socket, "{replies.refused(:busy)}\n")
    :too_long => _ = Net.write(socket, "{replies.refused(:too_long)}\n")
    :draining | :idle | :stopped(_) | :closed | :aborted => {}
  }
}
