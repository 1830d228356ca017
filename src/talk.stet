// Handles one connection: it reads each line, has it carried out, and sends the reply.
import error
import net
import server/listener
import server/rules
import ./protocol { Request }
import ./refusal { Refusal }
import ./replies
import ./state { database }

const max_line_size = 16_384

pub const options: listener.Options = listener.Options {
  files_per_connection: 0,
  request_read_timeout: 30s,
  shutdown_timeout: 4s,
}

pub fn handle_connection(edit connection: listener.Connection) {
  loop {
    connection.mark_idle()
    line = connection.read_line(max_line_size)
    reply = respond(protocol.parse(line)) catch e {
      match e {
        // The client may be speaking another protocol, so its later lines mustn't run.
        Refusal(:unknown) => return connection.send("{replies.refused(:unknown)}\n")
        Refusal(reason) => replies.refused(reason)
        error.Error(failure) => {
          Log.line("can't save a change: {failure}")
          replies.refused(if failure.had_no_effect() { :not_saved } else { :unconfirmed })
        }
      }
    }

    connection.send("{reply}\n")
  }
}

fn respond(request: Request) -> Text {
  match request {
    :close(name, closure) => {
      database.change(rules.no_caller(), (state, _) => state.close(name, closure))
      "OK"
    }
    :closures => replies.listing(
      database.state().closures.all().map(row => replies.closure_row(row.key(), row.value()))
    )
  }
}

pub fn send_goodbye(socket: net.Conn, reason: listener.EndReason) {
  match reason {
    :full => _ = Net.write(socket, "{replies.refused(:busy)}\n")
    :too_long => _ = Net.write(socket, "{replies.refused(:too_long)}\n")
    :draining | :idle | :stopped(_) | :closed | :aborted => {}
  }
}
