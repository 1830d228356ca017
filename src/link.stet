// Carries a session's lines and replies. Lines that have been read outlast the connection.
import tasks
import server/listener { Connection, EndReason }

const max_line_size = 16_384

// How long a client may go without reading any of a reply.
const write_timeout = 60s

pub type Link {
  is_lost: Bool = false,  // Nothing more is sent, or read from the socket.
}

pub fn Link.new() -> Link { Link {} }

pub fn read_line(edit connection: Connection) -> List<u8> {
  connection.mark_idle()
  connection.read_line(max_line_size)
}

pub fn Link.next_line(self, edit connection: Connection) -> List<u8> {
  if @is_lost and not connection.buffered().has('\n') { fail EndReason.aborted }
  read_line(edit connection)
}

// This writes to the socket itself, because a `Connection` gives no more lines once one of its own
// writes has failed.
pub fn Link.send(edit self, connection: Connection, reply: Str) {
  if @is_lost { return }
  outcome = tasks.idle_write_timeout(write_timeout, () => Net.write(connection.socket, "{reply}\n"))
  @is_lost = outcome is not :sent
}
