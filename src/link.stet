// Carries a session's lines and replies. Lines that have been read outlast the connection.
import net
import sockets { Sockets }
import tasks
import server/listener { Connection, EndReason }

pub const max_line_size = 16_384

// How long a client may go without reading any of a reply.
const write_timeout = 60s

// This only bounds memory. Input that's further ahead can be read once some of this has run.
const max_read_ahead = 1 << 20

// Reading ahead either buffers all that it was asked for and has arrived, or runs out of room.
pub type ReadAhead = caught_up | out_of_room

pub type Link {
  is_lost: Bool = false,  // Nothing more is sent, or read from the socket.
}

pub fn Link.new() -> Link { Link {} }

// Returns none if `should_stop` becomes true before a whole line has arrived. That's asked whenever
// `news` is woken.
pub fn Link.read_line_or(
  self,
  edit connection: Connection,
  news: tasks.Notify,
  should_stop: fn() -> Bool,
) -> List<u8>? {
  connection.mark_idle()
  if connection.buffered().has('\n') { return connection.read_line(max_line_size) }
  if @is_lost { fail EndReason.aborted }
  connection.read_line_or(max_line_size, news, should_stop)
}

// The bytes that ended the line that was read last.
pub fn size_of_last_ending(connection: Connection) -> Size {
  if connection.had_crlf { 2 } else { 1 }
}

// If the client is slow to read, `while_stalled` runs meanwhile, until it's canceled. This writes
// to the socket itself, because a `Connection` gives no more lines once one of its own writes has
// failed.
pub fn Link.send(edit self, socket: net.Conn, reply: Str, while_stalled: fn(edit Link)) {
  if @is_lost { return }
  line = "{reply}\n"
  :sent(count) = Net.write_some(socket, line) else {
    @is_lost = true
    return
  }

  if count == line.size { return }
  (_, outcome) = tasks.race(
    () => while_stalled(edit self),
    () => tasks.idle_write_timeout(write_timeout, () => Net.write(socket, line.bytes[count..])),
  )
  if outcome is not :sent { @is_lost = true }
}

// The most input that can be waiting, here and in the system, even from a client that never stops
// sending.
pub fn most_arrived(connection: Connection) -> Size {
  :ok(:number(capacity)) =
    Sockets.get_option(connection.socket, :receive_buffer) else return Size.max_items()
  connection.buffered_size() + capacity
}

// Buffers as much of the next `size` bytes as has arrived.
pub fn Link.read_ahead(edit self, edit connection: Connection, size: Size) -> ReadAhead {
  while connection.buffered_size() < size and not @is_lost {
    match Net.peek(connection.socket) {
      :quiet => break
      :broken => @is_lost = true
      :has_input => {
        if connection.buffered_size() >= max_read_ahead { return :out_of_room }

        // Otherwise this input would count as a late part of the request that was read last.
        connection.mark_idle()
        connection.fill_buffer() catch reason {
          // A client that has only closed its sending side still gets its replies.
          @is_lost = reason is not :closed
          break
        }
      }
    }
  }

  :caught_up
}
