// Carries a session's lines and replies, and releases its team's later logins whenever it's between
// two lines. Lines that have been read outlast the connection.
import net
import sockets { Sockets }
import tasks
import server/listener { Connection, EndReason }
import ./backlog { Backlog, has_change }
import ./roster { Place, Sessions }

pub const max_line_size = 16_384

// How long a client may go without reading any of a reply.
const write_timeout = 60s

// This only bounds memory. A login waits for input that's further ahead, until that can be read.
const max_read_ahead = 1 << 20

// Reading ahead either buffers all that it was asked for and has arrived, or runs out of room.
type ReadAhead = caught_up | out_of_room

pub type Link {
  place: Place,
  backlog: Backlog? = none,
  is_lost: Bool = false,  // Nothing more is sent, or read from the socket.
}

pub fn Link.new(take place: Place) -> Link { Link { place } }

// Waits until no line that the team sent before this session's login can change what's on file.
pub fn Link.wait_for_team(edit self, edit connection: Connection) {
  // Logins that arrive together may be read in any order, so let those with changes go first.
  _ = tasks.sleep(1ms)
  if @read_ahead(edit connection, most_arrived(connection)) is :caught_up
      and not has_change(connection.buffered()) {
    Sessions.go_last(@place)
  }

  is_released = @place.news().wait_until(forever, () => Sessions.is_released(@place))
  if not is_released or tasks.is_canceled() { fail EndReason.draining }
}

pub fn Link.next_line(edit self, edit connection: Connection) -> List<u8> {
  loop {
    @release_logins(edit connection)
    connection.mark_idle()
    line = if connection.buffered().has('\n') {
      connection.read_line(max_line_size)
    } else if @is_lost {
      fail EndReason.aborted
    } else {
      connection.read_line_or(max_line_size, @place.news(), () => @has_new_login()) else continue
    }

    if edit @backlog is some(pending) {
      pending.advance(line.size + if connection.had_crlf { 2 } else { 1 })
    }

    return line
  }
}

// This writes to the socket itself, because a `Connection` gives no more lines once one of its own
// writes has failed.
pub fn Link.send(edit self, edit connection: Connection, reply: Str) {
  if @is_lost { return }
  (socket, line) = (connection.socket, "{reply}\n")
  :sent(count) = Net.write_some(socket, line) else {
    @is_lost = true
    return
  }

  if count == line.size { return }

  // The client is slow to read, or its link has died, which is no reason for a login to wait.
  (_, outcome) = tasks.race(
    () => {
      while not tasks.is_canceled() and @place.news().wait_until(forever, () => @has_new_login()) {
        tasks.uncanceled(forever, () => @release_logins(edit connection))
      }
    },
    () => tasks.idle_write_timeout(write_timeout, () => Net.write(socket, line.bytes[count..])),
  )
  if outcome is not :sent { @is_lost = true }
}

fn Link.has_new_login(self) -> Bool {
  @backlog is none and Sessions.latest_held_turn(@place) is not none
}

// Releases each login that it can, and keeps the backlog of the first that it can't.
fn Link.release_logins(edit self, edit connection: Connection) {
  loop {
    var pending = @backlog.take()
      else Backlog(Sessions.latest_held_turn(@place) else return, most_arrived(connection))
    if pending.unmeasured() is some(bound) and @read_ahead(edit connection, bound) is :caught_up {
      pending.measure(connection.buffered())
    }

    if not pending.is_done() {
      @backlog = pending
      return
    }

    Sessions.release_through(@place, pending.turn)
  }
}

// The most input that can be waiting, here and in the system. That bounds a login's wait for a
// client that never stops sending.
fn most_arrived(connection: Connection) -> Size {
  :ok(:number(capacity)) =
    Sockets.get_option(connection.socket, :receive_buffer) else return Size.max_items()
  connection.buffered_size() + capacity
}

// Buffers as much of the next `size` bytes as has arrived.
fn Link.read_ahead(edit self, edit connection: Connection, size: Size) -> ReadAhead {
  while connection.buffered_size() < size and not @is_lost {
    match Net.peek(connection.socket) {
      :quiet => break
      :broken => @is_lost = true
      :has_input => {
        if connection.buffered_size() >= max_read_ahead { return :out_of_room }

        // Otherwise this input would count as a late part of the request that was read last.
        connection.mark_idle()
        connection.fill_buffer() catch reason {
          // A client that has only closed its sending side still gets its replies.
          @is_lost = reason is not :closed
          break
        }
      }
    }
  }

  :caught_up
}
