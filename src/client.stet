// A signed-in client, as its team's logins see it. Its own login waits for its teammates' earlier
// changes, and it releases their later logins whenever it's between two lines.
import tasks
import server/listener { Connection, EndReason }
import ./backlog { Backlog, has_change }
import ./link { Link }
import ./roster { Place, Sessions }

// A login pauses for this long, in the hope that any which arrived with it are read meanwhile.
// Nothing ensures that they are, and a login doesn't wait for one that's read later.
const pause_for_other_logins = 1ms

pub type Client { link: Link = Link(), holdup: Holdup }

// The logins that a session is holding up. The backlog is for the first that it can't release yet.
type Holdup { place: Place, backlog: Backlog? = none }

pub fn Client.new(take place: Place) -> Client { Client { holdup: Holdup { place } } }

// Waits until no line that has arrived from the team's earlier sessions can change what's on file.
// A connection only counts as a session once its `LOGIN` has been read.
pub fn Client.wait_for_team(edit self, edit connection: Connection) {
  @give_way_to_changes(edit connection)
  place = @holdup.place
  is_released = place.news().wait_until(forever, () => Sessions.is_released(place))
  if not is_released or tasks.is_canceled() { fail EndReason.draining }
}

// Logins that arrive together may be read in any order. As a best effort, one that has no change
// sent behind it goes after the others.
fn Client.give_way_to_changes(edit self, edit connection: Connection) {
  _ = tasks.sleep(pause_for_other_logins)
  if @link.read_ahead(edit connection, link.most_arrived(connection)) is :caught_up
      and not has_change(connection.buffered()) {
    Sessions.go_last(@holdup.place)
  }
}

pub fn Client.next_line(edit self, edit connection: Connection) -> List<u8> {
  loop {
    @holdup.release_logins(edit @link, edit connection)
    news = @holdup.place.news()
    line = @link.read_line_or(edit connection, news, () => @holdup.has_new_login()) else continue
    if edit @holdup.backlog is some(pending) {
      pending.advance(line.size + link.size_of_last_ending(connection))
    }

    return line
  }
}

// A client that's slow to read, or whose link has died, is no reason for a login to wait.
pub fn Client.send(edit self, edit connection: Connection, reply: Str) {
  @link.send(
    connection.socket,
    reply,
    while_stalled: stalled => @holdup.release_until_canceled(edit stalled, edit connection),
  )
}

fn Holdup.has_new_login(self) -> Bool {
  @backlog is none and Sessions.latest_held_turn(@place) is not none
}

fn Holdup.release_until_canceled(edit self, edit own_link: Link, edit connection: Connection) {
  while not tasks.is_canceled() and @place.news().wait_until(forever, () => @has_new_login()) {
    tasks.uncanceled(forever, () => @release_logins(edit own_link, edit connection))
  }
}

// Releases each login that it can, and keeps the backlog of the first that it can't.
fn Holdup.release_logins(edit self, edit own_link: Link, edit connection: Connection) {
  loop {
    var pending = @backlog.take()
      else Backlog(Sessions.latest_held_turn(@place) else return, link.most_arrived(connection))
    if pending.unmeasured() is some(bound)
        and own_link.read_ahead(edit connection, bound) is :caught_up {
      pending.measure(connection.buffered())
    }

    if not pending.is_done() {
      @backlog = pending
      return
    }

    Sessions.release_through(@place, pending.turn)
  }
}
