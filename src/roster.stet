// Keeps track of each team's sessions, and of the logins that are waiting for them. Each login has
// a
// *turn*. Every session with an earlier turn holds it up, and *releases* it once none of its lines
// that had arrived by then can still change what's on file.
import tasks
import ./names { Name }

const max_sessions_per_team = 32
const changed = tasks.Notify.new()

pub shared port Sessions = Roster {
  join,
  leave,
  go_last,
  latest_held_turn,
  release_through,
  is_released,
}

pub data Turn { number: Int }

pub Turn is Ordered

// A session keeps its `id`, but `go_last` gives it a new turn. It never holds up its own turn or an
// earlier one, so no two wait for each other.
data Member { id: Int, turn: Turn, released_through: Turn }

// A team's members are in the order of their turns.
pub type Roster { teams: Map<Name, List<Member>> = Map(), ids_given: Int = 0, turns_given: Int = 0 }
  // No team ever holds more than 32 sessions.
  claim every _, members in @teams { members.size <= 32 }

// A session's place among its team's, which comes free however the session ends.
pub unique type Place { team: Name, id: Int } cleanup Sessions.leave(team, id)

// This is woken when one of the team's sessions joins, leaves, goes last or releases a login.
pub fn Place.news(self) -> tasks.Notify { changed.derive_from_text(@team) }

pub fn Roster.new() -> Roster { Roster {} }

spec fn Roster.held_by(self, team: Name) -> Int { @teams.get(team)?.size else 0 }

fn with_next_turn(id: Int, edit turns_given: Int) -> Member {
  turns_given += 1
  turn = Turn { number: turns_given }
  Member { id, turn, released_through: turn }
}

pub fn Roster.join(edit self, team: Name) -> Place? {
  // Only a team's own sessions can keep it out, and each one counts.
  claim (result is none) == ((old self).held_by(team) == 32)
  claim if result is not none { @held_by(team) == (old self).held_by(team) + 1 }

  edit members = @teams.get_or_insert(team, [])
  if members.size >= max_sessions_per_team { return none }
  @ids_given += 1
  members.push(with_next_turn(@ids_given, edit @turns_given))
  changed.derive_from_text(team).wake_all()
  Place { team, id: @ids_given }
}

fn Roster.leave(edit self, team: Name, id: Int) {
  edit members = @teams.get(team) else return
  members.retain(member => member.id != id)
  changed.derive_from_text(team).wake_all()
}

// Trades a login's turn for one after all of its team's. That releases them, so it's only for a
// login that has no changes to run.
pub fn Roster.go_last(edit self, place: Place) {
  edit members = @teams.get(place.team) else return
  _ = members.remove(members.find_where(member => member.id == place.id) else return)
  members.push(with_next_turn(place.id, edit @turns_given))
  place.news().wake_all()
}

// Returns the latest turn that this session is holding up, if there's one.
pub fn Roster.latest_held_turn(self, place: Place) -> Turn? {
  members = try @teams.get(place.team)
  own = try members.first_where(member => member.id == place.id)
  latest = try members.last()
  if latest.turn > own.released_through { latest.turn } else { none }
}

// This session no longer holds up that turn, or any earlier one.
pub fn Roster.release_through(edit self, place: Place, turn: Turn) {
  edit members = @teams.get(place.team) else return
  for edit member in members {
    if member.id == place.id { member.released_through = turn }
  }

  place.news().wake_all()
}

// Whether all of the team's sessions have released this one's login.
pub fn Roster.is_released(self, place: Place) -> Bool {
  @teams.get(place.team) is some(members)
    and members.first_where(member => member.id == place.id) is some(own)
    and members.all(member => member.released_through >= own.turn)
}
