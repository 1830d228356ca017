// Keeps track of each team's sessions, and of the logins that are waiting for them. A session
// *clears* a login once none of its lines that had arrived by then can still change what's on file.
import tasks
import ./names { Name }

const max_sessions_per_team = 32
const changed = tasks.Notify.new()

pub shared port Sessions = Roster { join, leave, uncleared_login, clear, is_cleared }

// Logins are numbered in the order that they're read, and a session has the number of its login.
data Member { number: Int, cleared_through: Int }

pub type Roster { teams: Map<Name, List<Member>> = Map(), last_number: Int = 0 }
  // No team ever holds more than 32 sessions.
  claim every _, members in @teams { members.size <= 32 }

// A session's place among its team's, which comes free however the session ends.
pub unique type Place { team: Name, number: Int } cleanup Sessions.leave(team, number)

// This is woken when one of the team's sessions joins, leaves or clears a login.
pub fn Place.news(self) -> tasks.Notify { changed.derive_from_text(@team) }

pub fn Roster.new() -> Roster { Roster {} }

spec fn Roster.held_by(self, team: Name) -> Int { @teams.get(team)?.size else 0 }

pub fn Roster.join(edit self, team: Name) -> Place? {
  // Only a team's own sessions can keep it out, and each one counts.
  claim (result is none) == ((old self).held_by(team) == 32)
  claim if result is not none { @held_by(team) == (old self).held_by(team) + 1 }

  edit members = @teams.get_or_insert(team, [])
  if members.size >= max_sessions_per_team { return none }
  @last_number += 1
  members.push(Member { number: @last_number, cleared_through: @last_number })
  changed.derive_from_text(team).wake_all()
  Place { team, number: @last_number }
}

fn Roster.leave(edit self, team: Name, number: Int) {
  edit members = @teams.get(team) else return
  members.retain(member => member.number != number)
  changed.derive_from_text(team).wake_all()
}

// Returns the team's latest login, unless this session has cleared it.
pub fn Roster.uncleared_login(self, place: Place) -> Int? {
  members = try @teams.get(place.team)
  own = try members.first_where(member => member.number == place.number)
  latest = try members.last()
  if latest.number > own.cleared_through { latest.number } else { none }
}

// Clears that login and every earlier one.
pub fn Roster.clear(edit self, place: Place, login: Int) {
  edit members = @teams.get(place.team) else return
  for edit member in members {
    if member.number == place.number { member.cleared_through = login }
  }

  place.news().wake_all()
}

pub fn Roster.is_cleared(self, place: Place) -> Bool {
  @teams.get(place.team) is some(members)
    and members.all(member => member.cleared_through >= place.number)
}
