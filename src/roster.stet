// Keeps track of each team's sessions, and of the logins that are waiting for them. A session
// *clears* a login once none of its lines that had arrived by then can still change what's on file.
import tasks
import ./names { Name }

const max_sessions_per_team = 32
const changed = tasks.Notify.new()

pub shared port Sessions = Roster { join, leave, go_last, uncleared_login, clear, is_cleared }

// A team's members are in the order of their logins, which are numbered. Each has cleared its own
// and those before it, so no two wait for each other.
data Member { id: Int, login: Int, cleared_through: Int }

pub type Roster { teams: Map<Name, List<Member>> = Map(), last_number: Int = 0 }
  // No team ever holds more than 32 sessions.
  claim every _, members in @teams { members.size <= 32 }

// A session's place among its team's, which comes free however the session ends.
pub unique type Place { team: Name, id: Int } cleanup Sessions.leave(team, id)

// This is woken when one of the team's sessions joins, leaves or clears a login.
pub fn Place.news(self) -> tasks.Notify { changed.derive_from_text(@team) }

pub fn Roster.new() -> Roster { Roster {} }

spec fn Roster.held_by(self, team: Name) -> Int { @teams.get(team)?.size else 0 }

pub fn Roster.join(edit self, team: Name) -> Place? {
  // Only a team's own sessions can keep it out, and each one counts.
  claim (result is none) == ((old self).held_by(team) == 32)
  claim if result is not none { @held_by(team) == (old self).held_by(team) + 1 }

  edit members = @teams.get_or_insert(team, [])
  if members.size >= max_sessions_per_team { return none }
  @last_number += 1
  members.push(Member { id: @last_number, login: @last_number, cleared_through: @last_number })
  changed.derive_from_text(team).wake_all()
  Place { team, id: @last_number }
}

fn Roster.leave(edit self, team: Name, id: Int) {
  edit members = @teams.get(team) else return
  members.retain(member => member.id != id)
  changed.derive_from_text(team).wake_all()
}

// Puts a login that has no changes to run behind the team's others, which clears those.
pub fn Roster.go_last(edit self, place: Place) {
  edit members = @teams.get(place.team) else return
  _ = members.remove(members.find_where(member => member.id == place.id) else return)
  @last_number += 1
  members.push(Member { id: place.id, login: @last_number, cleared_through: @last_number })
  place.news().wake_all()
}

// Returns the team's latest login, unless this session has cleared it.
pub fn Roster.uncleared_login(self, place: Place) -> Int? {
  members = try @teams.get(place.team)
  own = try members.first_where(member => member.id == place.id)
  latest = try members.last()
  if latest.login > own.cleared_through { latest.login } else { none }
}

// Clears that login and every earlier one.
pub fn Roster.clear(edit self, place: Place, login: Int) {
  edit members = @teams.get(place.team) else return
  for edit member in members {
    if member.id == place.id { member.cleared_through = login }
  }

  place.news().wake_all()
}

pub fn Roster.is_cleared(self, place: Place) -> Bool {
  @teams.get(place.team) is some(members)
    and members.first_where(member => member.id == place.id) is some(own)
    and members.all(member => member.cleared_through >= own.login)
}
