// Keeps track of each team's sessions.
import ./names { Name }

const max_sessions_per_team = 32

pub shared port Sessions = Roster { join, leave }

// Logins are numbered in the order that they're read, and a session has the number of its login.
data Member { number: Int }

pub type Roster { teams: Map<Name, List<Member>> = Map(), last_number: Int = 0 }
  // No team ever holds more than 32 sessions.
  claim every _, members in @teams { members.size <= 32 }

// A session's place among its team's, which comes free however the session ends.
pub unique type Place { team: Name, number: Int } cleanup Sessions.leave(team, number)

pub fn Roster.new() -> Roster { Roster {} }

spec fn Roster.held_by(self, team: Name) -> Int { @teams.get(team)?.size else 0 }

pub fn Roster.join(edit self, team: Name) -> Place? {
  // Only a team's own sessions can keep it out, and each one counts.
  claim (result is none) == ((old self).held_by(team) == 32)
  claim if result is not none { @held_by(team) == (old self).held_by(team) + 1 }

  edit members = @teams.get_or_insert(team, [])
  if members.size >= max_sessions_per_team { return none }
  @last_number += 1
  members.push(Member { number: @last_number })
  Place { team, number: @last_number }
}

fn Roster.leave(edit self, team: Name, number: Int) {
  edit members = @teams.get(team) else return
  members.retain(member => member.number != number)
}
