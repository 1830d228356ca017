// A signed-in team's session, which carries out its requests.
import server/rules
import ./names { Name }
import ./protocol { Request }
import ./replies
import ./state { database }

pub type Session { team: Name }

pub fn Session.new(team: Name) -> Session { Session { team } }

// Returns the reply. A change to what's on file is on disk by then.
pub fn Session.respond(edit self, request: Request) -> Text {
  match request {
    :close(name, closure) => {
      database.change(rules.no_caller(), (state, _) => state.close(@team, name, closure))
      "OK"
    }
    :closures => replies.listing(
      database.state().closures.all().map(row => replies.closure_row(row.key(), row.value()))
    )
  }
}
