// A signed-in team's session, which carries out its requests.
import server/rules
import ./names { Name }
import ./protocol { Request }
import ./refusal { Refusal }
import ./replies
import ./series { Series }
import ./state { database }

pub type Session { team: Name, series: Series = Series() }

pub fn Session.new(team: Name) -> Session { Session { team } }

// Returns the reply. A change to what's on file is on disk by then.
pub fn Session.respond(edit self, request: Request) -> Text {
  match request {
    :flight(draft) => @edit_series(series => series.add(draft))
    :drop(name) => @edit_series(series => series.remove(name))
    :delay(delay) => @edit_series(series => series.delay(delay))
    :rollback => @edit_series(series => { series = Series() })
    :draft =>
      replies.listing(@series.drafts.map(draft => replies.flight_row(draft.name, draft.flight)))
    :close(name, closure) => {
      database.change(rules.no_caller(), (state, _) => state.close(@team, name, closure))
      "OK"
    }
    :closures => replies.listing(
      database.state().closures.all().map(row => replies.closure_row(row.key(), row.value()))
    )
  }
}

fn Session.edit_series(edit self, change: fn(edit Series) fails Refusal) -> Text {
  change(edit @series)
  "OK"
}
