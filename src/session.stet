// A signed-in team's session, which carries out its requests.
part proofs/suggestion

import server/rules
import server/saved_state
import ./amendments
import ./conflicts { Cursor, Pair }
import ./delays
import ./flights { Delay }
import ./names { FlightId, Name }
import ./protocol { Count, Request }
import ./refusal { Refusal }
import ./replies
import ./searches
import ./series { Series }
import ./state { State, database }

pub type Session {
  team: Name,
  series: Series = Series(),
  cursor: Cursor? = none,
  is_in_doubt: Bool = false,  // A line was refused, so the draft may not be what the team meant.
}

pub fn Session.new(team: Name) -> Session { Session { team } }

// Returns the reply. A change to what's on file is on disk by then.
pub fn Session.answer_line(edit self, line: [u8]) -> Text {
  // A refused line never costs the draft, or the cursor's place.
  claim if fails { identical(@series, old @series) }
  claim if fails and (old @cursor) is some(was) {
    @cursor is some(kept) and every pair: Pair { kept.times_left(pair) == was.times_left(pair) }
  }

  // **Doubt.** Only an unknown command or a refused edit starts it, and only a commit or a rollback
  // that succeeds ends it.
  claim if fails {
    @is_in_doubt == ((old @is_in_doubt) or protocol.is_edit(line) or fails Refusal(:unknown))
  } else {
    any protocol.parse(_) returned request {
      @is_in_doubt == ((old @is_in_doubt) and request is not :rollback | :commit(_, _))
    }
  }

  // A draft in doubt is only filed with `ANYWAY`, and none of its flights outlives the doubt.
  claim before State.commit(_, _, _, _) {
    not (old @is_in_doubt) or protocol.parse(line) returned :commit(_, true)
  }

  claim if old @is_in_doubt { @is_in_doubt or @series.drafts.is_empty() }

  // What's committed is this session's draft, under its own team's name.
  claim before State.commit(_, team, committed, _) {
    team == (old @team) and committed == (old @series)
  }

  // A flight is only taken to be grounded if this team's line said so.
  claim before State.cancel(_, caller, id, _, is_grounded) {
    caller == (old @team)
      and any protocol.parse(_) returned request { request == :cancel(id, is_grounded) }
  }

  @respond(protocol.parse(line)) catch e {
    if e is Refusal(:unknown) or protocol.is_edit(line) { @is_in_doubt = true }
    fail e
  }
}

fn Session.respond(edit self, request: Request) -> Text {
  // **Refusal.** A request that fails leaves the draft as it was, and the cursor open at the same
  // place. A `FETCH` may have looked further ahead before it gave up.
  claim if fails { identical(@series, old @series) }
  claim if fails and request is not :fetch(_) { identical(@cursor, old @cursor) }
  claim if fails and (old @cursor) is some(was) {
    @cursor is some(kept) and every pair: Pair { kept.times_left(pair) == was.times_left(pair) }
  }

  claim if succeeds and request is :delay(delay) { @series.is_delayed_from(old @series, delay) }
  claim before Session.commit_if_meant(_, count, ignores_doubt) {
    request == :commit(count, ignores_doubt)
  }

  claim @team == old @team

  // A login only waits for the requests that may change what's on file, so no other does.
  claim if not request.may_change_file() { saved_state.Database.change never called }

  // An extension is judged under this team's name, with the closure and the end that it asked for.
  claim before State.extend(_, caller, name, until) {
    caller == (old @team) and request == :extend(name, until)
  }

  match request {
    :flight(draft) => @edit_series(series => series.add(draft))
    :amend(ids) => {
      extended = amendments.added_to(@series, database.state(), @team, ids, Clock.now().seconds())
      @edit_series(series => series = extended)
    }
    :replan(draft) => @edit_series(series => series.replan(draft.name, draft.flight))
    :drop(name) => @edit_series(series => series.remove(name))
    :delay(delay) => @edit_series(series => series.delay(delay))
    :rollback => {
      self = Session(@team)
      "OK"
    }
    :draft =>
      replies.listing(@series.drafts.map(draft => replies.flight_row(draft.name, draft.flight)))
    :check => {
      obstacles = database.state().obstacles_for(@team, @series, Clock.now().seconds())
      @cursor = Cursor(@series, obstacles)
      "OK"
    }
    :fetch(count) => {
      edit cursor = @cursor else fail Refusal.no_cursor
      replies.page(cursor.fetch(count))
    }
    :suggest(window) => "OK {@suggest(window)}"
    :commit(count, ignores_doubt) => @commit_if_meant(count, ignores_doubt)
    :flights => replies.listing(
      database.state().flights.all().map(row => replies.schedule_row(row.key(), row.value()))
    )
    :show(id) => {
      flight = database.state().flights.get(id) else fail Refusal.missing
      "OK {replies.flight_row(replies.flight_name(id), flight)}"
    }
    :cancel(id, is_grounded) => {
      database.change(
        rules.no_caller(),
        (state, tx) => state.cancel(@team, id, tx.now.seconds(), is_grounded),
      )
      "OK"
    }
    :close(name, closure) => {
      database.change(rules.no_caller(), (state, _) => state.close(@team, name, closure))
      "OK"
    }
    :extend(name, until) => {
      database.change(rules.no_caller(), (state, _) => state.extend(@team, name, until))
      "OK"
    }
    :reopen(name) => {
      database.change(rules.no_caller(), (state, _) => state.reopen(@team, name))
      "OK"
    }
    :closures => replies.listing(
      database.state().closures.all().map(row => replies.closure_row(row.key(), row.value()))
    )
  }
}

fn Session.edit_series(edit self, change: fn(edit Series) fails Refusal) -> Text {
  change(edit @series)
  @cursor = none  // It was about the old draft.
  "OK"
}

fn Session.suggest(self, window: Delay) -> Delay {
  // The search is given this draft and window, and the field and the time as they were just read.
  claim before delays.earliest(searched, limit, in_the_way, from) {
    searched == @series
      and limit == window
      and (last saved_state.Database<State>.state returned field
        and in_the_way == field.without_originals(@team, @series).obstacles())
      and (last Clock.now returned time and from == time.seconds())
  }

  claim if succeeds {
    any delays.earliest(_, _, _, _) returned found { found == result }
  }

  if @series.drafts.is_empty() { fail Refusal.empty }
  now = Clock.now().seconds()
  obstacles = database.state().obstacles_for(@team, @series, now)
  searches.run(() => delays.earliest(@series, window, obstacles, now))
}

// Decides only whether the draft is what the team meant, and leaves the rest to the field. The
// client says how many flights it means to file, so that one which sends its lines without waiting
// doesn't file the rest of a series after one of its flights was refused.
fn Session.commit_if_meant(edit self, count: Count, ignores_doubt: Bool) -> Text {
  // The count is judged first, then the doubt, and only then does the series go to be filed.
  claim if count != (old @series).drafts.size {
    fails Refusal(:count) and saved_state.Database.change never called
  } else if (old @is_in_doubt) and not ignores_doubt {
    fails Refusal(:unsure) and saved_state.Database.change never called
  } else {
    saved_state.Database.change called
  }

  if count != @series.drafts.size { fail Refusal.count }
  if @is_in_doubt and not ignores_doubt { fail Refusal.unsure }
  database.change(rules.no_caller(), (state, tx) => state.commit(@team, @series, tx.now.seconds()))
  self = Session(@team)
  "OK {count}"
}
