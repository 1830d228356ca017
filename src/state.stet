// What's on file, and the rules that every change to it has to follow. Each kind of change has a
// part of its own.
part state/originals, state/commits, state/cancels, state/closing, state/expiry

import server/saved_state
import server/store
import ./airspace { Obstacle }
import ./closures { Closure }
import ./flights { Delay, Flight }
import ./instants
import ./names { FlightId, Name }
import ./refusal { Occupied, Refusal, Stale }
import ./separation { are_separated }
import ./series { Draft, Series }
import ./units { Time }

// Whoever signs in under this name runs the field.
const manager = "manager"

pub type State {
  pub readonly flights: store.Table<FlightId, Flight> = store.Table(),
  pub readonly closures: store.Table<Name, Closure> = store.Table(),
}

pub State is store.Tables

pub const database = saved_state.Database<State>.new()

pub fn State.new() -> State { State {} }

pub State is saved_state.Stored {
  fn rules(before: State, after: State, edit tx: saved_state.Tx) {
    // These cover every change that the server makes, including any that's added later.
    proved require if before.is_safe() { after.is_safe() }

    // A flight that has departed may be removed, but it's never altered.
    proved require every id: FlightId {
      if before.flights.row(id) is some(was) and after.flights.row(id) is some(now) {
        now == was or tx.now.seconds() < was.departs
      }
    }

    // A closure may be removed, but it never shrinks.
    proved require every name: Name {
      if before.closures.row(name) is some(was) and after.closures.row(name) is some(now) {
        now.covers(was)
      }
    }
  }
}

// **Safety.** Every two filed flights keep their separation, and none enters closed airspace.
pub spec fn State.is_safe(self) -> Bool {
  every id: FlightId {
    if @flights.row(id) is some(flight) {
      (every other_id: FlightId {
        if other_id != id and @flights.row(other_id) is some(other) {
          are_separated(flight, 0, other)
        }
      })
        and every name: Name {
          if @closures.row(name) is some(closure) { closures.stays_out(flight, 0, closure) }
        }
    }
  }
}

pub proof fn an_empty_field_is_safe() { claim State {}.is_safe() }

// The flight, `delay` seconds late, conflicts with nothing that's on file.
pub spec fn State.is_clear_for(self, flight: Flight, delay: Delay) -> Bool {
  (every id: FlightId {
    if @flights.row(id) is some(other) { are_separated(flight, delay, other) }
  })
    and every name: Name {
      if @closures.row(name) is some(closure) { closures.stays_out(flight, delay, closure) }
    }
}

pub fn State.obstacles(self) -> List<Obstacle> {
  claim every flight: Flight {
    every delay: Delay {
      airspace.avoids_all(flight, delay, result) == @is_clear_for(flight, delay)
    }
  }

  filed = @flights.all().to_list().map(((id, flight)) => Obstacle.flight(id, flight))
  closed = @closures.all().to_list().map(((name, closure)) => Obstacle.closure(name, closure))
  filed + closed
}
