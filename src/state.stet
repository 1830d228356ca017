// What's on file, and the rules that every change to it has to follow.
import server/saved_state
import server/store
import ./closures { Closure }
import ./names { Name }
import ./refusal { Refusal }

// Whoever signs in under this name runs the field.
const manager = "manager"

const max_closures = 1_000

pub type State { pub readonly closures: store.Table<Name, Closure> = store.Table() }

pub State is store.Tables

pub const database = saved_state.Database<State>.new()

pub State is saved_state.Stored {
  fn rules(_before: State, _after: State, edit _tx: saved_state.Tx) {}
}

pub fn State.close(edit self, caller: Name, name: Name, closure: Closure) fails Refusal {
  claim if caller != "manager" { fails :forbidden }

  if caller != manager { fail Refusal.forbidden }
  if @closures.has(name) { fail Refusal.exists }
  if @closures.size() >= max_closures { fail Refusal.too_many }
  @closures.insert(name, closure)
}
