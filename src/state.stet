// What's on file, and the rules that every change to it has to follow.
import server/saved_state
import server/store
import ./closures { Closure }
import ./names { Name }
import ./refusal { Refusal }

const max_closures = 1_000

pub type State { pub readonly closures: store.Table<Name, Closure> = store.Table() }

pub State is store.Tables

pub const database = saved_state.Database<State>.new()

pub State is saved_state.Stored {
  fn rules(_before: State, _after: State, edit _tx: saved_state.Tx) {}
}

pub fn State.close(edit self, name: Name, closure: Closure) fails Refusal {
  if @closures.has(name) { fail Refusal.exists }
  if @closures.size() >= max_closures { fail Refusal.too_many }
  @closures.insert(name, closure)
}
