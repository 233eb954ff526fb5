// The stored data, and the rules that every change to it has to follow.
import server/saved_state
import server/store
import ./rejection { Rejection }
import ./strings { SensorString }
import ./units { Name }

const max_strings = 10_000

pub type State {
  pub readonly strings: store.Table<Name, SensorString> = store.Table(max_rows: max_strings),
}

pub State is store.Tables

pub const database = saved_state.Database<State>.new()

pub State is saved_state.Stored {
  fn rules(_before: State, _after: State, edit _tx: saved_state.Tx) {}
}

// ## Strings

pub fn State.install(edit self, name: Name, string: SensorString) {
  if not @strings.has(name) and @strings.size() >= max_strings { fail Rejection.full }
  @strings.put(name, string)
}
