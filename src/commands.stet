// The commands that write. Each edits a draft of the State, which is discarded if it's rejected.
import ./protocol { Command }
import ./state { State }

pub fn run(edit state: State, command: Command) {
  match command {
    :install(name, string) => state.install(name, string)
  }
}
