// The commands that write. Each edits a draft of the State, which is discarded if it's rejected.
import time
import ./protocol { Command }
import ./state { State }

pub fn run(edit state: State, command: Command, now: Moment) {
  match command {
    :install(name, string) => state.install(name, string)
    :retire(name, retirement) => state.string_to_edit(name).retire(retirement)
    :reinstate(name, sensor) => state.string_to_edit(name).reinstate(sensor)
    :lift(name, year, lift) => state.string_to_edit(name).record_lift(year, lift)
    :mark(name, label, mark) => state.set_mark(name, label, mark)
    :probe(name, date, reach) =>
      state.string_to_edit(name).record_probe(date, reach, time.date(now))
  }
}
