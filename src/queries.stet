// The commands that only read.
import ./protocol { Query }
import ./state { State }
import ./units { Name }

const readings_per_page = 1_000

// Returns the lines of the reply.
pub fn run(state: State, query: Query) -> List<Text> {
  match query {
    :strings => state.strings.all().keys().map(name => string_line(state, name))
    :readings(name, from) => {
      _ = state.string(name)
      page = state.readings_from(name, from, readings_per_page)
      page.map(((at, reading)) => "{units.format_time(at)} {reading.text()}")
    }
  }
}

fn string_line(state: State, name: Name) -> Text {
  (at, _) = state.latest_reading(name) else return "{name} never"
  "{name} {units.format_time(at)}"
}
