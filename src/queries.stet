// The commands that only read.
import ./layers
import ./protocol { Query }
import ./rejection { Rejection }
import ./state { State }
import ./units { Name }

const readings_per_page = 1_000

// Returns the lines of the reply.
pub fn run(state: State, query: Query) -> List<Text> {
  match query {
    :strings => state.strings.all().keys().map(name => string_line(state, name))
    :readings(name, from) => {
      _ = state.string(name)
      page = state.readings_from(name, from, readings_per_page)
      page.map(((at, reading)) => "{units.format_time(at)} {reading.text()}")
    }
    :layers(name, as_of) => layer_lines(state, name, as_of)
  }
}

fn string_line(state: State, name: Name) -> Text {
  (at, _) = state.latest_reading(name) else return "{name} never"
  "{name} {units.format_time(at)}"
}

fn layer_lines(state: State, name: Name, as_of: Moment?) -> List<Text> {
  string = state.string(name)
  found = if as_of is some(at) { state.reading_as_of(name, at) } else { state.latest_reading(name) }
  (taken, reading) = found else fail Rejection.empty

  var lines: List<Text> = ["at {units.format_time(taken)}"]
  if string.profile(reading) is some(profile) {
    for layer in layers.find(profile) { lines.push(layer.text()) }
  }

  lines
}
