// How the tests on drawn ground talk to the server. They call its State directly, since a scene
// for each drawn input would be slow.
import time
import ../batches
import ../commands
import ../protocol
import ../queries
import ../state { State }

// ## Requests

// This is later than any drawn reading or probe.
const server_time = time.Date { year: 2036, month: 1, day: 1 }.start_of_day()

pub fn ask(edit state: State, request: Str) -> List<Text> {
  match protocol.parse(request) {
    :query(query) => queries.run(state, query)
    :command(command) => {
      commands.run(edit state, command, server_time)
      []
    }
  }
}

pub fn send_batch(edit state: State, lines: [Text], string: Str = "yana") {
  _ = state.add_batch(batches.parse("BATCH {string}\n{lines.join("\n")}"), server_time)
}

pub fn decimal(thousandths: Int) -> Text { (F64(thousandths) / 1_000.0).to_fixed(3) }

// Returns just enough days for a sensor to be watched all summer.
pub fn summer_dates(year: time.Year) -> List<time.Date> {
  summer = time.Date { year, month: 7, day: 1 }.through(time.Date { year, month: 12, day: 31 })
  summer.chunks(11).map(dates => dates[0])
}

// ## Forecasts

// Returns what a forecast says of each mark, after its label and depths.
pub fn outlooks_in(reply: [Text]) -> List<Text> {
  reply[1..].map(line => line.words().list()[3..].join(" "))
}

pub fn looks_safe(outlook: Str) -> Bool {
  not ["reached", "or-sooner", "unknown"].any(word => outlook.contains(word))
}

// Says whether a mark's line gives it no more time than an earlier line did, and drops no warning.
pub fn looks_no_safer(line: Str, earlier: Str) -> Bool {
  (now, was) = (line.words().list()[3..], earlier.words().list()[3..])
  if now[0] == "reached" {
    return was[0] != "reached" or now[1].to_int() is some(year) and year <= (was[1].to_int() else 0)
  }

  if line.cut_text("pocket-reaches").1 != earlier.cut_text("pocket-reaches").1 { return false }
  if was[0] == "not-approaching" { return true }
  if now[0] != was[0] or was[0] == "unknown" { return now[0] == was[0] }
  [1, 3].all(at => now[at].to_int() is some(year) and year <= (was[at].to_int() else 0))
    and (line.contains("or-sooner") or not earlier.contains("or-sooner"))
}
