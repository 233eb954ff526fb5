// Parses a researcher's line into a request. README.md lists the commands.
import time
import ./layers { Reach }
import ./marks { Mark }
import ./rejection { Rejection }
import ./strings { Retirement, SensorString }
import ./thaw_trend { Source }
import ./units { Depth, Name, Temperature }

pub type Request = query(Query) | command(Command)

pub type Query =
  | strings
  | describe(name: Name)
  | readings(name: Name, from: Moment)
  | layers(name: Name, as_of: Moment?)
  | pauses(name: Name, year: time.Year)
  | thaw(name: Name)
  | winters(name: Name)
  | heave(name: Name)
  | forecast(name: Name, source: Source, since: time.Year?)

pub type Command =
  | install(name: Name, string: SensorString)
  | retire(name: Name, retirement: Retirement)
  | reinstate(name: Name, sensor: Int)
  | lift(name: Name, year: time.Year, lift: Depth?)
  | mark(name: Name, label: Name, mark: Mark?)
  | probe(name: Name, date: time.Date, reach: Reach?)

// Returns the token in a connection's first line.
pub fn parse_greeting(line: [u8]) -> Str? { (try line.utf8()).strip_prefix("AUTH ") }

pub fn parse(line: [u8]) -> Request {
  text = line.utf8() else fail Rejection.unknown
  words = text.words().list()
  match words[..] {
    ["INSTALL", name, date, freezing_point, ..] => {
      depths = words[4..].map(word => parse_depth(word))
      string = SensorString(parse_date(date), parse_temperature(freezing_point), depths)
      :command(:install(parse_name(name), string))
    }
    ["RETIRE", name, sensor, "-"] => :command(:reinstate(parse_name(name), parse_sensor(sensor)))
    ["RETIRE", name, sensor, first] =>
      :command(:retire(parse_name(name), parse_retirement(sensor, first, none)))
    ["RETIRE", name, sensor, first, last] =>
      :command(:retire(parse_name(name), parse_retirement(sensor, first, parse_date(last))))
    ["LIFT", name, year, "-"] => :command(:lift(parse_name(name), parse_year(year), none))
    ["LIFT", name, year, lift] =>
      :command(:lift(parse_name(name), parse_year(year), parse_depth(lift)))
    ["MARK", name, label, "-"] => :command(:mark(parse_name(name), parse_name(label), none))
    ["MARK", name, label, top, bottom] =>
      :command(:mark(parse_name(name), parse_name(label), parse_mark(top, bottom)))
    ["PROBE", name, date, "-"] => :command(:probe(parse_name(name), parse_date(date), none))
    ["PROBE", name, date, depth] =>
      :command(:probe(parse_name(name), parse_date(date), parse_reach(depth)))
    ["STRINGS"] => :query(:strings)
    ["DESCRIBE", name] => :query(:describe(parse_name(name)))
    ["READINGS", name, from] => :query(:readings(parse_name(name), parse_time(from)))
    ["LAYERS", name] => :query(:layers(parse_name(name), none))
    ["LAYERS", name, as_of] => :query(:layers(parse_name(name), parse_time(as_of)))
    ["PAUSES", name, year] => :query(:pauses(parse_name(name), parse_year(year)))
    ["THAW", name] => :query(:thaw(parse_name(name)))
    ["WINTERS", name] => :query(:winters(parse_name(name)))
    ["HEAVE", name] => :query(:heave(parse_name(name)))
    ["FORECAST", name] => :query(:forecast(parse_name(name), :sensors, none))
    ["FORECAST", name, "probes"] => :query(:forecast(parse_name(name), :probes, none))
    ["FORECAST", name, "since", year] =>
      :query(:forecast(parse_name(name), :sensors, parse_year(year)))
    ["FORECAST", name, "probes", "since", year] =>
      :query(:forecast(parse_name(name), :probes, parse_year(year)))
    ["FORECAST", _, _] => fail Rejection.bad
    [word, ..] if is_command(word) => fail Rejection.args
    else => fail Rejection.unknown
  }
}

fn is_command(word: Str) -> Bool {
  word is "INSTALL" | "RETIRE" | "LIFT" | "MARK" | "PROBE" | "STRINGS" | "DESCRIBE" | "READINGS"
    | "LAYERS" | "PAUSES" | "THAW" | "WINTERS" | "HEAVE" | "FORECAST"
}

fn parse_name(word: Str) -> Name { Name.of(word) else fail Rejection.bad }

fn parse_digits(word: Str) -> Int { word.parse_digits(10) else fail Rejection.bad }

// People count sensors from 1.
fn parse_sensor(word: Str) -> Int { parse_digits(word) - 1 }

fn parse_year(word: Str) -> time.Year { time.Year.of(parse_digits(word)) else fail Rejection.bad }

fn parse_date(word: Str) -> time.Date { time.Date.parse(word) else fail Rejection.bad }

fn parse_time(word: Str) -> Moment { time.parse(word) else fail Rejection.bad }

fn parse_number(word: Str) -> Int { units.parse_thousandths(word) else fail Rejection.bad }

fn parse_depth(word: Str) -> Depth { Depth.of(parse_number(word)) else fail Rejection.bad }

fn parse_reach(word: Str) -> Reach {
  Reach { depth: parse_depth(word.trim_prefix(">=")), is_minimum: word.starts_with(">=") }
}

fn parse_temperature(word: Str) -> Temperature {
  Temperature.of(parse_number(word)) else fail Rejection.bad
}

fn parse_mark(top_word: Str, bottom_word: Str) -> Mark {
  top = parse_depth(top_word)
  bottom = parse_depth(bottom_word)
  if not (0 < top <= bottom) { fail Rejection.bad }
  Mark { top, bottom }
}

fn parse_retirement(sensor: Str, first: Str, last: time.Date?) -> Retirement {
  Retirement { sensor: parse_sensor(sensor), first: parse_date(first), last }
}
