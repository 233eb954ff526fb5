// Parses a researcher's line into a request. README.md lists the commands.
import time
import ./rejection { Rejection }
import ./strings { SensorString }
import ./units { Depth, Name, Temperature }

pub type Request = query(Query) | command(Command)

pub type Query = strings | readings(name: Name, from: Moment) | layers(name: Name, as_of: Moment?)

pub type Command = install(name: Name, string: SensorString)

// Returns the token in a connection's first line.
pub fn parse_greeting(line: [u8]) -> Str? { (try line.utf8()).strip_prefix("AUTH ") }

pub fn parse(line: [u8]) -> Request {
  text = line.utf8() else fail Rejection.unknown
  words = text.words().list()
  match words[..] {
    ["INSTALL", name, date, freezing_point, ..] => {
      depths = words[4..].map(word => parse_depth(word))
      string = SensorString(parse_date(date), parse_temperature(freezing_point), depths)
      :command(:install(parse_name(name), string))
    }
    ["STRINGS"] => :query(:strings)
    ["READINGS", name, from] => :query(:readings(parse_name(name), parse_time(from)))
    ["LAYERS", name] => :query(:layers(parse_name(name), none))
    ["LAYERS", name, as_of] => :query(:layers(parse_name(name), parse_time(as_of)))
    [word, ..] if is_command(word) => fail Rejection.args
    else => fail Rejection.unknown
  }
}

fn is_command(word: Str) -> Bool { word is "INSTALL" | "STRINGS" | "READINGS" | "LAYERS" }

fn parse_name(word: Str) -> Name { Name.of(word) else fail Rejection.bad }

fn parse_date(word: Str) -> time.Date { time.Date.parse(word) else fail Rejection.bad }

fn parse_time(word: Str) -> Moment { time.parse(word) else fail Rejection.bad }

fn parse_number(word: Str) -> Int { units.parse_thousandths(word) else fail Rejection.bad }

fn parse_depth(word: Str) -> Depth { Depth.of(parse_number(word)) else fail Rejection.bad }

fn parse_temperature(word: Str) -> Temperature {
  Temperature.of(parse_number(word)) else fail Rejection.bad
}
