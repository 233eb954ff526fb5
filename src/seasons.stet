// The coldest and the warmest that each sensor got in half a year.
import time
import ./days { Day }
import ./layers { Point, Warmth }
import ./units { Depth }

// Both cold and warmth take months to sink in, so winter is January to June, and summer the rest.
pub table Half | first_month: time.Month | last_month: time.Month {
  winter       | 1                       | 6
  summer       | 7                       | 12
}

// A sensor that's silent for longer than this may have missed the season's extreme.
pub const max_missing_days = 10

// One sensor's season. It was watched if it worked from start to end, with no long silence.
pub data Record { sensor: Int, depth: Depth, coldest: Warmth, warmest: Warmth, was_watched: Bool }

pub fn Record.at_coldest(self) -> Point { Point { depth: @depth, warmth: @coldest } }
pub fn Record.at_warmest(self) -> Point { Point { depth: @depth, warmth: @warmest } }

// The sensors that were in the ground and worked at all, from the top down.
pub data Season { records: List<Record> }
  where records.size > 0
    and every i in 1..records.size { records[i - 1].depth + layers.min_gap <= records[i].depth }

// `depths` has each sensor's depth in that year, and `days` has that year's days, in order. Returns
// none if no sensor worked.
pub fn summarize(year: time.Year, half: Half, depths: [Int], days: [Day]) -> Season? {
  first = time.Date { year, month: half.first_month, day: 1 }
  last = time.YearMonth { year, month: half.last_month }.last_day()

  var records = List<Record>()
  for sensor, position in depths {
    depth = Depth.of(position) else continue
    if follow(sensor, depth, first, last, days) is some(record) { records.push(record) }
  }

  if records.is_empty() { none } else { Season { records } }
}

fn follow(sensor: Int, depth: Depth, first: time.Date, last: time.Date, days: [Day]) -> Record? {
  var extremes: (Warmth, Warmth)? = none
  var longest_silence = 0, next_due: Int = first.day_number()
  for day in days {
    if not (first <= day.date <= last) { continue }
    span = day.spans[sensor] else continue
    (coldest, warmest) = extremes else (span.coldest, span.warmest)
    extremes = (min(coldest, span.coldest), max(warmest, span.warmest))
    longest_silence = max(longest_silence, day.date.day_number() - next_due)
    next_due = day.date.day_number() + 1
  }

  longest_silence = max(longest_silence, last.day_number() + 1 - next_due)
  (coldest, warmest) = try extremes
  Record { sensor, depth, coldest, warmest, was_watched: longest_silence <= max_missing_days }
}
