// The coldest and the warmest that each sensor got in half a year.
import time
import ./days { Day, Span }
import ./layers { Layer, Point, Profile, Warmth }
import ./units { Depth }

// Both cold and warmth take months to sink in, so winter is January to June, and summer the rest.
pub table Half | first_month: time.Month | last_month: time.Month {
  winter       | 1                       | 6
  summer       | 7                       | 12
}

// A sensor that's silent for longer than this may have missed the season's extreme.
pub const max_missing_days = 10

// One sensor's season. It was watched if it worked from start to end, with no long silence.
pub data Record {
  sensor: Int,
  depth: Depth,
  coldest: Warmth,
  warmest: Warmth,
  was_watched: Bool,

  // It wasn't watched, and was silent on a day when another sensor worked. That tells a failed
  // sensor from a stopped logger, or a season that isn't over.
  dropped_out: Bool,
}

pub fn Record.at_coldest(self) -> Point { Point { depth: @depth, warmth: @coldest } }
pub fn Record.at_warmest(self) -> Point { Point { depth: @depth, warmth: @warmest } }

// `records` has the sensors that were in the ground and worked at all, from the top down, and
// `dead` has the depths of the others that were in the ground.
pub data Season { records: List<Record>, dead: List<Depth> }
  where records.size > 0
    and every i in 1..records.size { records[i - 1].depth + layers.min_gap <= records[i].depth }

// Returns the layers that the sensors show, with each at its own warmest.
pub fn Season.layers_at_warmest(self) -> List<Layer> {
  layers.find(Profile { points: @records.map(record => record.at_warmest()) })
}

// ## What a record means

pub spec fn Record.warmest_point(self) -> Point { Point { depth: @depth, warmth: @warmest } }

// These spell out README.md's dates and silences, so that they don't move with the code's
// constants.
pub spec fn Half.opens(self, year: time.Year) -> time.Date {
  time.Date { year, month: if self is :winter { 1 } else { 7 }, day: 1 }
}

pub spec fn Half.closes(self, year: time.Year) -> time.Date {
  match self {
    :winter => time.Date { year, month: 6, day: 30 }
    :summer => time.Date { year, month: 12, day: 31 }
  }
}

// What a sensor measured on a day, if that's from `first` through `last`.
pub spec fn seen(day: Day, sensor: Int, first: time.Date, last: time.Date) -> Span? {
  if first <= day.date <= last { try day.spans.get(sensor) } else { none }
}

pub spec fn ever_worked(sensor: Int, days: [Day], first: time.Date, last: time.Date) -> Bool {
  any day in days { seen(day, sensor, first, last) is not none }
}

// Says that a sensor worked on one of the eleven days that begin with the day numbered `start`.
spec fn worked_near(
  start: Int,
  sensor: Int,
  days: [Day],
  first: time.Date,
  last: time.Date,
) -> Bool {
  any day in days {
    seen(day, sensor, first, last) is not none and start <= day.date.day_number() <= start + 10
  }
}

spec fn never_fell_silent(sensor: Int, days: [Day], first: time.Date, last: time.Date) -> Bool {
  every start in first.day_number()..=last.day_number() - 10 {
    worked_near(start, sensor, days, first, last)
  }
}

spec fn was_silent_alone(sensor: Int, days: [Day], first: time.Date, last: time.Date) -> Bool {
  any day in days {
    first <= day.date <= last
      and seen(day, sensor, first, last) is none
      and any span in day.spans { span is not none }
  }
}

spec fn are_in_order(days: [Day]) -> Bool {
  every i in 0..days.size {
    every j in 0..i { days[j].date.day_number() < days[i].date.day_number() }
  }
}

// Says that no day was colder or warmer than these, and that each was measured on some day.
spec fn are_extremes(
  coldest: Int,
  warmest: Int,
  sensor: Int,
  days: [Day],
  first: time.Date,
  last: time.Date,
) -> Bool {
  every day in days {
    if seen(day, sensor, first, last) is some(span) {
      coldest <= span.coldest and span.warmest <= warmest
    }
  }
    and any day in days {
      seen(day, sensor, first, last) is some(span) and span.coldest == coldest
    }
    and any day in days {
      seen(day, sensor, first, last) is some(span) and span.warmest == warmest
    }
}

pub spec fn Record.sums_up(self, days: [Day], first: time.Date, last: time.Date) -> Bool {
  was_heard = never_fell_silent(@sensor, days, first, last)
  are_extremes(@coldest, @warmest, @sensor, days, first, last)
    and (was_heard or not @was_watched)
    and (@was_watched or not was_heard or not are_in_order(days))
    and @dropped_out == (not @was_watched and was_silent_alone(@sensor, days, first, last))
}

// ## Summarizing

// `depths` has each sensor's depth in that year, and `days` has that year's days, in order. Returns
// none if no sensor worked.
pub fn summarize(year: time.Year, half: Half, depths: [Int], days: [Day]) -> Season? {
  spec opens = half.opens(year)
  spec closes = half.closes(year)

  // Every sensor that's in the ground and worked in the season has a record.
  claim every sensor, depth in depths {
    if 0 <= depth <= 1_000_000 and ever_worked(sensor, days, opens, closes) {
      result is some(season) and any record in season.records { record.sensor == sensor }
    }
  }

  // Each record has its sensor's depth and extremes, and is watched just if it never fell silent.
  claim if result is some(season) {
    every record in season.records {
      depths.get(record.sensor) == Int(record.depth) and record.sums_up(days, opens, closes)
    }
  }

  // The others that are in the ground, and only those, are dead.
  claim if result is some(season) {
    every depth: Depth {
      season.dead.has(depth) == any sensor, position in depths {
        position == depth and not ever_worked(sensor, days, opens, closes)
      }
    }
  }

  first = time.Date { year, month: half.first_month, day: 1 }
  last = time.YearMonth { year, month: half.last_month }.last_day()

  var records = List<Record>(), dead = List<Depth>()
  for sensor, position in depths {
    depth = Depth.of(position) else continue
    match follow(sensor, depth, first, last, days) {
      some(record) => records.push(record)
      none => dead.push(depth)
    }
  }

  if records.is_empty() { none } else { Season { records, dead } }
}

fn follow(sensor: Int, depth: Depth, first: time.Date, last: time.Date, days: [Day]) -> Record? {
  claim (result is not none) == ever_worked(sensor, days, first, last)
  claim if result is some(record) {
    record.sensor == sensor and record.depth == depth and record.sums_up(days, first, last)
  }

  var extremes: (Warmth, Warmth)? = none
  var longest_silence = 0, next_due: Int = first.day_number()
  for at, day in days {
    invariant (extremes is not none) == ever_worked(sensor, days[..at], first, last)
    invariant if extremes is some((low, high)) {
      are_extremes(low, high, sensor, days[..at], first, last)
    }

    invariant if longest_silence <= 10 {
      every start in first.day_number()..next_due { worked_near(start, sensor, days, first, last) }
    }

    invariant if are_in_order(days) and never_fell_silent(sensor, days, first, last) {
      longest_silence <= 10
    }

    invariant first.day_number() <= next_due
    invariant if are_in_order(days) {
      every i in 0..at {
        if seen(days[i], sensor, first, last) is not none { days[i].date.day_number() < next_due }
      }
    }

    if not (first <= day.date <= last) { continue }
    span = day.spans[sensor] else continue
    prove if are_in_order(days) and day.date.day_number() > next_due + 10 {
      not worked_near(next_due, sensor, days, first, last)
    }

    (coldest, warmest) = extremes else (span.coldest, span.warmest)
    extremes = (min(coldest, span.coldest), max(warmest, span.warmest))
    longest_silence = max(longest_silence, day.date.day_number() - next_due)
    next_due = day.date.day_number() + 1
  }

  longest_silence = max(longest_silence, last.day_number() + 1 - next_due)
  (coldest, warmest) = try extremes
  was_watched = longest_silence <= max_missing_days
  dropped_out = not was_watched and days.any(day => {
    first <= day.date <= last and day.spans[sensor] is none and day.spans.any(it => it is not none)
  })

  Record { sensor, depth, coldest, warmest, was_watched, dropped_out }
}
