// Remembers which ground hasn't finished freezing.
//
// Thawed ground that's losing its heat sits at or just under the freezing point for weeks, or all
// winter, while its water turns to ice. One reading can't tell that from frozen ground. So a sensor
// that was clearly thawed is held to be thawed until it's clearly frozen.
import time
import ./days { Day, Span }
import ./layers { Warmth }
import ./seasons { max_missing_days }

// A sensor within this many thousandths of a degree of the freezing point is near it.
pub const near_freezing = 100

// For each sensor that's held to be thawed, the latest day on which it worked.
pub type Memory { held: List<time.Date?> }

pub fn Memory.new(sensors: Size) -> Memory {
  claim every sensor in 0..sensors {
    every date: time.Date { not result.remembers_thaw(sensor, date) }
  }

  Memory { held: List.filled(sensors, none) }
}

// The claims spell out NOTES.md's thresholds, so that they don't move with the code's constants.
pub spec fn Memory.remembers_thaw(self, sensor: Int, date: time.Date) -> Bool {
  @last_held(sensor) is some(latest) and days_missed(latest, date) <= 10
}

spec fn Memory.last_held(self, sensor: Int) -> time.Date? { try @held.get(sensor) }

spec fn days_missed(earlier: time.Date, later: time.Date) -> Int {
  later.day_number() - earlier.day_number() - 1
}

// Ground in the pause near freezing is barely thawed if its thaw is remembered, and else frozen.
pub spec fn Memory.judged(self, sensor: Int, date: time.Date, warmth: Int) -> Int {
  if -100 <= warmth <= 0 and @remembers_thaw(sensor, date) { 1 } else { warmth }
}

// Returns the warmth that the analyses should go by. `date` is after every day that was observed.
pub fn Memory.adjust(self, sensor: Int, date: time.Date, warmth: Warmth) -> Warmth {
  // Thaw is never hidden, and clear frost is never called thaw.
  claim if warmth > 0 or warmth < -100 { result == warmth }
  claim result == @judged(sensor, date, warmth)

  if @is_held(sensor, date) and warmth >= -near_freezing { max(warmth, 1) } else { warmth }
}

// The ground may have frozen during a long silence.
fn Memory.is_held(self, sensor: Int, date: time.Date) -> Bool {
  @held[sensor] is some(latest) and time.days_between(latest, date) - 1 <= max_missing_days
}

// Takes each day in order, and returns it adjusted.
pub fn Memory.observe(edit self, day: Day) -> Day {
  // No sensor is dropped or made up, and each is adjusted by the days before this one.
  claim result.date == day.date and result.spans.size == day.spans.size
  claim every sensor, measured in day.spans {
    is_adjusted(result.spans[sensor], measured, old self, sensor, day.date)
  }

  // A thaw is remembered from a day of clear thaw, until a day with clear frost. A silent day
  // changes nothing.
  claim every sensor, measured in day.spans {
    @last_held(sensor) == held_after(measured, old self, sensor, day.date)
  }

  var spans = List<Span?>()
  for sensor, measured in day.spans {
    spans.push(measured.map(span => Span {
      ..span,
      coldest: @adjust(sensor, day.date, span.coldest),
      warmest: @adjust(sensor, day.date, span.warmest),
    }))

    span = measured else continue
    was_thawed = span.warmest > near_freezing or @is_held(sensor, day.date)
    @held[sensor] = if was_thawed and span.coldest >= -near_freezing { day.date } else { none }
  }

  Day { date: day.date, spans }
}

spec fn is_adjusted(
  adjusted: Span?,
  measured: Span?,
  memory: Memory,
  sensor: Int,
  date: time.Date,
) -> Bool {
  span = measured else return adjusted is none
  adjusted is some(found)
    and found.coldest == memory.judged(sensor, date, span.coldest)
    and found.warmest == memory.judged(sensor, date, span.warmest)
    and found.readings == span.readings
}

spec fn held_after(measured: Span?, memory: Memory, sensor: Int, date: time.Date) -> time.Date? {
  span = measured else return memory.last_held(sensor)
  if span.coldest < -100 { return none }
  if span.warmest > 100 or memory.remembers_thaw(sensor, date) { date } else { none }
}
