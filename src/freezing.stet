// Remembers which ground hasn't finished freezing.
//
// Thawed ground that's losing its heat sits at or just under the freezing point for weeks, or all
// winter, while its water turns to ice. One reading can't tell that from frozen ground. So a sensor
// that was clearly thawed is held to be thawed until it's clearly frozen.
import time
import ./days { Day, Span }
import ./layers { Warmth }
import ./pauses { near_freezing }
import ./seasons { max_missing_days }

// For each sensor that's held to be thawed, the latest day on which it worked.
pub type Memory { held: List<time.Date?> }

pub fn Memory.new(sensors: Size) -> Memory { Memory { held: List.filled(sensors, none) } }

// Returns the warmth that the analyses should go by. `date` is after every day that was observed.
pub fn Memory.adjust(self, sensor: Int, date: time.Date, warmth: Warmth) -> Warmth {
  // Thaw is never hidden, and clear frost is never called thaw.
  claim if warmth > 0 or warmth < -100 { result == warmth }

  if @is_held(sensor, date) and warmth >= -near_freezing { max(warmth, 1) } else { warmth }
}

// The ground may have frozen during a long silence.
fn Memory.is_held(self, sensor: Int, date: time.Date) -> Bool {
  @held[sensor] is some(latest) and time.days_between(latest, date) - 1 <= max_missing_days
}

// Takes each day in order, and returns it adjusted.
pub fn Memory.observe(edit self, day: Day) -> Day {
  var spans = List<Span?>()
  for sensor, measured in day.spans {
    spans.push(measured.map(span => Span {
      ..span,
      coldest: @adjust(sensor, day.date, span.coldest),
      warmest: @adjust(sensor, day.date, span.warmest),
    }))

    span = measured else continue
    was_thawed = span.warmest > near_freezing or @is_held(sensor, day.date)
    @held[sensor] = if was_thawed and span.coldest >= -near_freezing { day.date } else { none }
  }

  Day { date: day.date, spans }
}
