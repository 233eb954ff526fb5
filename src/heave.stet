// Detects a string that frost has pushed upward, from its temperatures alone.
//
// The daily wave of temperature shrinks by a constant factor in each centimeter of soil, and not at
// all in air. So the logarithm of the ratio of two sensors' waves, called the damping here, is in
// proportion to the soil between them. It falls once the upper sensor rises out of the ground.
import time
import ./days { Day, Span }
import ./layers { Reach }

const min_soil = 100          // The millimeters of soil that have to be between the two sensors.
const min_readings = 4        // It takes this many in a day to see its wave.
const min_upper_wave = 2_000  // In thousandths of a degree. A smaller wave is mostly weather.
const min_lower_wave = 50     // A smaller one is mostly noise.
const min_days = 14
const min_baseline = 0.2  // With less damping than this, noise would look like a lift.

// Wetter soil damps less too, so only the loss of over this share of the damping counts as a lift.
const tolerance = 0.25

// Two years can be compared only if they have the same setup. `upper` and `lower` are sensors, and
// `survey` is the year of the latest measured lift.
pub data Setup { upper: Int, lower: Int, survey: Int? }

// `cover` is the soil that's believed to be above the upper sensor, and `soil` is that between the
// two, both in millimeters.
pub data Measurement { setup: Setup, cover: Int, soil: Int, damping: F64 }

// Measures a year's damping in July and August, when there's no snow. `depths` has each sensor's
// depth in that year. Returns none if too few days had a clear wave.
pub fn measure(depths: [Int], survey: Int?, days: [Day]) -> Measurement? {
  working = List.filled_by(depths.size, sensor => sensor).filter(sensor => {
    days.count(day => is_snow_free(day.date) and day.spans[sensor] is not none) >= min_days
  })

  upper = try working.first()
  cover = max(depths[upper], 0)
  lower = try working.first_where(sensor => depths[sensor] >= cover + min_soil)

  dampings = days.filter_map(day => {
    if not is_snow_free(day.date) { return none }
    damping_between(try day.spans[upper], try day.spans[lower])
  })

  if dampings.size < min_days { return none }

  median = dampings.sorted_by(damping => damping)[dampings.size / 2]
  Measurement {
    setup: Setup { upper, lower, survey },
    cover,
    soil: depths[lower] - cover,
    damping: median,
  }
}

fn is_snow_free(date: time.Date) -> Bool { date.month is 7 | 8 }

fn damping_between(upper: Span, lower: Span) -> F64? {
  (F64(try clear_wave(upper, min_upper_wave)) / F64(try clear_wave(lower, min_lower_wave))).ln()
}

// Freezing flattens the wave, so a day with frost doesn't count.
fn clear_wave(span: Span, smallest: Int) -> Int? {
  wave = span.warmest - span.coldest
  is_clear = span.readings >= min_readings and layers.is_thawed(span.coldest) and wave >= smallest
  if is_clear { wave } else { none }
}

// A lift is a rough count of millimeters since the baseline. `steady` has the largest that would go
// unseen.
pub type Finding = unknown | baseline | steady(Int) | lifted(Reach)

// Compares a year with the first of the earlier ones that had the same setup.
pub fn judge(measured: Measurement?, earlier: [Measurement]) -> Finding {
  now = measured else return :unknown
  baseline = earlier.first_where(it => it.setup == now.setup and it.damping >= min_baseline)
    else return if now.damping >= min_baseline { :baseline } else { :unknown }

  // Once both sensors are in the air there's no more soil to lose, and the rest is noise.
  share_lost = min(1.0 - now.damping / baseline.damping, 1.0)
  if share_lost <= tolerance {
    return :steady(now.lift_losing((tolerance * F64(now.soil)).ceil()))
  }

  lift = now.lift_losing((share_lost * F64(now.soil)).round())
  :lifted(Reach { depth: lift, is_minimum: lift == now.cover + now.soil })
}

// No soil between the sensors is lost until the upper one is out of the ground.
fn Measurement.lift_losing(self, soil_lost: F64) -> Int {
  @cover + (soil_lost.to_int() else panic("it's at most the soil"))
}
