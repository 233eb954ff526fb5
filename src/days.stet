// Each sensor's range over one day in UTC. Questions about seasons and years read these and not the
// readings. A summary holds nothing that a researcher can correct, so it never goes stale.
import time
import ./batches { Reading }
import ./layers { Warmth }
import ./strings { SensorString }
import ./units { Temperature }

pub data Extremes { low: Temperature, high: Temperature, readings: Int }

// This is what's stored. A sensor is none if it gave no plausible value.
pub data Summary { sensors: List<Extremes?> }

pub fn Summary.new(sensors: Size) -> Summary {
  claim result.sensors.size == sensors and every extremes in result.sensors { extremes is none }

  Summary { sensors: List.filled(sensors, none) }
}

// Says that `after` is `before` with one more value, or is unchanged if the value is implausible.
pub spec fn takes_in(after: Extremes?, before: Extremes?, value: Int?) -> Bool {
  temperature = value else return after == before
  if not (-80_000 <= temperature <= 70_000) { return after == before }
  extremes = after else return false
  extremes.low == min(temperature, before?.low else temperature)
    and extremes.high == max(temperature, before?.high else temperature)
    and extremes.readings == (before?.readings else 0) + 1
}

pub fn Summary.add(edit self, reading: Reading) {
  require reading.values.size == @sensors.size
  claim @sensors.size == (old @sensors).size
  claim every sensor, value in reading.values {
    takes_in(@sensors[sensor], (old @sensors)[sensor], value)
  }

  for sensor, value in reading.values {
    temperature = strings.plausible(value) else continue
    known = @sensors[sensor] else Extremes { low: temperature, high: temperature, readings: 0 }
    @sensors[sensor] = Extremes {
      low: min(known.low, temperature),
      high: max(known.high, temperature),
      readings: known.readings + 1,
    }
  }
}

pub data Span { coldest: Warmth, warmest: Warmth, readings: Int }

// A summary as the analyses see it. A sensor is none if it wasn't working.
pub data Day { date: time.Date, spans: List<Span?> }

pub fn Summary.corrected(self, string: SensorString, date: time.Date) -> Day {
  claim result.date == date and result.spans.size == @sensors.size

  // A sensor has a span just when it gave a plausible value and wasn't retired,
  claim every sensor, extremes in @sensors {
    (result.spans[sensor] is not none) == (extremes is not none and string.trusts(sensor, date))
  }

  // and that's its own extremes, measured from the ground's freezing point.
  claim every sensor, stored in @sensors {
    if stored is some(extremes) and result.spans[sensor] is some(span) {
      span.coldest == extremes.low - string.freezing_point
        and span.warmest == extremes.high - string.freezing_point
        and span.readings == extremes.readings
    }
  }

  spans = List.filled_by(@sensors.size, sensor => {
    extremes = try @sensors[sensor]
    if string.is_retired(sensor, date) { return none }
    some(Span {
      coldest: string.warmth(extremes.low),
      warmest: string.warmth(extremes.high),
      readings: extremes.readings,
    })
  })

  Day { date, spans }
}
