// Each sensor's range over one day in UTC. Questions about seasons and years read these and not the
// readings. A summary holds nothing that a researcher can correct, so it never goes stale.
import time
import ./batches { Reading }
import ./layers { Warmth }
import ./strings { SensorString }
import ./units { Temperature }

pub data Extremes { low: Temperature, high: Temperature, readings: Int }

// This is what's stored. A sensor is none if it gave no plausible value.
pub data Summary { sensors: List<Extremes?> }

pub fn Summary.new(sensors: Size) -> Summary { Summary { sensors: List.filled(sensors, none) } }

pub fn Summary.add(edit self, reading: Reading) {
  require reading.values.size == @sensors.size

  for sensor, value in reading.values {
    temperature = strings.plausible(value) else continue
    known = @sensors[sensor] else Extremes { low: temperature, high: temperature, readings: 0 }
    @sensors[sensor] = Extremes {
      low: min(known.low, temperature),
      high: max(known.high, temperature),
      readings: known.readings + 1,
    }
  }
}

pub data Span { coldest: Warmth, warmest: Warmth, readings: Int }

// A summary as the analyses see it. A sensor is none if it wasn't working.
pub data Day { date: time.Date, spans: List<Span?> }

pub fn Summary.corrected(self, string: SensorString, date: time.Date) -> Day {
  spans = List.filled_by(@sensors.size, sensor => {
    extremes = try @sensors[sensor]
    if string.is_retired(sensor, date) { return none }
    some(Span {
      coldest: string.warmth(extremes.low),
      warmest: string.warmth(extremes.high),
      readings: extremes.readings,
    })
  })

  Day { date, spans }
}
