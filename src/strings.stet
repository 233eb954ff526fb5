// One string of buried thermometers, as the researchers describe it.
import time
import server/store
import ./batches { Reading }
import ./layers { Point, Profile, Warmth }
import ./rejection { Rejection }
import ./units { Depth, Temperature }

pub const max_sensors = 64
const min_spacing = 10  // In millimeters.

pub type SensorString {
  pub readonly installed: time.Date,
  pub readonly freezing_point: Temperature,  // Salty ground freezes below 0 °C.
  pub readonly depths: List<Depth>,          // Where the sensors were installed, from the top down.
} where are_well_spaced(depths)

pub SensorString is store.Row

fn are_well_spaced(depths: [Depth]) -> Bool {
  2 <= depths.size <= max_sensors
    and every i in 1..depths.size { depths[i - 1] + min_spacing <= depths[i] }
}

pub fn SensorString.new(
  installed: time.Date,
  freezing_point: Temperature,
  depths: [Depth],
) -> SensorString {
  if not are_well_spaced(depths) { fail Rejection.spacing }
  SensorString { installed, freezing_point, depths }
}

// Returns none for a value that no working sensor gives, such as a DS18B20's 85 °C or -127 °C.
pub fn plausible(value: Int?) -> Temperature? { Temperature.of(try value) }

pub fn SensorString.warmth(self, temperature: Temperature) -> Warmth {
  temperature - @freezing_point
}

// Returns none if no sensor was working.
pub fn SensorString.profile(self, reading: Reading) -> Profile? {
  var points = List<Point>()
  for sensor, depth in @depths {
    temperature = plausible(reading.values[sensor]) else continue
    points.push(Point { depth, warmth: @warmth(temperature) })
  }

  if points.is_empty() { none } else { Profile { points } }
}
