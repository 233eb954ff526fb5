// One string of buried thermometers, as the researchers describe it.
import time
import server/store
import ./rejection { Rejection }
import ./units { Depth, Temperature }

pub const max_sensors = 64
const min_spacing = 10  // In millimeters.

pub type SensorString {
  pub readonly installed: time.Date,
  pub readonly freezing_point: Temperature,  // Salty ground freezes below 0 °C.
  pub readonly depths: List<Depth>,          // Where the sensors were installed, from the top down.
} where are_well_spaced(depths)

pub SensorString is store.Row

fn are_well_spaced(depths: [Depth]) -> Bool {
  2 <= depths.size <= max_sensors
    and every i in 1..depths.size { depths[i - 1] + min_spacing <= depths[i] }
}

pub fn SensorString.new(
  installed: time.Date,
  freezing_point: Temperature,
  depths: [Depth],
) -> SensorString {
  if not are_well_spaced(depths) { fail Rejection.spacing }
  SensorString { installed, freezing_point, depths }
}
