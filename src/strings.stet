// One string of buried thermometers, as the researchers describe it.
import time
import server/store
import ./batches { Reading }
import ./freezing
import ./layers { Point, Profile, Reach, Warmth }
import ./probes { Probe }
import ./rejection { Rejection }
import ./seasons { Half }
import ./units { Depth, Temperature }

const max_sensors = 64
const max_retirements = 1_000
const max_probes = 1_000
const min_spacing = 10  // In millimeters.

// The days on which a sensor isn't to be believed. `sensor` is its position, counting from 0.
pub data Retirement { sensor: Int, first: time.Date, last: time.Date? }

pub type SensorString {
  pub readonly installed: time.Date,
  pub readonly freezing_point: Temperature,  // Salty ground freezes below 0 °C.
  pub readonly depths: List<Depth>,          // Where the sensors were installed, from the top down.

  pub readonly retirements: List<Retirement> = [],

  // How far the string was measured to have risen since it was installed, by the year.
  pub readonly lifts: Map<Int, Depth> = Map(),

  // How far below the ground's surface a rod went beside the string, by the date. It's a minimum if
  // the rod ran out before frost.
  pub readonly probes: Map<time.Date, Reach> = Map(),
} where are_well_spaced(depths)

pub SensorString is store.Row

fn are_well_spaced(depths: [Depth]) -> Bool {
  2 <= depths.size <= max_sensors
    and every i in 1..depths.size { depths[i - 1] + min_spacing <= depths[i] }
}

pub fn SensorString.new(
  installed: time.Date,
  freezing_point: Temperature,
  depths: [Depth],
) -> SensorString {
  if not are_well_spaced(depths) { fail Rejection.spacing }
  SensorString { installed, freezing_point, depths }
}

pub fn SensorString.is_installed_like(self, other: SensorString) -> Bool {
  @installed == other.installed
    and @freezing_point == other.freezing_point
    and @depths == other.depths
}

// ## Corrections

pub fn SensorString.retire(edit self, retirement: Retirement) {
  // It takes effect, and every other retirement stays as it was.
  claim if succeeds { @retirements.has(retirement) }
  claim @retirements == old @retirements or @retirements == old @retirements + [retirement]

  @check_sensor(retirement.sensor)
  if retirement.last is some(last) and last < retirement.first { fail Rejection.bad }
  if @retirements.has(retirement) { return }
  if @retirements.size >= max_retirements { fail Rejection.full }
  @retirements.push(retirement)
}

// Undoes all of a sensor's retirements.
pub fn SensorString.reinstate(edit self, sensor: Int) {
  claim if succeeds {
    @retirements == (old @retirements).filter(it => it.sensor != sensor)
  }

  @check_sensor(sensor)
  @retirements.retain(retirement => retirement.sensor != sensor)
}

fn SensorString.check_sensor(self, sensor: Int) {
  if not (0 <= sensor < @depths.size) { fail Rejection.bad }
}

// With no lift, that year's measurement is forgotten.
pub fn SensorString.record_lift(edit self, year: time.Year, lift: Depth?) {
  claim if succeeds { @lifts.get(year) == lift }
  claim every other: Int {
    other == year or @lifts.get(other) == (old @lifts).get(other)
  }

  if year < @installed.year { fail Rejection.bad }
  if lift is some(height) { @lifts[year] = height } else { _ = @lifts.swap_remove(year) }
}

pub spec fn SensorString.trusts(self, sensor: Int, date: time.Date) -> Bool {
  every retirement in @retirements {
    retirement.sensor != sensor
      or date < retirement.first
      or (retirement.last is some(last) and last < date)
  }
}

pub fn SensorString.is_retired(self, sensor: Int, date: time.Date) -> Bool {
  claim result == not @trusts(sensor, date)

  @retirements.any(it => it.sensor == sensor and it.first <= date <= (it.last else date))
}

// Returns the year of the measurement that a year's depths are corrected by.
pub fn SensorString.latest_survey(self, year: time.Year) -> Int? {
  claim if result is some(latest) { @lifts.has(latest) and latest <= year }
  claim every surveyed, _ in @lifts {
    if surveyed <= year { result is some(latest) and surveyed <= latest }
  }

  @lifts.keys().filter(surveyed => surveyed <= year).max()
}

pub spec fn SensorString.depth_in(self, year: time.Year, sensor: Int) -> Int {
  surveyed = @latest_survey(year) else return @depths[sensor]
  @depths[sensor] - (@lifts.get(surveyed) else 0)
}

// Returns each sensor's depth in a year. One that has been lifted out of the ground is below zero.
pub fn SensorString.depths_in(self, year: time.Year) -> List<Int> {
  claim result.size == @depths.size
  claim every sensor, depth in result { depth == @depth_in(year, sensor) }

  lift = if @latest_survey(year) is some(surveyed) { @lifts[surveyed] } else { 0 }
  @depths.map(depth => depth - lift)
}

// ## Probes

// With no reach, any probe on that date is removed.
pub fn SensorString.record_probe(edit self, date: time.Date, reach: Reach?, today: time.Date) {
  // A probe is accepted exactly when its depth and its date are in range, and there's room for it.
  spec is_in_range =
    date.month >= 7 and (old @installed) <= date and date.day_number() <= today.day_number() + 1
  claim succeeds == match reach {
    some(new) =>
      new.depth > 0 and is_in_range and ((old @probes).has(date) or (old @probes).size < 1_000)
    none => is_in_range or (old @probes).has(date)
  }

  // It's stored as it was sent, and nothing else changes.
  claim if succeeds { @probes.get(date) == reach }
  claim every other: time.Date {
    other == date or @probes.get(other) == (old @probes).get(other)
  }

  claim identical(self, SensorString { ..old self, probes: @probes })

  // Any probe can be removed, even one whose date was let in by a clock that was ahead.
  if reach is none and @probes.swap_remove(date) is not none { return }
  if date.month < Half.summer.first_month { fail Rejection.bad }
  if date < @installed or time.days_between(today, date) > 1 { fail Rejection.bad }

  new = reach else return
  if new.depth == 0 { fail Rejection.bad }
  if not @probes.has(date) and @probes.size >= max_probes { fail Rejection.full }
  @probes[date] = new
}

pub fn SensorString.probes_in(self, year: time.Year) -> List<Probe> {
  claim every probe: Probe {
    result.has(probe) == (probe.date.year == year and @probes.get(probe.date) == probe.reach)
  }

  @probes.filter_map((date, reach) => if date.year == year { Probe { date, reach } } else { none })
}

// ## Readings

// Returns none for a value that no working sensor gives, such as a DS18B20's 85 °C or -127 °C.
pub fn plausible(value: Int?) -> Temperature? { Temperature.of(try value) }

pub fn SensorString.warmth(self, temperature: Temperature) -> Warmth {
  temperature - @freezing_point
}

// NOTES.md's definition of a working sensor.
spec fn SensorString.works(self, sensor: Int, date: time.Date, reading: Reading) -> Bool {
  reading.values.get(sensor) is some(some(value))
    and -80_000 <= value <= 70_000
    and @trusts(sensor, date)
    and @depth_in(date.year, sensor) >= 0
}

spec fn SensorString.shows(
  self,
  point: Point,
  sensor: Int,
  date: time.Date,
  reading: Reading,
  memory: freezing.Memory,
) -> Bool {
  @works(sensor, date, reading)
    and point.depth == @depth_in(date.year, sensor)
    and reading.values.get(sensor) is some(some(value))
    and point.warmth == memory.judged(sensor, date, value - @freezing_point)
}

// Returns none if no sensor was working in the ground. `memory` has seen the days before `date`.
pub fn SensorString.profile(
  self,
  date: time.Date,
  reading: Reading,
  memory: freezing.Memory,
) -> Profile? {
  // Every working sensor has a point, at its corrected depth and with its own warmth.
  claim every sensor in 0..@depths.size {
    if @works(sensor, date, reading) {
      result is some(found)
        and any point in found.points { @shows(point, sensor, date, reading, memory) }
    }
  }

  // There are no other points.
  claim if result is some(found) {
    every point in found.points {
      any sensor in 0..@depths.size { @shows(point, sensor, date, reading, memory) }
    }
  }

  var points = List<Point>()
  for sensor, position in @depths_in(date.year) {
    if @is_retired(sensor, date) { continue }
    depth = Depth.of(position) else continue
    temperature = plausible(reading.values[sensor]) else continue
    points.push(Point { depth, warmth: memory.adjust(sensor, date, @warmth(temperature)) })
  }

  if points.is_empty() { none } else { Profile { points } }
}
