// How soon a pocket could reach a marked layer, from above or below.
import ./forecast
import ./history { Year }
import ./layers { Layer }
import ./marks { Mark }
import ./seasons { Season }
import ./trend { Sample }
import ./units { Depth }

// It's `unknown` if the pocket was measured in too few summers to show a trend.
pub type Arrival = in_year(i128) | unknown

pub fn Arrival.may_be_by(self, deadline: i128) -> Bool {
  match self {
    :in_year(year) => year <= deadline
    :unknown => true
  }
}

// Where to look for a pocket, from the mark. Each side is followed by itself, or a pocket that
// keeps its distance would hide one that's closing from farther off on the other.
pub type Side = above | below

// `years` is in order. Returns none if no pocket was measured on that side, or the nearest isn't
// getting closer.
pub fn arrival(years: [Year], mark: Mark, side: Side) -> Arrival? {
  // One or two summers give a warning. More give a year just when their line shrinks, and it's the
  // first after them in which the line is at or below zero.
  spec measured = distances(years, mark, side)
  claim (result is some(:unknown)) == (1 <= measured.size <= 2)
  claim (result is some(:in_year(_))) == are_closing(measured)
  claim if result is some(:in_year(year)) { closes_in(measured, year) }

  samples = distances(years, mark, side)
  if 0 < samples.size < trend.min_years { return :unknown }
  :in_year(try closing_year(samples))
}

pub spec fn are_closing(samples: [Sample]) -> Bool {
  trend.fit(samples) is some(fitted) and fitted.slope < 0
}

// Says that `year` is the first after the samples in which their line is at or below zero.
spec fn closes_in(samples: [Sample], year: Int) -> Bool {
  fitted = trend.fit(samples) else return false
  latest = samples.last() else return false
  next_year = latest.year + 1
  next_year <= year
    and fitted.intercept + fitted.slope * year <= 0
    and (year == next_year or fitted.intercept + fitted.slope * (year - 1) > 0)
}

fn closing_year(samples: [Sample]) -> i128? {
  claim (result is not none) == are_closing(samples)
  claim if result is some(year) { closes_in(samples, year) }

  line = try trend.fit(samples)
  if not line.is_shrinking() { return none }

  // The line may be at zero already, in years when the pocket is known to have fallen short.
  max(line.year_reaching_zero(), i128(samples[samples.size - 1].year) + 1)
}

// Returns the one of two arrivals that's reported.
pub fn sooner(one: Arrival?, other: Arrival?) -> Arrival? {
  // It's one of the two, and is none only if both are. If either has a year, it has the earliest.
  claim result == one or result == other
  claim (result is none) == (one is none and other is none)
  claim every given in [one, other] {
    if given is some(:in_year(year)) { result is some(:in_year(first)) and first <= year }
  }

  match (one, other) {
    (some(:in_year(first)), some(:in_year(second))) => Arrival.in_year(min(first, second))
    (_, some(:in_year(_))) | (none, _) => other
    else => one
  }
}

pub fn distances(years: [Year], mark: Mark, side: Side) -> List<Sample> {
  years.filter_map(year => {
    Sample { year: year.number, depth: try distance(try year.summer, mark, side) }
  })
}

// Returns how far the nearest pocket was from the mark, if the edge that faces it was watched.
fn distance(summer: Season, mark: Mark, side: Side) -> Depth? {
  edges = summer.layers_at_warmest().filter_map(layer => facing_edge(layer, mark, side))
  nearest = try edges.min_by(edge => mark.distance_to(edge))
  if was_watched(nearest, summer) { mark.distance_to(nearest) } else { none }
}

// Returns none unless the layer is a pocket on that side of the mark.
fn facing_edge(layer: Layer, mark: Mark, side: Side) -> Depth? {
  if layer.ground is not :pocket { return none }
  if layer.bottom.depth < mark.top and side is :above { return layer.bottom.depth }
  if mark.bottom < layer.top and side is :below { return layer.top }
  none
}

// A bottom that's only a minimum is on the deepest sensor, so it has none below it.
fn was_watched(edge: Depth, summer: Season) -> Bool {
  sensors = summer.records
  any i in 1..sensors.size {
    sensors[i - 1].depth < edge < sensors[i].depth
      and sensors[i - 1].was_watched
      and sensors[i].was_watched
  }
}

// ## The pocket that holds a sensor
//
// A side's line skips summers that weren't watched, and jumps from one pocket to another. Which
// pocket is which can be a guess, so each sensor also has a line, for whichever pocket held it.

// Returns the pocket that each of a string's sensors was in, at a summer's warmest. If there
// was none, the list is empty, which saves a forecast from following every sensor.
pub fn by_sensor(summer: Season?, sensors: Size) -> List<Layer?> {
  known = summer else return []
  found = known.layers_at_warmest().filter(layer => layer.ground is :pocket)
  if found.is_empty() { return [] }
  List.filled_by(sensors, sensor => {
    record = try known.records.first_where(it => it.sensor == sensor)
    found.first_where(pocket => pocket.spans(record.depth))
  })
}

pub fn sensor_distances(years: [Year], mark: Mark, side: Side, sensor: Int) -> List<Sample> {
  years.filter_map(year => {
    pocket = try (try year.pockets.get(sensor))
    Sample { year: year.number, depth: mark.distance_to(try facing_edge(pocket, mark, side)) }
  })
}

pub spec fn any_sensor_closes(years: [Year], mark: Mark, side: Side) -> Bool {
  any sensor: Int { are_closing(sensor_distances(years, mark, side, sensor)) }
}

// Returns the soonest year that any sensor's line gives, on that side.
pub fn sensors_arrival(years: [Year], mark: Mark, side: Side) -> Arrival? {
  // It's the year of a line that shrinks, and no line that shrinks has an earlier one.
  claim (result is not none) == any_sensor_closes(years, mark, side)
  claim result is not some(:unknown)
  claim if result is some(:in_year(first)) {
    any sensor: Int {
      closing_year(sensor_distances(years, mark, side, sensor)) == first
    }
  }

  claim every sensor: Int {
    if closing_year(sensor_distances(years, mark, side, sensor)) is some(year) {
      result is some(:in_year(first)) and first <= year
    }
  }

  sensors = years.map(year => year.pockets.size).max() else 0
  closing =
    List.filled_by(sensors, sensor => closing_year(sensor_distances(years, mark, side, sensor)))
  :in_year(try closing.filter_map(year => year).min())
}

// A rod can't see a pocket.
pub proof fn ignore_probes(years: [Year], bare: [Year], mark: Mark, side: Side) {
  require forecast.is_unprobed(bare, years)
  claim distances(years, mark, side) == distances(bare, mark, side)
  claim arrival(years, mark, side) == arrival(bare, mark, side)
  claim if sensors_arrival(years, mark, side) returns probed
      and sensors_arrival(bare, mark, side) returns unprobed {
    probed == unprobed
  }

  prove every sensor: Int {
    sensor_distances(years, mark, side, sensor) == sensor_distances(bare, mark, side, sensor)
  } by {
    sensor_ignores_probes(years, bare, mark, side, sensor)
  }
}

proof fn sensor_ignores_probes(years: [Year], bare: [Year], mark: Mark, side: Side, sensor: Int) {
  require forecast.is_unprobed(bare, years)
  claim sensor_distances(years, mark, side, sensor) == sensor_distances(bare, mark, side, sensor)
}
