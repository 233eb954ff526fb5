// How soon a pocket could reach a marked layer, from above or below. That's found by fitting lines
// to the distances between the two, summer by summer.
import ./forecast
import ./history { Year }
import ./layers { Layer }
import ./marks { Mark }
import ./seasons { Season }
import ./trend { Sample }
import ./units { Depth }

// Where to look for a pocket, from the mark. Each side is followed by itself, or a pocket that
// keeps its distance would hide one that's closing from farther off on the other.
pub type Side = above | below

// Which pocket a line follows on its side. The side's own line follows the `nearest`, so it jumps
// from one pocket to another, and it skips summers that weren't watched. So each sensor has a line
// too, for whichever pocket was `holding` it.
pub type Track = nearest | holding(sensor: Int)

// ## What the lines say

// `year` is the soonest that any line gives. `is_barely_measured` says that a side's own line has
// too few summers to show a trend.
pub data Approach { year: i128?, is_barely_measured: Bool }

// What a reply says of it.
pub type Arrival = in_year(i128) | unknown

pub fn Approach.arrival(self) -> Arrival? {
  claim if @year is some(year) { result == Arrival.in_year(year) }
  claim (result is some(:unknown)) == (@year is none and @is_barely_measured)
  claim (result is none) == (@year is none and not @is_barely_measured)

  if @year is some(year) { return :in_year(year) }
  if @is_barely_measured { :unknown } else { none }
}

pub fn Approach.may_be_by(self, deadline: i128) -> Bool {
  @is_barely_measured or (@year is some(year) and year <= deadline)
}

// `years` is in order.
pub fn approach(years: [Year], mark: Mark) -> Approach {
  claim result.is_barely_measured
    == any side: Side { 1 <= distances(years, mark, side, :nearest).size <= 2 }

  // It has a year just when a line shrinks. That's some line's year, and no line has an earlier
  // one.
  claim (result.year is not none) == any side: Side { has_closing_line(years, mark, side) }
  claim if result.year is some(first) {
    any side: Side {
      any track: Track { closing_year(distances(years, mark, side, track)) == first }
    }
  }

  claim every side: Side {
    every track: Track {
      if closing_year(distances(years, mark, side, track)) is some(year) {
        result.year is some(first) and first <= year
      }
    }
  }

  lines = follow_all(years, mark, :above) + follow_all(years, mark, :below)
  Approach {
    year: lines.filter_map(line => line.year).min(),
    is_barely_measured: lines.any(line => line.is_barely_measured),
  }
}

// Returns what each line on a side says.
fn follow_all(years: [Year], mark: Mark, side: Side) -> List<Approach> {
  claim result.any(line => line.is_barely_measured)
    == (1 <= distances(years, mark, side, :nearest).size <= 2)
  claim result.any(line => line.year is not none) == has_closing_line(years, mark, side)
  claim every line in result {
    any track: Track {
      line.year == closing_year(distances(years, mark, side, track))
    }
  }

  claim every track: Track {
    if closing_year(distances(years, mark, side, track)) is some(year) {
      any line in result { line.year == year }
    }
  }

  proof tracks_are_enough(years, mark, side)
  tracks(years).map(track => follow(years, mark, side, track))
}

pub spec fn has_closing_line(years: [Year], mark: Mark, side: Side) -> Bool {
  any track: Track { are_closing(distances(years, mark, side, track)) }
}

pub fn is_closing(years: [Year], mark: Mark, side: Side) -> Bool {
  claim result == has_closing_line(years, mark, side)

  proof tracks_are_enough(years, mark, side)
  tracks(years).any(track => follow(years, mark, side, track).year is not none)
}

// Returns every track that may have a distance in these years.
fn tracks(years: [Year]) -> List<Track> {
  claim result.has(:nearest)
  claim every year in years {
    every sensor in 0..year.pockets.size { result.has(:holding(sensor)) }
  }

  sensors = years.map(year => year.pockets.size).max() else 0
  [Track.nearest] + List.filled_by(sensors, sensor => Track.holding(sensor))
}

// ## One line

// Returns what a line says by itself. A sensor's gives no warning from too few summers.
fn follow(years: [Year], mark: Mark, side: Side, track: Track) -> Approach {
  samples = distances(years, mark, side, track)
  Approach {
    year: closing_year(samples),
    is_barely_measured: track is :nearest and 0 < samples.size < trend.min_years,
  }
}

spec fn are_closing(samples: [Sample]) -> Bool {
  trend.fit(samples) is some(fitted) and fitted.slope < 0
}

// Says that `year` is the first after the samples in which their line is at or below zero.
spec fn closes_in(samples: [Sample], year: Int) -> Bool {
  fitted = trend.fit(samples) else return false
  latest = samples.last() else return false
  next_year = latest.year + 1
  next_year <= year
    and fitted.intercept + fitted.slope * year <= 0
    and (year == next_year or fitted.intercept + fitted.slope * (year - 1) > 0)
}

fn closing_year(samples: [Sample]) -> i128? {
  claim (result is not none) == are_closing(samples)
  claim if result is some(year) { closes_in(samples, year) }

  line = try trend.fit(samples)
  if not line.is_shrinking() { return none }

  // The line may be at zero already, in years when the pocket is known to have fallen short.
  max(line.year_reaching_zero(), i128(samples[samples.size - 1].year) + 1)
}

// Returns the distance in each summer that counts for a line.
pub fn distances(years: [Year], mark: Mark, side: Side, track: Track) -> List<Sample> {
  years.filter_map(year => {
    edge = match track {
      :nearest => try nearest_edge(year, mark, side)
      :holding(sensor) => try facing_edge(try year.pockets.get(sensor), mark, side)
    }

    Sample { year: year.number, depth: mark.distance_to(edge) }
  })
}

// ## One summer

// Returns the pocket that each of a string's sensors was in, at a summer's warmest. If there
// was none, the list is empty, which saves a forecast from following every sensor. Every pocket has
// a sensor in it, so none is left out.
pub fn by_sensor(summer: Season?, sensors: Size) -> List<Layer?> {
  known = summer else return []
  found = known.layers_at_warmest().filter(layer => layer.ground is :pocket)
  if found.is_empty() { return [] }
  List.filled_by(sensors, sensor => {
    record = try known.records.first_where(it => it.sensor == sensor)
    found.first_where(pocket => pocket.spans(record.depth))
  })
}

// Returns the edge of the nearest pocket on that side, if it was watched. A year's pockets run from
// the top down.
fn nearest_edge(year: Year, mark: Mark, side: Side) -> Depth? {
  nearest = try match side {
    :above => year.pockets.last_where(pocket => facing_edge(pocket, mark, side) is not none)
    :below => year.pockets.first_where(pocket => facing_edge(pocket, mark, side) is not none)
  }

  edge = try facing_edge(nearest, mark, side)
  if was_watched(edge, try year.summer) { edge } else { none }
}

// Returns none unless there's a pocket, and it's on that side of the mark.
fn facing_edge(found: Layer?, mark: Mark, side: Side) -> Depth? {
  pocket = try found
  if pocket.bottom.depth < mark.top and side is :above { return pocket.bottom.depth }
  if mark.bottom < pocket.top and side is :below { return pocket.top }
  none
}

// A bottom that's only a minimum is on the deepest sensor, so it has none below it.
fn was_watched(edge: Depth, summer: Season) -> Bool {
  sensors = summer.records
  any i in 1..sensors.size {
    sensors[i - 1].depth < edge < sensors[i].depth
      and sensors[i - 1].was_watched
      and sensors[i].was_watched
  }
}

// ## Lemmas

// No line is missed by following only those tracks.
proof fn tracks_are_enough(years: [Year], mark: Mark, side: Side) {
  claim every track: Track {
    tracks(years).has(track) or distances(years, mark, side, track).size == 0
  } by {
    needs_a_pocket(years, mark, side, track)
  }
}

proof fn needs_a_pocket(years: [Year], mark: Mark, side: Side, track: Track) {
  claim if track is :holding(sensor) and distances(years, mark, side, track).size > 0 {
    any year in years { 0 <= sensor < year.pockets.size }
  }
}

// A rod can't see a pocket.
pub proof fn ignore_probes(years: [Year], bare: [Year], mark: Mark) {
  require forecast.is_unprobed(bare, years)
  claim every side: Side {
    every track: Track {
      distances(years, mark, side, track) == distances(bare, mark, side, track)
    }
  } by {
    line_ignores_probes(years, bare, mark, side, track)
  }

  claim if approach(years, mark) returns probed and approach(bare, mark) returns unprobed {
    probed == unprobed
  }
}

proof fn line_ignores_probes(years: [Year], bare: [Year], mark: Mark, side: Side, track: Track) {
  require forecast.is_unprobed(bare, years)
  claim distances(years, mark, side, track) == distances(bare, mark, side, track)
}
