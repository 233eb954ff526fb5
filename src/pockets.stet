// How soon a pocket could reach a marked layer, from above or below.
import ./forecast { Mark }
import ./history { Year }
import ./layers { Layer, Profile }
import ./seasons { Season }
import ./trend { Sample }
import ./units { Depth }

// It's `unknown` if the pocket was measured in too few summers to show a trend.
pub type Arrival = in_year(i128) | unknown

pub fn Arrival.may_be_by(self, deadline: i128) -> Bool {
  match self {
    :in_year(year) => year <= deadline
    :unknown => true
  }
}

// Where to look for a pocket, from the mark. Each side is followed by itself, or a pocket that
// keeps its distance would hide one that's closing from farther off on the other.
pub type Side = above | below

// `years` is in order. Returns none if no pocket was measured on that side, or the nearest isn't
// getting closer.
pub fn arrival(years: [Year], mark: Mark, side: Side) -> Arrival? {
  // One or two summers give a warning. More give a year just when their line shrinks, and it's the
  // first after them in which the line is at or below zero.
  spec measured = distances(years, mark, side)
  claim (result is some(:unknown)) == (1 <= measured.size <= 2)
  claim (result is some(:in_year(_))) == (trend.fit(measured) is some(fitted) and fitted.slope < 0)
  claim if result is some(:in_year(year)) and trend.fit(measured) is some(fitted) {
    next_year = measured[measured.size - 1].year + 1
    next_year <= year
      and fitted.intercept + fitted.slope * year <= 0
      and (year == next_year or fitted.intercept + fitted.slope * (year - 1) > 0)
  }

  samples = distances(years, mark, side)
  latest = try samples.last()
  line = trend.fit(samples) else return :unknown
  if not line.is_shrinking() { return none }

  // The line may be at zero already, in years when the pocket is known to have fallen short.
  :in_year(max(line.year_reaching_zero(), i128(latest.year) + 1))
}

// Returns the one of the two sides' arrivals that's reported.
pub fn sooner(above: Arrival?, below: Arrival?) -> Arrival? {
  // It's one of the two, and is none only if both are. If either has a year, it has the earliest.
  claim result == above or result == below
  claim (result is none) == (above is none and below is none)
  claim every side in [above, below] {
    if side is some(:in_year(year)) { result is some(:in_year(first)) and first <= year }
  }

  match (above, below) {
    (some(:in_year(upper)), some(:in_year(lower))) => Arrival.in_year(min(upper, lower))
    (_, some(:in_year(_))) | (none, _) => below
    else => above
  }
}

pub fn distances(years: [Year], mark: Mark, side: Side) -> List<Sample> {
  years.filter_map(year => {
    Sample { year: year.number, depth: try distance(try year.summer, mark, side) }
  })
}

// Returns how far the nearest pocket was from the mark, if the edge that faces it was watched.
fn distance(summer: Season, mark: Mark, side: Side) -> Depth? {
  warmest = Profile { points: summer.records.map(record => record.at_warmest()) }
  edges = layers.find(warmest).filter_map(layer => facing_edge(layer, mark, side))
  nearest = try edges.min_by(edge => mark.distance_to(edge))
  if was_watched(nearest, summer) { mark.distance_to(nearest) } else { none }
}

// Returns none unless the layer is a pocket on that side of the mark.
fn facing_edge(layer: Layer, mark: Mark, side: Side) -> Depth? {
  if layer.ground is not :pocket { return none }
  if layer.bottom.depth < mark.top and side is :above { return layer.bottom.depth }
  if mark.bottom < layer.top and side is :below { return layer.top }
  none
}

// A bottom that's only a minimum is on the deepest sensor, so it has none below it.
fn was_watched(edge: Depth, summer: Season) -> Bool {
  sensors = summer.records
  any i in 1..sensors.size {
    sensors[i - 1].depth < edge < sensors[i].depth
      and sensors[i - 1].was_watched
      and sensors[i].was_watched
  }
}

// A rod can't see a pocket.
pub proof fn ignore_probes(years: [Year], bare: [Year], mark: Mark, side: Side) {
  require forecast.is_unprobed(bare, years)
  claim distances(years, mark, side) == distances(bare, mark, side)
  claim arrival(years, mark, side) == arrival(bare, mark, side)
}
