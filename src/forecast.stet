// How soon thaw could reach a marked layer.
part no_safer, periods

import time
import ./gaps
import ./history { Year }
import ./layers { Profile, Reach }
import ./marks { Mark }
import ./pockets { Arrival, Side }
import ./seasons { Season }
import ./thaw
import ./trend { Line, Sample }
import ./units { Depth }

// The thaw depths that a trend is fitted to. Sensors can read deeper than a rod does, so a mix of
// the two could make deepening thaw look like retreat.
pub type Source = sensors | probes

fn Source.other(self) -> Source {
  claim result != self

  if self is :sensors { :probes } else { :sensors }
}

// `line` is fitted to the `exact` thaw depths alone, since a minimum would drag it toward the
// surface. `is_outrun` says that a minimum shows the thaw to be ahead of it, or out of sight, and
// `is_rough` that one of the exact depths was found across a dead sensor.
pub data Trend {
  line: Line,
  exact: List<Sample>,
  minimums: List<Sample>,
  is_outrun: Bool,
  is_rough: Bool,
} where exact.size > 0

fn Trend.last_year(self) -> time.Year { @exact[@exact.size - 1].year }

spec fn exact_sample(year: Year, source: Source) -> Sample? {
  reach = if source is :probes { try year.probed } else { thaw.depth(try year.summer) }
  if reach.is_minimum { none } else { Sample { year: year.number, depth: reach.depth } }
}

fn exact_in(year: Year, source: Source) -> Sample? {
  claim result == exact_sample(year, source)

  reach = match source {
    :sensors => thaw.depth(try year.summer)
    :probes => try year.probed
  }

  if reach.is_minimum { none } else { Sample { year: year.number, depth: reach.depth } }
}

// Says that a depth is one of a year's minimums, by NOTES.md's rule for that source's trend.
spec fn has_minimum(year: Year, source: Source, depth: Int) -> Bool {
  is_probed = year.probed is some(probed) and probed.depth == depth
  summer = year.summer else return is_probed and exact_sample(year, source) is none
  sensed = thaw.depth(summer)
  match source {
    :sensors =>
      (sensed.is_minimum and sensed.depth == depth) or (is_probed and depth > sensed.depth)
    :probes =>
      exact_sample(year, source) is none and (is_probed or depth == thaw.last_thawed(summer))
  }
}

// Returns the deepest of a year's minimums, since the others would add nothing.
fn minimum_in(year: Year, source: Source) -> Depth? {
  claim if result is some(deepest) { has_minimum(year, source, deepest) }
  claim every depth: Depth {
    if has_minimum(year, source, depth) { result is some(deepest) and depth <= deepest }
  }

  if source is :probes and exact_in(year, source) is not none { return none }
  summer = year.summer else return year.probed?.depth
  sensed = match source {
    :sensors => thaw.depth(summer)
    :probes => Reach { depth: thaw.last_thawed(summer), is_minimum: true }
  }

  if year.probed is some(probed) and probed.depth > sensed.depth { return probed.depth }
  if sensed.is_minimum { sensed.depth } else { none }
}

// Returns the minimum of `years[index]`, unless that's before the first exact depth.
spec fn late_minimum(years: [Year], source: Source, index: Int) -> Sample? {
  year = try years.get(index)
  has_started = any i in 0..=index { exact_sample(years[i], source) is not none }
  if has_started {
    Sample { year: year.number, depth: try minimum_in(year, source) }
  } else {
    none
  }
}

spec fn went_out_of_sight(years: [Year], source: Source, index: Int) -> Bool {
  late_minimum(years, source, index) is not none
    and years[index].summer is some(summer)
    and every sensor in summer.records { sensor.warmest > 0 }
}

// Says that `minimums` has just the late minimums among the first `count` years.
spec fn are_late_minimums(minimums: [Sample], years: [Year], source: Source, count: Int) -> Bool {
  every i in 0..count {
    if late_minimum(years, source, i) is some(sample) { minimums.has(sample) }
  }
    and every sample in minimums {
      any i in 0..count { late_minimum(years, source, i) == sample }
    }
}

// `years` is in order. Returns none if too few of them have an exact thaw depth.
pub fn find_trend(years: [Year], source: Source) -> Trend? {
  // The line is fitted to every exact depth from that source, and to nothing else.
  spec samples = years.filter_map(year => exact_sample(year, source))
  claim (result is none) == (samples.size < 3)
  claim if result is some(found) { found.exact == samples and found.line.fits_best(samples) }
  claim if result is some(found) { trend.fit(found.exact) == found.line }

  // It's outrun just when a minimum from its first year on is deeper than the line, or passed every
  // sensor.
  claim if result is some(found) { are_late_minimums(found.minimums, years, source, years.size) }
  claim if result is some(found) {
    found.is_outrun
      == (any i in 0..years.size { went_out_of_sight(years, source, i) }
        or any sample in found.minimums { not found.line.is_as_deep(sample.year, sample.depth) })
  }

  // It's rough just when it's the sensors', and some year's depth is.
  claim if result is some(found) {
    found.is_rough
      == (source is :sensors and any year in years {
        year.summer is some(summer) and thaw.rough_between(summer) is not none
      })
  }

  var exact = List<Sample>(), minimums = List<Sample>(), passed_every_sensor = false
  for at, year in years {
    invariant exact == years[..at].filter_map(it => exact_sample(it, source))
    invariant passed_every_sensor == any i in 0..at { went_out_of_sight(years, source, i) }

    if exact_in(year, source) is some(sample) { exact.push(sample) }
    if exact.is_empty() { continue }  // The line says nothing about the years before it starts.
    depth = minimum_in(year, source) else continue
    minimums.push(Sample { year: year.number, depth })
    if year.summer is some(summer) and summer.records.all(it => layers.is_thawed(it.warmest)) {
      passed_every_sensor = true
    }
  }

  line = try trend.fit(exact)
  is_outrun = passed_every_sensor or minimums.any(sample => line.is_shallower_than(sample))
  is_rough = source is :sensors
    and years.any(it => it.summer is some(summer) and thaw.rough_between(summer) is not none)
  Trend { line, exact, minimums, is_outrun, is_rough }
}

fn deepens(years: [Year], source: Source) -> Bool {
  claim result
    == (trend.fit(years.filter_map(year => exact_sample(year, source))) is some(fitted)
      and fitted.slope > 0)

  trend.fit(years.filter_map(year => exact_in(year, source))) is some(line) and line.is_deepening()
}

// `expected` follows the trend. `earliest` supposes a summer as far beyond the trend as the worst
// so far. If `or_sooner` is set, the thaw may have outrun the measurements or a pocket may come
// first, and even that may be too late.
pub data Exposure { expected: i128, earliest: i128, or_sooner: Bool = false }

// A layer that a pocket is on its way to can't be `not_approaching`.
pub type Outlook =
  | reached(time.Year)
  | approaching(Exposure, Arrival?)
  | not_approaching
  | unknown(Arrival?)

pub fn outlook(years: [Year], source: Source, mark: Mark) -> Outlook {
  // A layer is never given time when a summer's thaw or a probe got down to it, or a sensor in it
  // thawed.
  claim every year in years {
    if was_probed(year, mark) { result is :reached(_) }
  }

  claim every year in years {
    if year.summer is some(summer) and thaw.depth(summer).depth >= mark.top {
      result is :reached(_)
    }
  }

  claim every year in years {
    if thawed_inside(year.winter, mark) or thawed_inside(year.summer, mark) {
      result is :reached(_)
    }
  }

  // Nor is it called reached while a frozen sensor above it kept all thaw out, in every season,
  // and no probe got to it.
  claim if every year in years {
    is_shielded(year.winter, mark) and is_shielded(year.summer, mark) and not was_probed(year, mark)
  } {
    result is not :reached(_)
  }

  // It's reached exactly when some year's thaw got to it, and the year is the first of those.
  claim (result is :reached(_)) == any year in years { got_to(year, mark) }
  claim if result is :reached(number) {
    any i in 0..years.size {
      years[i].number == number
        and got_to(years[i], mark)
        and every j in 0..i { not got_to(years[j], mark) }
    }
  }

  // Otherwise it gets a date just when the trend deepens. It's only called safe, or given a date
  // with no warning, if nothing outran the trend, no blind summer followed it, thaw can't have
  // passed the layer unseen, and no pocket may come first. Nor is it called safe if the other
  // source's trend deepens.
  spec may_be_passed = may_have_been_passed(years, mark)
  spec from_above = pockets.arrival(years, mark, :above)
  spec from_below = pockets.arrival(years, mark, :below)
  spec from_sensors = pockets.sooner(
    pockets.sensors_arrival(years, mark, :above),
    pockets.sensors_arrival(years, mark, :below),
  )
  claim if result is not :reached(_) {
    match find_trend(years, source) {
      none => result is :unknown(_)
      some(found) => match result {
        :approaching(exposure, _) => found.line.slope > 0
          and found.predicts(exposure, mark)
          and exposure.or_sooner
            == (found.is_outrun
              or found.went_blind(years)
              or may_be_passed
              or is_no_later(from_above, exposure.expected)
              or is_no_later(from_below, exposure.expected)
              or is_no_later(from_sensors, exposure.expected))
        :unknown(pocket) => found.line.slope <= 0
          and (found.is_outrun
            or found.went_blind(years)
            or may_be_passed
            or pocket is not none
            or deepens(years, source.other()))
        else => found.line.slope <= 0
          and not found.is_outrun
          and not found.went_blind(years)
          and not may_be_passed
          and not deepens(years, source.other())
      }
    }
  }

  // A pocket that's on its way is always reported, and never leaves the layer looking safe.
  claim match result {
    :reached(_) => true
    :approaching(_, pocket) | :unknown(pocket) =>
      pocket == pockets.sooner(pockets.sooner(from_above, from_below), from_sensors)
    :not_approaching => from_above is none and from_below is none and from_sensors is none
  }

  // So it's never safe while the pocket that holds any sensor is measured closing on it.
  claim if result is :not_approaching {
    every side: Side { not pockets.any_sensor_closes(years, mark, side) }
  }

  // Thaw at the deepest working sensor is only a minimum, so no mark below it ever looks safe.
  claim every year in years {
    if gaps.is_under_minimum(year.winter, mark) or gaps.is_under_minimum(year.summer, mark) {
      result is :reached(_) | :unknown(_)
        or (result is :approaching(exposure, _) and exposure.or_sooner)
    }
  }

  if years.first_where(year => reaches(year, mark)) is some(year) { return :reached(year.number) }
  above = pockets.arrival(years, mark, :above)
  below = pockets.arrival(years, mark, :below)
  by_sensors = pockets.sooner(
    pockets.sensors_arrival(years, mark, :above),
    pockets.sensors_arrival(years, mark, :below),
  )
  pocket = pockets.sooner(pockets.sooner(above, below), by_sensors)
  found = find_trend(years, source) else return :unknown(pocket)
  is_in_doubt = found.is_outrun or years.any(year => {
    (year.number > found.last_year() and year.is_blind())
      or may_have_passed(year.summer, mark)
      or gaps.may_be_hidden(year.winter, mark)
      or gaps.may_be_hidden(year.summer, mark)
  })

  if found.line.is_deepening() {
    exposure = found.exposure(mark)
    or_sooner = is_in_doubt
      or [above, below, by_sensors].any(
        it => it is some(arrival) and arrival.may_be_by(exposure.expected)
      )
    return :approaching(Exposure { ..exposure, or_sooner }, pocket)
  }

  if is_in_doubt or pocket is not none or deepens(years, source.other()) {
    :unknown(pocket)
  } else {
    :not_approaching
  }
}

// Says that a summer after the last exact one had readings, and no sign of thaw in its highest
// working sensor, if any, which wasn't the top one.
spec fn Trend.went_blind(self, years: [Year]) -> Bool {
  any year in years {
    year.number > @exact[@exact.size - 1].year
      and year.has_summer_readings
      and if year.summer is some(summer) {
        summer.records[0].sensor != 0 and summer.records[0].warmest <= 0
      }
  }
}

spec fn may_have_been_passed(years: [Year], mark: Mark) -> Bool {
  any year in years {
    was_unguarded(year.summer, mark)
      or gaps.was_unseen(year.winter, mark)
      or gaps.was_unseen(year.summer, mark)
  }
}

spec fn is_no_later(pocket: Arrival?, expected: Int) -> Bool {
  pocket is some(arrival) and not (arrival is :in_year(year) and year > expected)
}

// Says that thaw was seen as deep as the mark, and no sensor above it was seen to stay frozen.
spec fn was_unguarded(summer: Season?, mark: Mark) -> Bool {
  summer is some(known) and any i, sensor in known.records {
    sensor.warmest > 0
      and sensor.depth >= mark.top
      and every above in known.records[..i] { above.warmest > 0 or not above.was_watched }
  }
}

// A frozen sensor that wasn't watched may have thawed while it was silent.
fn may_have_passed(summer: Season?, mark: Mark) -> Bool {
  claim result == was_unguarded(summer, mark)

  known = summer else return false
  for record in known.records {
    if layers.is_thawed(record.warmest) {
      if record.depth >= mark.top { return true }
    } else if record.was_watched {
      return false
    }
  }

  false
}

spec fn thawed_inside(season: Season?, mark: Mark) -> Bool {
  season is some(known) and any sensor in known.records {
    sensor.warmest > 0 and mark.top <= sensor.depth <= mark.bottom
  }
}

// Says that a sensor above the mark never thawed, and nor did any below that one.
spec fn is_shielded(season: Season?, mark: Mark) -> Bool {
  known = season else return true
  any shield in known.records {
    shield.depth < mark.top
      and every sensor in known.records { sensor.depth < shield.depth or sensor.warmest <= 0 }
  }
}

// Says that the sensors, each at its warmest, show thaw at some depth of the mark.
spec fn overlapped(season: Season?, mark: Mark) -> Bool {
  season is some(known) and any depth in mark.top..=mark.bottom {
    layers.is_thawed_at(known.records.map(record => record.warmest_point()), depth)
  }
}

spec fn was_probed(year: Year, mark: Mark) -> Bool {
  year.probed is some(probed) and probed.depth >= mark.top
}

spec fn got_to(year: Year, mark: Mark) -> Bool {
  (year.summer is some(summer) and thaw.depth(summer).depth >= mark.top)
    or was_probed(year, mark)
    or overlapped(year.winter, mark)
    or overlapped(year.summer, mark)
}

fn reaches(year: Year, mark: Mark) -> Bool {
  claim result == got_to(year, mark)
  claim if is_shielded(year.winter, mark) and is_shielded(year.summer, mark) {
    result == was_probed(year, mark)
  }

  if year.probed is some(probed) and probed.depth >= mark.top { return true }
  if year.summer is some(summer) and thaw.depth(summer).depth >= mark.top { return true }
  touches(year.winter, mark) or touches(year.summer, mark)
}

// Says whether any thaw overlapped the mark, even that of a pocket which came at it from below.
fn touches(season: Season?, mark: Mark) -> Bool {
  claim if thawed_inside(season, mark) { result }
  claim if is_shielded(season, mark) { not result }
  claim result == overlapped(season, mark)

  known = season else return false
  warmest = Profile { points: known.records.map(record => record.at_warmest()) }
  prove warmest.points == known.records.map(record => record.warmest_point())
  found = layers.find(warmest)
  prove every layer in found {
    if layer.ground is not :frozen and layer.top <= mark.bottom and mark.top <= layer.bottom.depth {
      layer.has_thaw_at(max(layer.top, mark.top))
        and layers.is_thawed_at(warmest.points, max(layer.top, mark.top))
    }
  }

  found.any(layer => {
    layer.ground is not :frozen and layer.top <= mark.bottom and mark.top <= layer.bottom.depth
  })
}

// Says whether the line, or one like it through any year's depth, is as deep as the mark in a year.
spec fn Trend.could_reach(self, year: Int, mark: Mark) -> Bool {
  @line.is_as_deep(year, mark.top) or any sample in @exact + @minimums {
    @line.slope * (year - sample.year) >= @line.scale * (mark.top - sample.depth)
  }
}

// Each is the first year after the last exact one in which the mark would be, or could be, reached.
spec fn Trend.predicts(self, exposure: Exposure, mark: Mark) -> Bool {
  next_year = @exact[@exact.size - 1].year + 1
  next_year <= exposure.earliest <= exposure.expected
    and @line.is_as_deep(exposure.expected, mark.top)
    and (exposure.expected == next_year or not @line.is_as_deep(exposure.expected - 1, mark.top))
    and @could_reach(exposure.earliest, mark)
    and (exposure.earliest == next_year or not @could_reach(exposure.earliest - 1, mark))
}

fn Trend.exposure(self, mark: Mark) -> Exposure {
  require @line.is_deepening()
  claim @predicts(result, mark)

  expected = @line.year_reaching(mark.top)
  var earliest = expected
  samples = @exact + @minimums
  for at, sample in samples {
    invariant earliest <= expected and @could_reach(earliest, mark)
    invariant every done in samples[..at] {
      @line.slope * (earliest - 1 - done.year) < @line.scale * (mark.top - done.depth)
    }

    earliest = min(earliest, @line.through(sample).year_reaching(mark.top))
  }

  // The line may have passed the mark already, in years that are known to have fallen short of it.
  next_year = i128(@last_year()) + 1
  Exposure { expected: max(expected, next_year), earliest: max(earliest, next_year) }
}
