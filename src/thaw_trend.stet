// Fits a trend to a string's yearly thaw depths, and finds when it gets down to a mark.
import time
import ./history { Year }
import ./layers { Reach }
import ./marks { Mark }
import ./thaw
import ./trend { Line, Sample }
import ./units { Depth }

// The thaw depths that a trend is fitted to. Sensors can read deeper than a rod does, so a mix of
// the two could make deepening thaw look like retreat.
pub type Source = sensors | probes

pub fn Source.other(self) -> Source {
  claim result != self

  if self is :sensors { :probes } else { :sensors }
}

// `line` is fitted to the `exact` thaw depths alone, since a minimum would drag it toward the
// surface. `is_outrun` says that a minimum shows the thaw to be ahead of it, or out of sight, and
// `is_rough` that one of the exact depths was found across a dead sensor.
pub data Trend {
  line: Line,
  exact: List<Sample>,
  minimums: List<Sample>,
  is_outrun: Bool,
  is_rough: Bool,
} where exact.size > 0

pub fn Trend.last_year(self) -> time.Year { @exact[@exact.size - 1].year }

pub spec fn exact_sample(year: Year, source: Source) -> Sample? {
  reach = if source is :probes { try year.probed } else { thaw.depth(try year.summer) }
  if reach.is_minimum { none } else { Sample { year: year.number, depth: reach.depth } }
}

fn exact_in(year: Year, source: Source) -> Sample? {
  claim result == exact_sample(year, source)

  reach = match source {
    :sensors => thaw.depth(try year.summer)
    :probes => try year.probed
  }

  if reach.is_minimum { none } else { Sample { year: year.number, depth: reach.depth } }
}

// Says that a depth is one of a year's minimums, by NOTES.md's rule for that source's trend.
spec fn has_minimum(year: Year, source: Source, depth: Int) -> Bool {
  is_probed = year.probed is some(probed) and probed.depth == depth
  summer = year.summer else return is_probed and exact_sample(year, source) is none
  sensed = thaw.depth(summer)
  match source {
    :sensors =>
      (sensed.is_minimum and sensed.depth == depth) or (is_probed and depth > sensed.depth)
    :probes =>
      exact_sample(year, source) is none and (is_probed or depth == thaw.last_thawed(summer))
  }
}

// Returns the deepest of a year's minimums, since the others would add nothing.
fn minimum_in(year: Year, source: Source) -> Depth? {
  claim if result is some(deepest) { has_minimum(year, source, deepest) }
  claim every depth: Depth {
    if has_minimum(year, source, depth) { result is some(deepest) and depth <= deepest }
  }

  if source is :probes and exact_in(year, source) is not none { return none }
  summer = year.summer else return year.probed?.depth
  sensed = match source {
    :sensors => thaw.depth(summer)
    :probes => Reach { depth: thaw.last_thawed(summer), is_minimum: true }
  }

  if year.probed is some(probed) and probed.depth > sensed.depth { return probed.depth }
  if sensed.is_minimum { sensed.depth } else { none }
}

// Returns the minimum of `years[index]`, unless that's before the first exact depth.
pub spec fn late_minimum(years: [Year], source: Source, index: Int) -> Sample? {
  year = try years.get(index)
  has_started = any i in 0..=index { exact_sample(years[i], source) is not none }
  if has_started {
    Sample { year: year.number, depth: try minimum_in(year, source) }
  } else {
    none
  }
}

pub spec fn went_out_of_sight(years: [Year], source: Source, index: Int) -> Bool {
  late_minimum(years, source, index) is not none
    and years[index].summer is some(summer)
    and every sensor in summer.records { sensor.warmest > 0 }
}

// Says that `minimums` has just the late minimums among the first `count` years.
pub spec fn are_late_minimums(
  minimums: [Sample],
  years: [Year],
  source: Source,
  count: Int,
) -> Bool {
  every i in 0..count {
    if late_minimum(years, source, i) is some(sample) { minimums.has(sample) }
  }
    and every sample in minimums {
      any i in 0..count { late_minimum(years, source, i) == sample }
    }
}

// `years` is in order. Returns none if too few of them have an exact thaw depth.
pub fn find_trend(years: [Year], source: Source) -> Trend? {
  // The line is fitted to every exact depth from that source, and to nothing else.
  spec samples = years.filter_map(year => exact_sample(year, source))
  claim (result is none) == (samples.size < 3)
  claim if result is some(found) { found.exact == samples and found.line.fits_best(samples) }
  claim if result is some(found) { trend.fit(found.exact) == found.line }

  // It's outrun just when a minimum from its first year on is deeper than the line, or passed every
  // sensor.
  claim if result is some(found) { are_late_minimums(found.minimums, years, source, years.size) }
  claim if result is some(found) {
    found.is_outrun
      == (any i in 0..years.size { went_out_of_sight(years, source, i) }
        or any sample in found.minimums { not found.line.is_as_deep(sample.year, sample.depth) })
  }

  // It's rough just when it's the sensors', and some year's depth is.
  claim if result is some(found) {
    found.is_rough
      == (source is :sensors and any year in years {
        year.summer is some(summer) and thaw.rough_between(summer) is not none
      })
  }

  var exact = List<Sample>(), minimums = List<Sample>(), passed_every_sensor = false
  for at, year in years {
    invariant exact == years[..at].filter_map(it => exact_sample(it, source))
    invariant passed_every_sensor == any i in 0..at { went_out_of_sight(years, source, i) }

    if exact_in(year, source) is some(sample) { exact.push(sample) }
    if exact.is_empty() { continue }  // The line says nothing about the years before it starts.
    depth = minimum_in(year, source) else continue
    minimums.push(Sample { year: year.number, depth })
    if year.summer is some(summer) and summer.records.all(it => layers.is_thawed(it.warmest)) {
      passed_every_sensor = true
    }
  }

  line = try trend.fit(exact)
  is_outrun = passed_every_sensor or minimums.any(sample => line.is_shallower_than(sample))
  is_rough = source is :sensors
    and years.any(it => it.summer is some(summer) and thaw.rough_between(summer) is not none)
  Trend { line, exact, minimums, is_outrun, is_rough }
}

pub fn deepens(years: [Year], source: Source) -> Bool {
  claim result
    == (trend.fit(years.filter_map(year => exact_sample(year, source))) is some(fitted)
      and fitted.slope > 0)

  trend.fit(years.filter_map(year => exact_in(year, source))) is some(line) and line.is_deepening()
}

// ## When it gets to a mark

// `expected` follows the trend. `earliest` supposes a summer as far beyond the trend as the worst
// so far. If `or_sooner` is set, the thaw may have outrun the measurements or a pocket may come
// first, and even that may be too late.
pub data Exposure { expected: i128, earliest: i128, or_sooner: Bool = false }

// Says whether the line, or one like it through any year's depth, is as deep as the mark in a year.
spec fn Trend.could_reach(self, year: Int, mark: Mark) -> Bool {
  @line.is_as_deep(year, mark.top) or any sample in @exact + @minimums {
    @line.slope * (year - sample.year) >= @line.scale * (mark.top - sample.depth)
  }
}

// Each is the first year after the last exact one in which the mark would be, or could be, reached.
pub spec fn Trend.predicts(self, exposure: Exposure, mark: Mark) -> Bool {
  next_year = @exact[@exact.size - 1].year + 1
  next_year <= exposure.earliest <= exposure.expected
    and @line.is_as_deep(exposure.expected, mark.top)
    and (exposure.expected == next_year or not @line.is_as_deep(exposure.expected - 1, mark.top))
    and @could_reach(exposure.earliest, mark)
    and (exposure.earliest == next_year or not @could_reach(exposure.earliest - 1, mark))
}

pub fn Trend.exposure(self, mark: Mark) -> Exposure {
  require @line.is_deepening()
  claim @predicts(result, mark)

  expected = @line.year_reaching(mark.top)
  var earliest = expected
  samples = @exact + @minimums
  for at, sample in samples {
    invariant earliest <= expected and @could_reach(earliest, mark)
    invariant every done in samples[..at] {
      @line.slope * (earliest - 1 - done.year) < @line.scale * (mark.top - done.depth)
    }

    earliest = min(earliest, @line.through(sample).year_reaching(mark.top))
  }

  // The line may have passed the mark already, in years that are known to have fallen short of it.
  next_year = i128(@last_year()) + 1
  Exposure { expected: max(expected, next_year), earliest: max(earliest, next_year) }
}
