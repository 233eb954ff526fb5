// How soon thaw could reach a marked layer.
import time
import ./history { Year }
import ./layers { Profile }
import ./seasons { Season }
import ./thaw
import ./trend { Line, Sample }
import ./units { Depth }

// A buried layer that matters, such as one with remains in it.
pub data Mark { top: Depth, bottom: Depth } where 0 < top <= bottom

// `line` is fitted to the `exact` thaw depths alone, since a minimum would drag it toward the
// surface. `is_outrun` says that a minimum shows the thaw to be ahead of it, or out of sight.
pub data Trend { line: Line, exact: List<Sample>, minimums: List<Sample>, is_outrun: Bool }
  where exact.size > 0

// `years` is in order. Returns none if too few of them have an exact thaw depth.
pub fn find_trend(years: [Year]) -> Trend? {
  var exact = List<Sample>(), minimums = List<Sample>(), passed_every_sensor = false
  for year in years {
    summer = year.summer else continue
    reach = thaw.depth(summer)
    sample = Sample { year: year.number, depth: reach.depth }
    if not reach.is_minimum {
      exact.push(sample)
    } else if not exact.is_empty() {  // The line says nothing about the years before it starts.
      minimums.push(sample)
      if summer.records.all(record => layers.is_thawed(record.warmest)) {
        passed_every_sensor = true
      }
    }
  }

  line = try trend.fit(exact)
  is_outrun = passed_every_sensor or minimums.any(sample => line.is_shallower_than(sample))
  Trend { line, exact, minimums, is_outrun }
}

// `expected` follows the trend. `earliest` supposes a summer as far beyond the trend as the worst
// so far. If `or_sooner` is set, the thaw has outrun the measurements, and even that may be too
// late.
pub data Exposure { expected: i128, earliest: i128, or_sooner: Bool }

pub type Outlook = reached(time.Year) | approaching(Exposure) | not_approaching | unknown

pub fn outlook(years: [Year], mark: Mark) -> Outlook {
  // A layer is never given time when a summer's thaw got down to it, or a sensor in it thawed.
  claim every year in years {
    if year.summer is some(summer) and thaw.depth(summer).depth >= mark.top {
      result is :reached(_)
    }
  }

  claim every year in years {
    if thawed_inside(year.winter, mark) or thawed_inside(year.summer, mark) {
      result is :reached(_)
    }
  }

  if years.first_where(year => reaches(year, mark)) is some(year) { return :reached(year.number) }
  found = find_trend(years) else return :unknown
  if found.line.is_deepening() { return :approaching(found.exposure(mark)) }
  if found.is_outrun { :unknown } else { :not_approaching }
}

spec fn thawed_inside(season: Season?, mark: Mark) -> Bool {
  season is some(known) and any sensor in known.records {
    sensor.warmest > 0 and mark.top <= sensor.depth <= mark.bottom
  }
}

fn reaches(year: Year, mark: Mark) -> Bool {
  if year.summer is some(summer) and thaw.depth(summer).depth >= mark.top { return true }
  touches(year.winter, mark) or touches(year.summer, mark)
}

// Says whether any thaw overlapped the mark, even that of a pocket which came at it from below.
fn touches(season: Season?, mark: Mark) -> Bool {
  claim if thawed_inside(season, mark) { result }

  known = season else return false
  warmest = Profile { points: known.records.map(record => record.at_warmest()) }
  layers.find(warmest).any(layer => {
    layer.ground is not :frozen and layer.top <= mark.bottom and mark.top <= layer.bottom.depth
  })
}

fn Trend.exposure(self, mark: Mark) -> Exposure {
  require @line.is_deepening()

  expected = @line.year_reaching(mark.top)
  var earliest = expected
  for sample in @exact + @minimums {
    earliest = min(earliest, @line.through(sample).year_reaching(mark.top))
  }

  // The line may have passed the mark already, in years that are known to have fallen short of it.
  next_year = i128(@exact[@exact.size - 1].year) + 1
  Exposure {
    expected: max(expected, next_year),
    earliest: max(earliest, next_year),
    or_sooner: @is_outrun,
  }
}
