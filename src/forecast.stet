// How soon thaw could reach a marked layer.
import time
import ./history { Year }
import ./layers { Profile }
import ./seasons { Season }
import ./thaw
import ./trend { Line, Sample }
import ./units { Depth }

// A buried layer that matters, such as one with remains in it.
pub data Mark { top: Depth, bottom: Depth } where 0 < top <= bottom

// `line` is fitted to the `exact` thaw depths alone, since a minimum would drag it toward the
// surface. `is_outrun` says that a minimum shows the thaw to be ahead of it, or out of sight.
pub data Trend { line: Line, exact: List<Sample>, minimums: List<Sample>, is_outrun: Bool }
  where exact.size > 0

// `years` is in order. Returns none if too few of them have an exact thaw depth.
pub fn find_trend(years: [Year]) -> Trend? {
  var exact = List<Sample>(), minimums = List<Sample>(), passed_every_sensor = false
  for year in years {
    summer = year.summer else continue
    reach = thaw.depth(summer)
    sample = Sample { year: year.number, depth: reach.depth }
    if not reach.is_minimum {
      exact.push(sample)
    } else if not exact.is_empty() {  // The line says nothing about the years before it starts.
      minimums.push(sample)
      if summer.records.all(record => layers.is_thawed(record.warmest)) {
        passed_every_sensor = true
      }
    }
  }

  line = try trend.fit(exact)
  is_outrun = passed_every_sensor or minimums.any(sample => line.is_shallower_than(sample))
  Trend { line, exact, minimums, is_outrun }
}

// `expected` follows the trend. `earliest` supposes a summer as far beyond the trend as the worst
// so far. If `or_sooner` is set, the thaw has outrun the measurements, and even that may be too
// late.
pub data Exposure { expected: i128, earliest: i128, or_sooner: Bool }

pub type Outlook = reached(time.Year) | approaching(Exposure) | not_approaching | unknown

pub fn outlook(years: [Year], mark: Mark) -> Outlook {
  // A layer is never given time when a summer's thaw got down to it, or a sensor in it thawed.
  claim every year in years {
    if year.summer is some(summer) and thaw.depth(summer).depth >= mark.top {
      result is :reached(_)
    }
  }

  claim every year in years {
    if thawed_inside(year.winter, mark) or thawed_inside(year.summer, mark) {
      result is :reached(_)
    }
  }

  // Nor is it called reached while a frozen sensor above it kept all thaw out, in every season.
  claim if every year in years {
    is_shielded(year.winter, mark) and is_shielded(year.summer, mark)
  } {
    result is not :reached(_)
  }

  // It's reached exactly when some year's thaw got to it, and the year is the first of those.
  claim (result is :reached(_)) == any year in years { got_to(year, mark) }
  claim if result is :reached(number) {
    any i in 0..years.size {
      years[i].number == number
        and got_to(years[i], mark)
        and every j in 0..i { not got_to(years[j], mark) }
    }
  }

  if years.first_where(year => reaches(year, mark)) is some(year) { return :reached(year.number) }
  found = find_trend(years) else return :unknown
  if found.line.is_deepening() { return :approaching(found.exposure(mark)) }
  if found.is_outrun { :unknown } else { :not_approaching }
}

spec fn thawed_inside(season: Season?, mark: Mark) -> Bool {
  season is some(known) and any sensor in known.records {
    sensor.warmest > 0 and mark.top <= sensor.depth <= mark.bottom
  }
}

// Says that a sensor above the mark never thawed, and nor did any below that one.
spec fn is_shielded(season: Season?, mark: Mark) -> Bool {
  known = season else return true
  any shield in known.records {
    shield.depth < mark.top
      and every sensor in known.records { sensor.depth < shield.depth or sensor.warmest <= 0 }
  }
}

// Says that the sensors, each at its warmest, show thaw at some depth of the mark.
spec fn overlapped(season: Season?, mark: Mark) -> Bool {
  season is some(known) and any depth in mark.top..=mark.bottom {
    layers.is_thawed_at(known.records.map(record => record.warmest_point()), depth)
  }
}

spec fn got_to(year: Year, mark: Mark) -> Bool {
  (year.summer is some(summer) and thaw.depth(summer).depth >= mark.top)
    or overlapped(year.winter, mark)
    or overlapped(year.summer, mark)
}

fn reaches(year: Year, mark: Mark) -> Bool {
  claim result == got_to(year, mark)
  claim if is_shielded(year.winter, mark) and is_shielded(year.summer, mark) { not result }

  if year.summer is some(summer) and thaw.depth(summer).depth >= mark.top { return true }
  touches(year.winter, mark) or touches(year.summer, mark)
}

// Says whether any thaw overlapped the mark, even that of a pocket which came at it from below.
fn touches(season: Season?, mark: Mark) -> Bool {
  claim if thawed_inside(season, mark) { result }
  claim if is_shielded(season, mark) { not result }
  claim result == overlapped(season, mark)

  known = season else return false
  warmest = Profile { points: known.records.map(record => record.at_warmest()) }
  prove warmest.points == known.records.map(record => record.warmest_point())
  found = layers.find(warmest)
  prove every layer in found {
    if layer.ground is not :frozen and layer.top <= mark.bottom and mark.top <= layer.bottom.depth {
      layer.has_thaw_at(max(layer.top, mark.top))
        and layers.is_thawed_at(warmest.points, max(layer.top, mark.top))
    }
  }

  found.any(layer => {
    layer.ground is not :frozen and layer.top <= mark.bottom and mark.top <= layer.bottom.depth
  })
}

fn Trend.exposure(self, mark: Mark) -> Exposure {
  require @line.is_deepening()

  expected = @line.year_reaching(mark.top)
  var earliest = expected
  for sample in @exact + @minimums {
    earliest = min(earliest, @line.through(sample).year_reaching(mark.top))
  }

  // The line may have passed the mark already, in years that are known to have fallen short of it.
  next_year = i128(@exact[@exact.size - 1].year) + 1
  Exposure {
    expected: max(expected, next_year),
    earliest: max(earliest, next_year),
    or_sooner: @is_outrun,
  }
}
