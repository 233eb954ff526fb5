// The reasons why thaw may get to a mark sooner than the trend says, other than a pocket. Each
// function here is proved equal to the one whose name ends in `_spec`.
import ./gaps
import ./history { Year }
import ./layers
import ./marks { Mark }
import ./thaw_trend { Trend }

pub spec fn is_in_doubt_spec(found: Trend, years: [Year], mark: Mark) -> Bool {
  found.is_outrun or any year in years {
    went_blind_spec(year, found) or passed_unguarded_spec(year, mark) or hid_in_gap_spec(year, mark)
  }
}

// `found` is the trend of `years`.
pub fn is_in_doubt(found: Trend, years: [Year], mark: Mark) -> Bool {
  claim result == is_in_doubt_spec(found, years, mark)
  claim every year in years {
    if gaps.is_under_minimum(year.winter, mark) or gaps.is_under_minimum(year.summer, mark) {
      result
    }
  }

  found.is_outrun or years.any(year => {
    went_blind(year, found) or passed_unguarded(year, mark) or hid_in_gap(year, mark)
  })
}

// ## A blind summer

// Says that the summer is after the last exact one, and had readings, and no sign of thaw in its
// highest working sensor, if any, which wasn't the top one.
spec fn went_blind_spec(year: Year, found: Trend) -> Bool {
  year.number > found.exact[found.exact.size - 1].year
    and year.has_summer_readings
    and if year.summer is some(summer) {
      summer.records[0].sensor != 0 and summer.records[0].warmest <= 0
    }
}

// The logger ran, but the summer's thaw could only have been above the sensors.
fn went_blind(year: Year, found: Trend) -> Bool {
  claim result == went_blind_spec(year, found)

  if year.number <= found.last_year() or not year.has_summer_readings { return false }
  highest = (year.summer else return true).records[0]
  highest.sensor != 0 and not layers.is_thawed(highest.warmest)
}

// ## Deep thaw with no watched frost above it

// Says that thaw was seen as deep as the mark, and no sensor above it was seen to stay frozen.
spec fn passed_unguarded_spec(year: Year, mark: Mark) -> Bool {
  year.summer is some(summer) and any i, sensor in summer.records {
    sensor.warmest > 0
      and sensor.depth >= mark.top
      and every above in summer.records[..i] { above.warmest > 0 or not above.was_watched }
  }
}

// A frozen sensor that wasn't watched may have thawed while it was silent.
fn passed_unguarded(year: Year, mark: Mark) -> Bool {
  claim result == passed_unguarded_spec(year, mark)

  summer = year.summer else return false
  for record in summer.records {
    if layers.is_thawed(record.warmest) {
      if record.depth >= mark.top { return true }
    } else if record.was_watched {
      return false
    }
  }

  false
}

// ## Thaw beside a gap in the string

spec fn hid_in_gap_spec(year: Year, mark: Mark) -> Bool {
  gaps.was_unseen(year.winter, mark) or gaps.was_unseen(year.summer, mark)
}

fn hid_in_gap(year: Year, mark: Mark) -> Bool {
  claim result == hid_in_gap_spec(year, mark)
  claim if gaps.is_under_minimum(year.winter, mark) or gaps.is_under_minimum(year.summer, mark) {
    result
  }

  gaps.may_be_hidden(year.winter, mark) or gaps.may_be_hidden(year.summer, mark)
}
