// How soon thaw could reach a marked layer.
part no_safer, periods

import time
import ./doubts { is_in_doubt_spec }
import ./gaps
import ./history { Year }
import ./marks { Mark }
import ./pockets { Arrival, Side }
import ./reached { first_got_to, got_to }
import ./thaw_trend { deepens, Exposure, find_trend, Source, Trend }

// A layer that a pocket is on its way to can't be `not_approaching`.
pub type Outlook =
  | reached(time.Year)
  | approaching(Exposure, Arrival?)
  | not_approaching
  | unknown(Arrival?)

pub fn outlook(years: [Year], source: Source, mark: Mark) -> Outlook {
  // It's reached exactly when some year's thaw got to it, and the year is the first of those.
  claim (result is :reached(_)) == any year in years { got_to(year, mark) }
  claim if result is :reached(number) { first_got_to(number, years, mark) }

  // Otherwise it gets a date just when the trend deepens. It's only called safe, or given a date
  // with no warning, if the trend isn't in doubt and no pocket may come first. Nor is it called
  // safe if the other source's trend deepens.
  spec lines = pockets.approach(years, mark)
  claim if result is not :reached(_) {
    match find_trend(years, source) {
      none => result is :unknown(_)
      some(found) => match result {
        :approaching(exposure, _) => found.line.slope > 0
          and found.predicts(exposure, mark)
          and exposure.or_sooner
            == (is_in_doubt_spec(found, years, mark)
              or lines.is_barely_measured
              or (lines.year is some(year) and year <= exposure.expected))
        else => found.line.slope <= 0
          and (result is :unknown(_))
            == (is_in_doubt_spec(found, years, mark)
              or lines.arrival() is not none
              or deepens(years, source.other()))
      }
    }
  }

  // A pocket that's on its way is always reported, and never leaves the layer looking safe.
  claim if result is :approaching(_, pocket) | :unknown(pocket) { pocket == lines.arrival() }
  claim if result is :not_approaching {
    every side: Side { not pockets.has_closing_line(years, mark, side) }
  }

  // Thaw at the deepest working sensor is only a minimum, so no mark below it ever looks safe.
  claim every year in years {
    if gaps.is_under_minimum(year.winter, mark) or gaps.is_under_minimum(year.summer, mark) {
      result is :reached(_) | :unknown(_)
        or (result is :approaching(exposure, _) and exposure.or_sooner)
    }
  }

  if reached.first_year(years, mark) is some(number) { return :reached(number) }
  approach = pockets.approach(years, mark)
  pocket = approach.arrival()
  found = find_trend(years, source) else return :unknown(pocket)
  is_in_doubt = doubts.is_in_doubt(found, years, mark)
  if found.line.is_deepening() {
    exposure = found.exposure(mark)
    or_sooner = is_in_doubt or approach.may_be_by(exposure.expected)
    return :approaching(Exposure { ..exposure, or_sooner }, pocket)
  }

  if is_in_doubt or pocket is not none or deepens(years, source.other()) {
    :unknown(pocket)
  } else {
    :not_approaching
  }
}
