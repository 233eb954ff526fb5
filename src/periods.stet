// The years that a forecast is made from, when a researcher chooses the first of them.
part of forecast

// A string's years, on either side of the one that a forecast starts from. Both are in order.
pub data Period { earlier: List<Year>, kept: List<Year> }

// `years` were judged with the whole record, so what carries over from year to year isn't lost.
// With no `since`, they're all kept.
pub fn Period.new(take years: List<Year>, since: time.Year?) -> Period {
  // The years from `since` on are kept just as they were, and the rest are earlier.
  claim identical(result.kept, (old years).filter(year => year.number >= (since else 0)))
  claim identical(result.earlier, (old years).filter(year => year.number < (since else 0)))

  first = since else return Period { earlier: [], kept: years }
  Period {
    earlier: years.filter(year => year.number < first),
    kept: years.filter(year => year.number >= first),
  }
}

// Returns the kept years' outlook, unless the earlier ones show that it would falsely reassure.
pub fn Period.outlook(self, source: Source, mark: Mark) -> Outlook {
  // A mark that thaw got to in any year, kept or not, is reached, and no other is.
  spec was_reached_earlier = any year in @earlier { got_to(year, mark) }
  claim (result is :reached(_)) == (was_reached_earlier or any year in @kept { got_to(year, mark) })

  // It's never safe while the kept years' pocket closes on it, or one that they didn't measure.
  claim if result is :not_approaching {
    pockets.approach(@kept, mark).arrival() is none and every side: Side {
      not pockets.has_closing_line(@kept, mark, side) and not @was_last_seen_closing(mark, side)
    }
  }

  // It's the kept years' own outlook, but for README.md's two exceptions.
  claim if outlook(@kept, source, mark) returns own {
    if was_reached_earlier {
      result is :reached(number) and first_got_to(number, @earlier, mark)
    } else if own is :not_approaching and any side: Side { @was_last_seen_closing(mark, side) } {
      result is :unknown(none)
    } else {
      result == own
    }
  }

  if reached.first_year(@earlier, mark) is some(number) { return :reached(number) }
  recent = outlook(@kept, source, mark)
  if recent is :not_approaching and [Side.above, Side.below].any(side => @lost_pocket(mark, side)) {
    return :unknown(none)
  }

  recent
}

spec fn Period.was_last_seen_closing(self, mark: Mark, side: Side) -> Bool {
  pockets.distances(@kept, mark, side, :nearest).size == 0
    and pockets.has_closing_line(@earlier, mark, side)
}

// Says whether a pocket was closing on the mark in the earlier years, and no kept one measured that
// side again.
fn Period.lost_pocket(self, mark: Mark, side: Side) -> Bool {
  claim result == @was_last_seen_closing(mark, side)

  pockets.is_closing(@earlier, mark, side)
    and pockets.distances(@kept, mark, side, :nearest).is_empty()
}

// No depth from before the chosen year is in the trend, either as an exact one or as a minimum.
pub proof fn trend_starts_at(years: List<Year>, since: time.Year, source: Source) {
  claim if find_trend(Period(years, since).kept, source) is some(found) {
    every sample in found.exact { sample.year >= since }
      and every sample in found.minimums { sample.year >= since }
  }
}

// A mark that thaw has reached is `reached` in the first year of all, whichever forecast is asked
// for.
pub proof fn reached_is_never_hidden(
  years: List<Year>,
  since: time.Year?,
  source: Source,
  mark: Mark,
) {
  require every i in 0..years.size {
    every j in 0..i { years[j].number < years[i].number }
  }

  claim if Period(years, since).outlook(source, mark) returns chosen {
    every year in years {
      if got_to(year, mark) { chosen is :reached(first) and first <= year.number }
    }
      and if chosen is :reached(first) {
        any year in years { year.number == first and got_to(year, mark) }
      }
  }

  period = Period(years, since)
  reached.first_is_earliest(period.earlier, mark)
  reached.first_is_earliest(period.kept, mark)
  prove every year in years {
    if got_to(year, mark) {
      any known in period.earlier { known.number == year.number and got_to(known, mark) }
        or any known in period.kept { known.number == year.number and got_to(known, mark) }
    }
  }
}

// With no `since`, or one that's no later than any of the years, nothing is left out or added.
pub proof fn early_start_changes_nothing(
  years: List<Year>,
  since: time.Year?,
  source: Source,
  mark: Mark,
) {
  require every year in years { (since else 0) <= year.number }
  claim identical(Period(years, since).kept, years)
  claim if Period(years, since).outlook(source, mark) returns chosen
      and outlook(years, source, mark) returns whole {
    chosen == whole
  }

  period = Period(years, since)
  prove period.earlier.size == 0
  prove every side: Side { not period.was_last_seen_closing(mark, side) }
}
