// The years that a forecast is made from, when a researcher chooses the first of them.
part of forecast

// A string's years, on either side of the one that a forecast starts from. Both are in order.
pub data Period { earlier: List<Year>, kept: List<Year> }

// `years` were judged with the whole record, so what carries over from year to year isn't lost.
// With no `since`, they're all kept.
pub fn Period.new(take years: List<Year>, since: time.Year?) -> Period {
  first = since else return Period { earlier: [], kept: years }
  Period {
    earlier: years.filter(year => year.number < first),
    kept: years.filter(year => year.number >= first),
  }
}

// Returns the kept years' outlook, unless the earlier ones show that it would falsely reassure.
pub fn Period.outlook(self, source: Source, mark: Mark) -> Outlook {
  recent = outlook(@kept, source, mark)
  if recent is :reached(_) { return recent }

  // Any trend counts here, even a flat one in doubt. Otherwise a probe that raised the doubt would
  // turn `reached` into `unknown`.
  if @earlier.first_where(year => reaches(year, mark)) is some(year)
      and (recent is :unknown(some(:in_year(_))) or find_trend(@kept, source) is not none) {
    return :reached(year.number)
  }

  if recent is :not_approaching and [Side.above, Side.below].any(side => @lost_pocket(mark, side)) {
    return :unknown(none)
  }

  recent
}

// Says whether a pocket was closing on the mark in the earlier years, and no kept one measured that
// side again.
fn Period.lost_pocket(self, mark: Mark, side: Side) -> Bool {
  pockets.arrival(@earlier, mark, side) is some(:in_year(_))
    and not pockets.was_measured(@kept, mark, side)
}
