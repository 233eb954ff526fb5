// Proves that no mark looks safer in plain FORECAST than it would with no probes.
part of forecast

import ./thaw_trend { are_late_minimums, exact_sample, late_minimum, went_out_of_sight }

// Says that `bare` is `years` with every probe taken away.
pub spec fn is_unprobed(bare: [Year], years: [Year]) -> Bool {
  bare.size == years.size and every i, year in years {
    bare[i].number == year.number
      and bare[i].winter == year.winter
      and bare[i].summer == year.summer
      and bare[i].has_summer_readings == year.has_summer_readings
      and bare[i].pockets == year.pockets
      and bare[i].probed is none
  }
}

spec fn looks_no_safer(now: Outlook, was: Outlook) -> Bool {
  match was {
    :reached(first) => now is :reached(year) and year <= first
    :unknown(_) => now is :reached(_) or now == was
    :not_approaching => true
    :approaching(earlier, pocket) => now is :reached(_)
      or (now is :approaching(exposure, same)
        and same == pocket
        and exposure.expected == earlier.expected
        and exposure.earliest <= earlier.earliest
        and (exposure.or_sooner or not earlier.or_sooner))
  }
}

// Says that a trend has the same line as another, and minimums that are at least as deep.
spec fn is_ahead_of(one: Trend, other: Trend) -> Bool {
  one.line == other.line and one.exact == other.exact and every known in other.minimums {
    any sample in one.minimums { sample.year == known.year and sample.depth >= known.depth }
  }
}

proof fn probes_keep_exact_depths(years: [Year], bare: [Year]) {
  require is_unprobed(bare, years)
  claim years.filter_map(year => exact_sample(year, :sensors))
    == bare.filter_map(year => exact_sample(year, :sensors))
  claim bare.filter_map(year => exact_sample(year, :probes)).size == 0
}

proof fn probes_only_add_minimums(years: [Year], bare: [Year], now: Trend, was: Trend) {
  require is_unprobed(bare, years) and now.line == was.line and now.exact == was.exact
  require are_late_minimums(now.minimums, years, :sensors, years.size)
  require are_late_minimums(was.minimums, bare, :sensors, bare.size)
  claim is_ahead_of(now, was)
  claim every i in 0..years.size {
    if went_out_of_sight(bare, :sensors, i) { went_out_of_sight(years, :sensors, i) }
  }

  prove every i in 0..years.size {
    if late_minimum(bare, :sensors, i) is some(known) {
      late_minimum(years, :sensors, i) is some(sample)
        and sample.year == known.year
        and sample.depth >= known.depth
    }
  }
}

proof fn deeper_minimums_come_sooner(now: Trend, was: Trend, mark: Mark) {
  require is_ahead_of(now, was) and now.line.slope > 0
  claim every first: Exposure {
    every second: Exposure {
      if now.predicts(first, mark) and was.predicts(second, mark) {
        first.expected == second.expected and first.earliest <= second.earliest
      }
    }
  }
}

// No mark looks safer by the sensors' trend than it would with no probes.
pub proof fn probes_never_reassure(years: [Year], bare: [Year], mark: Mark) {
  require is_unprobed(bare, years)
  require every i in 0..years.size {
    every j in 0..i { years[j].number < years[i].number }
  }

  claim if outlook(years, :sensors, mark) returns probed
      and outlook(bare, :sensors, mark) returns unprobed {
    looks_no_safer(probed, unprobed)
  }

  probes_keep_exact_depths(years, bare)
  pockets.ignore_probes(years, bare, mark)
  prove every i in 0..years.size {
    if got_to(bare[i], mark) { got_to(years[i], mark) }
  }

  if find_trend(years, :sensors) is some(now) and find_trend(bare, :sensors) is some(was) {
    probes_only_add_minimums(years, bare, now, was)
    prove now.is_outrun or not was.is_outrun
    prove not deepens(bare, :probes)
    prove is_in_doubt_spec(now, years, mark) or not is_in_doubt_spec(was, bare, mark)
    if now.line.slope > 0 { deeper_minimums_come_sooner(now, was, mark) }
  }
}

// Nor does one since a chosen year.
pub proof fn probes_never_reassure_since(period: Period, bare: Period, mark: Mark) {
  require is_unprobed(bare.earlier, period.earlier) and is_unprobed(bare.kept, period.kept)
  require every i in 0..period.kept.size {
    every j in 0..i { period.kept[j].number < period.kept[i].number }
  }

  require every i in 0..period.earlier.size {
    every j in 0..i { period.earlier[j].number < period.earlier[i].number }
      and every year in period.kept { period.earlier[i].number < year.number }
  }

  claim if period.outlook(:sensors, mark) returns probed
      and bare.outlook(:sensors, mark) returns unprobed {
    looks_no_safer(probed, unprobed)
  }

  probes_never_reassure(period.kept, bare.kept, mark)
  probes_keep_exact_depths(period.kept, bare.kept)
  pockets.ignore_probes(period.kept, bare.kept, mark)
  pockets.ignore_probes(period.earlier, bare.earlier, mark)
  prove every i in 0..period.earlier.size {
    if got_to(bare.earlier[i], mark) { got_to(period.earlier[i], mark) }
  }

  prove every side: Side {
    period.was_last_seen_closing(mark, side) == bare.was_last_seen_closing(mark, side)
  }

  prove every i in 0..period.kept.size {
    if got_to(bare.kept[i], mark) { got_to(period.kept[i], mark) }
  }

  prove every number: time.Year {
    if first_got_to(number, period.earlier, mark) {
      every year in period.kept { number < year.number } and every i in 0..bare.earlier.size {
        if got_to(bare.earlier[i], mark) { number <= bare.earlier[i].number }
      }
    }
  }
}
