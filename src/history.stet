// What a string saw in each year. Every report on years starts from a list of these.
import time
import ./days { Day }
import ./freezing
import ./heave
import ./seasons { Season }
import ./strings { SensorString }

pub data Year {
  number: time.Year,
  depths: List<Int>,
  winter: Season?,
  summer: Season?,
  wave: heave.Measurement?,
  heave: heave.Finding,

  // A lift was found in this year or an earlier one, and nobody has measured the string since. So
  // the year's depths are probably too large.
  is_heaved: Bool,
}

// `earlier` has the years before this one, in order, and `memory` has seen their days.
pub fn Year.new(
  string: SensorString,
  number: time.Year,
  days: [Day],
  earlier: [Year],
  edit memory: freezing.Memory,
) -> Year {
  depths = string.depths_in(number)
  survey = string.latest_survey(number)
  wave = heave.measure(depths, survey, days)
  finding = heave.judge(wave, earlier.filter_map(year => year.wave))
  was_heaved = earlier.last() is some(previous) and previous.is_heaved
  adjusted = days.map(day => memory.observe(day))
  Year {
    number,
    depths,
    winter: seasons.summarize(number, :winter, depths, adjusted),
    summer: seasons.summarize(number, :summer, depths, adjusted),
    wave,
    heave: finding,
    is_heaved: finding is :lifted(_) or (was_heaved and survey != number),
  }
}
