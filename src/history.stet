// What a string saw in each year. Every report on years starts from a list of these.
import time
import ./days { Day }
import ./freezing
import ./heave
import ./layers { Layer, Reach }
import ./pockets
import ./probes
import ./seasons { Half, Season }
import ./strings { SensorString }

pub data Year {
  number: time.Year,
  depths: List<Int>,
  winter: Season?,
  summer: Season?,
  has_summer_readings: Bool,  // It may, even if no sensor worked.
  pockets: List<Layer?>,      // The one that each sensor was in, at the summer's warmest.
  probed: Reach?,
  wave: heave.Measurement?,
  heave: heave.Finding,

  // A lift was found in this year or an earlier one, and nobody has measured the string since. So
  // the year's depths are probably too large.
  is_heaved: Bool,
}

// Says that a season is true to the days as they were measured, whatever the memory held.
spec fn Year.is_true_to(self, days: [Day], half: Half) -> Bool {
  season = if half is :winter { @winter } else { @summer }
  (opens, closes) = (half.opens(@number), half.closes(@number))

  // Any sensor in the ground that worked on some day has a record that's at least as warm.
  every day in days {
    every sensor, depth in @depths {
      if 0 <= depth and seasons.seen(day, sensor, opens, closes) is some(span) {
        season is some(known) and any record in known.records {
          record.sensor == sensor and record.depth == depth and record.warmest >= span.warmest
        }
      }
    }
  }
    // A record is never colder than its sensor was on some day.
    and if season is some(known) {
      every record in known.records {
        any day in days {
          seasons.seen(day, record.sensor, opens, closes) is some(span)
            and span.coldest <= record.coldest
        }
      }
    }
}

// Says that a day has the same sensors as the measured one, and none of them is colder.
spec fn is_no_colder(adjusted: Day, measured: Day) -> Bool {
  adjusted.date == measured.date
    and adjusted.spans.size == measured.spans.size
    and every sensor, span in measured.spans {
      (adjusted.spans[sensor] is none) == (span is none)
        and if span is some(before) and adjusted.spans[sensor] is some(after) {
          before.coldest <= after.coldest and before.warmest <= after.warmest
        }
    }
}

// `earlier` has the years before this one, in order, and `memory` has seen their days.
pub fn Year.new(
  string: SensorString,
  number: time.Year,
  days: [Day],
  earlier: [Year],
  edit memory: freezing.Memory,
) -> Year {
  claim result.number == number and result.depths == string.depths_in(number)

  // Thaw that was measured is never lost, and frost is never made up.
  claim result.is_true_to(days, :winter) and result.is_true_to(days, :summer)
  claim probes.is_depth_of(result.probed, string.probes_in(number), result.summer)
  claim result.has_summer_readings == any day in days { day.date.month >= 7 }

  depths = string.depths_in(number)
  survey = string.latest_survey(number)
  wave = heave.measure(depths, survey, days)
  finding = heave.judge(wave, earlier.filter_map(year => year.wave))
  was_heaved = earlier.last() is some(previous) and previous.is_heaved
  var adjusted = List<Day>()
  for at, day in days {
    invariant adjusted.size == at and every i in 0..at { is_no_colder(adjusted[i], days[i]) }

    adjusted.push(memory.observe(day))
  }

  summer = seasons.summarize(number, :summer, depths, adjusted)
  Year {
    number,
    depths,
    winter: seasons.summarize(number, :winter, depths, adjusted),
    summer,
    has_summer_readings: days.any(day => day.date.month >= Half.summer.first_month),
    pockets: pockets.by_sensor(summer, depths.size),
    probed: probes.depth(string.probes_in(number), summer),
    wave,
    heave: finding,
    is_heaved: finding is :lifted(_) or (was_heaved and survey != number),
  }
}

// Returns a year from before a string's first reading or after its latest, which has only probes.
//
// It needs nothing from the other years. The memory only adjusts days, and there are none. Earlier
// years only tell of heave, which spoils the sensors' depths and not a rod's, so this year isn't
// heaved even if they were.
pub fn Year.unlogged(string: SensorString, number: time.Year) -> Year {
  var blank = freezing.Memory(string.depths.size)
  Year(string, number, [], [], edit blank)
}
