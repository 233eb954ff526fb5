// How deep a summer's thaw went, by the rod that was pushed down to the frost.
import time
import ./layers { Reach }
import ./seasons { Season }
import ./thaw

pub data Probe { date: time.Date, reach: Reach }

// README.md's definition of an exact probe.
pub spec fn Probe.is_exact_in(self, summer: Season?) -> Bool {
  known = summer else return false
  sensors = known.records
  not @reach.is_minimum
    and ((@date.month == 8 and @date.day >= 15) or @date.month == 9)
    and any sensor in sensors { @reach.depth <= sensor.depth }
    and every i in 0..sensors.size {
      if every j in 0..=i { sensors[j].warmest > 0 } { sensors[i].depth <= @reach.depth }
    }
}

// Returns the probe's depth, as a minimum if the thaw may have gone further.
fn Probe.judged(self, summer: Season?) -> Reach {
  claim result.depth == @reach.depth and result.is_minimum == not @is_exact_in(summer)

  // At other times the thaw is still deepening, or has begun to freeze again.
  opens = time.Date { year: @date.year, month: 8, day: 15 }
  closes = time.Date { year: @date.year, month: 9, day: 30 }
  is_in_season = opens <= @date <= closes

  // A rod that stops short of a thawed sensor has hit something else, such as a stone.
  fits_sensors = summer is some(known)
    and thaw.last_thawed(known) <= @reach.depth <= known.records[known.records.size - 1].depth
  Reach { ..@reach, is_minimum: @reach.is_minimum or not is_in_season or not fits_sensors }
}

// Says that `found` is the probed depth of a year with these probes.
pub spec fn is_depth_of(found: Reach?, probes: [Probe], summer: Season?) -> Bool {
  reach = found else return probes.size == 0
  any probe in probes { probe.reach.depth == reach.depth }
    and every probe in probes { probe.reach.depth <= reach.depth }
    and (not reach.is_minimum) == any probe in probes {
      probe.reach.depth == reach.depth and probe.is_exact_in(summer)
    }
}

// Returns the deepest of a year's probes. An exact one wins a tie.
pub fn depth(probes: [Probe], summer: Season?) -> Reach? {
  claim is_depth_of(result, probes, summer)

  // Thaw below the deepest working sensor is only ever a minimum.
  claim if result is some(reach) and not reach.is_minimum {
    summer is some(known) and any sensor in known.records { reach.depth <= sensor.depth }
  }

  probes.map(probe => probe.judged(summer)).max_by(reach => (reach.depth, not reach.is_minimum))
}
