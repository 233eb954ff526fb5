// Whether the ground froze through in a winter. Ground that didn't is a talik.
import time
import ./history { Year }
import ./layers { Layer, Profile }
import ./pauses { near_freezing }
import ./seasons { Record, Season }

pub type Verdict = frozen_through | unfrozen | unsure

// `thawed_before` lists the sensors that were thawed in the summer before.
pub fn judge(winter: Season, thawed_before: [Int]) -> Verdict {
  spec sensors = winter.records

  // Ground is never said to have frozen through while a sensor stayed thawed,
  claim if result is :frozen_through {
    every sensor in sensors { sensor.coldest <= 0 }
  }

  // or unless every sensor that had thawed was seen to get past the pause near freezing.
  claim if result is :frozen_through {
    every thawed in thawed_before {
      any sensor in sensors { sensor.sensor == thawed and sensor.coldest < -100 }
    }
  }

  // The alarm is raised exactly when a sensor was watched all winter and never froze.
  claim (result is :unfrozen) == any sensor in sensors { sensor.was_watched and sensor.coldest > 0 }

  if winter.records.any(record => record.was_watched and not froze(record)) { return :unfrozen }
  refroze = thawed_before.all(sensor => {
    winter.records.any(record => record.sensor == sensor and froze_hard(record))
  })

  if refroze and winter.records.all(record => froze(record)) { :frozen_through } else { :unsure }
}

fn froze(record: Record) -> Bool { not layers.is_thawed(record.coldest) }

fn froze_hard(record: Record) -> Bool { record.coldest < -near_freezing }

// Returns the sensors that thawed in the summer before this year, and are still in the ground.
pub fn thawed_before(earlier: [Year], depths: [Int]) -> List<Int> {
  summer = earlier.last()?.summer else return []
  summer.records
    .filter(record => layers.is_thawed(record.warmest) and depths[record.sensor] >= 0)
    .map(record => record.sensor)
}

// `last_froze` is the latest winter in which it was seen to freeze, if there was one.
pub data Talik { layer: Layer, last_froze: time.Year? }

// Returns the layers that never froze in a winter. `earlier` has the years before it, in order.
pub fn taliks(winter: Season, earlier: [Year]) -> List<Talik> {
  // A sensor that wasn't watched may have frozen while it was silent.
  known = winter.records.filter(record => record.was_watched or froze(record))
  if known.is_empty() { return [] }

  coldest = Profile { points: known.map(record => record.at_coldest()) }
  layers.find(coldest).filter(layer => layer.ground is not :frozen).map(layer => {
    inside = winter.records.filter(record => layer.top <= record.depth <= layer.bottom.depth)
    Talik { layer, last_froze: last_froze(inside, earlier) }
  })
}

fn last_froze(sensors: [Record], years: [Year]) -> time.Year? {
  for index, year in reverse years {
    if all_froze(sensors, year, years[..index]) { return year.number }
  }

  none
}

// Says whether these same sensors froze in another year, leaving out any that weren't working. As
// in that winter's own verdict, one that had thawed has to get past the pause near freezing.
fn all_froze(sensors: [Record], year: Year, earlier: [Year]) -> Bool {
  winter = year.winter else return false
  thawed = thawed_before(earlier, year.depths)
  same = winter.records.filter(record => sensors.any(other => other.sensor == record.sensor))
  not same.is_empty() and same.all(record => if thawed.has(record.sensor) {
    froze_hard(record)
  } else {
    froze(record)
  })
}
