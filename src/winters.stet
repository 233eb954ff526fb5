// Whether the ground froze through in a winter. Ground that didn't is a talik.
import time
import ./history { Year }
import ./layers { Layer, Profile }
import ./pauses { near_freezing }
import ./seasons { Record, Season }

pub type Verdict = frozen_through | unfrozen | unsure

// `thawed_before` lists the sensors that were thawed in the summer before.
pub fn judge(winter: Season, thawed_before: [Int]) -> Verdict {
  spec sensors = winter.records

  // Ground is never said to have frozen through while a sensor stayed thawed,
  claim if result is :frozen_through {
    every sensor in sensors { sensor.coldest <= 0 }
  }

  // or unless every sensor that had thawed was seen to get past the pause near freezing.
  claim if result is :frozen_through {
    every thawed in thawed_before {
      any sensor in sensors { sensor.sensor == thawed and sensor.coldest < -100 }
    }
  }

  // If both of those hold, it does say so.
  claim result is :frozen_through
    or any sensor in sensors { sensor.coldest > 0 }
    or any thawed in thawed_before {
      every sensor in sensors { sensor.sensor != thawed or sensor.coldest >= -100 }
    }

  // The alarm is raised exactly when a sensor was watched all winter and never froze.
  claim (result is :unfrozen) == any sensor in sensors { sensor.was_watched and sensor.coldest > 0 }

  if winter.records.any(record => record.was_watched and not froze(record)) { return :unfrozen }
  refroze = thawed_before.all(sensor => {
    winter.records.any(record => record.sensor == sensor and froze_hard(record))
  })

  if refroze and winter.records.all(record => froze(record)) { :frozen_through } else { :unsure }
}

fn froze(record: Record) -> Bool { not layers.is_thawed(record.coldest) }

fn froze_hard(record: Record) -> Bool { record.coldest < -near_freezing }

// `earlier` has the years before some year, and `depths` has each sensor's depth in that year.
spec fn had_thawed(sensor: Int, earlier: [Year], depths: [Int]) -> Bool {
  summer = earlier.last()?.summer else return false
  depths.get(sensor) is some(depth)
    and depth >= 0
    and any record in summer.records { record.sensor == sensor and record.warmest > 0 }
}

// Returns the sensors that thawed in the summer before this year, and are still in the ground.
pub fn thawed_before(earlier: [Year], depths: [Int]) -> List<Int> {
  claim every sensor: Int { result.has(sensor) == had_thawed(sensor, earlier, depths) }

  summer = earlier.last()?.summer else return []
  summer.records
    .filter(record => layers.is_thawed(record.warmest) and depths[record.sensor] >= 0)
    .map(record => record.sensor)
}

// `last_froze` is the latest winter in which it was seen to freeze, if there was one.
pub data Talik { layer: Layer, last_froze: time.Year? }

spec fn stayed_thawed(sensor: Record) -> Bool { sensor.was_watched and sensor.coldest > 0 }

// It has a sensor that was seen to stay thawed, and none that froze, so two are never merged. Its
// bottom is a minimum exactly when no sensor below it froze.
spec fn lasted_all_winter(layer: Layer, sensors: [Record]) -> Bool {
  any sensor in sensors { layer.has_thaw_at(sensor.depth) and stayed_thawed(sensor) }
    and every sensor in sensors { sensor.coldest > 0 or not layer.has_thaw_at(sensor.depth) }
    and layer.bottom.is_minimum
      == every sensor in sensors { sensor.coldest > 0 or sensor.depth < layer.top }
}

// Returns the layers that never froze in a winter. `earlier` has the years before it, in order.
pub fn taliks(winter: Season, earlier: [Year]) -> List<Talik> {
  // No pocket is left out, and none is made up.
  claim every sensor in winter.records {
    if stayed_thawed(sensor) {
      any talik in result { talik.layer.has_thaw_at(sensor.depth) }
    }
  }

  claim every talik in result { lasted_all_winter(talik.layer, winter.records) }

  // None is said to have frozen in a winter when a sensor inside it stayed thawed.
  claim every talik in result {
    if talik.last_froze is some(number) {
      any year in earlier {
        year.number == number and none_stayed_thawed(year, talik.layer, winter)
      }
    }
  }

  unfrozen_layers(winter)
    .map(layer => Talik { layer, last_froze: last_froze(layer, winter, earlier) })
}

fn unfrozen_layers(winter: Season) -> List<Layer> {
  claim every sensor in winter.records {
    if stayed_thawed(sensor) {
      any layer in result { layer.has_thaw_at(sensor.depth) }
    }
  }

  claim every layer in result { lasted_all_winter(layer, winter.records) }

  // A sensor that wasn't watched may have frozen while it was silent.
  known = winter.records.filter(record => record.was_watched or froze(record))
  if known.is_empty() { return [] }

  coldest = Profile { points: known.map(record => record.at_coldest()) }
  prove every sensor in winter.records {
    if sensor.was_watched or sensor.coldest <= 0 {
      any point in coldest.points {
        point.depth == sensor.depth and point.warmth == sensor.coldest
      }
    }
  }

  prove every point in coldest.points {
    any sensor in winter.records {
      point.depth == sensor.depth
        and point.warmth == sensor.coldest
        and (sensor.was_watched or sensor.coldest <= 0)
    }
  }

  found = layers.find(coldest)
  prove every sensor in winter.records {
    if stayed_thawed(sensor) {
      any layer in found { layer.has_thaw_at(sensor.depth) }
    }
  }

  prove every layer in found {
    if layer.ground is not :frozen {
      any point in coldest.points { layer.has_thaw_at(point.depth) and point.warmth > 0 }
    }
  }

  prove every layer in found {
    if layer.ground is not :frozen { lasted_all_winter(layer, winter.records) }
  }

  found.filter(layer => layer.ground is not :frozen)
}

// ## When a pocket last froze

// Says that `record`, from another year, is of a sensor that's inside the layer in this `winter`.
spec fn is_inside(record: Record, layer: Layer, winter: Season) -> Bool {
  any sensor in winter.records {
    sensor.sensor == record.sensor and layer.top <= sensor.depth <= layer.bottom.depth
  }
}

spec fn none_stayed_thawed(year: Year, layer: Layer, winter: Season) -> Bool {
  year.winter is some(then)
    and every record in then.records { record.coldest <= 0 or not is_inside(record, layer, winter) }
}

// Says that some of the layer's sensors worked in the winter of `years[index]`, and they all froze.
spec fn froze_in(layer: Layer, winter: Season, years: [Year], index: Int) -> Bool {
  year = years.get(index) else return false
  then = year.winter else return false
  any record in then.records { is_inside(record, layer, winter) } and every record in then.records {
    if is_inside(record, layer, winter) {
      record.coldest < -100
        or (record.coldest <= 0 and not had_thawed(record.sensor, years[..index], year.depths))
    }
  }
}

fn last_froze(layer: Layer, winter: Season, years: [Year]) -> time.Year? {
  // It's the latest such winter, if there was one.
  claim if result is none {
    every i in 0..years.size { not froze_in(layer, winter, years, i) }
  }

  claim if result is some(number) {
    any i in 0..years.size {
      years[i].number == number
        and froze_in(layer, winter, years, i)
        and every j in i + 1..years.size { not froze_in(layer, winter, years, j) }
    }
  }

  inside = winter.records.filter(record => layer.top <= record.depth <= layer.bottom.depth)
  for index, year in reverse years {
    invariant every j in index..years.size { not froze_in(layer, winter, years, j) }

    if all_froze(inside, year, years[..index]) { return year.number }
  }

  none
}

// Says whether these same sensors froze in another year, leaving out any that weren't working. As
// in that winter's own verdict, one that had thawed has to get past the pause near freezing.
fn all_froze(sensors: [Record], year: Year, earlier: [Year]) -> Bool {
  winter = year.winter else return false
  thawed = thawed_before(earlier, year.depths)
  same = winter.records.filter(record => sensors.any(other => other.sensor == record.sensor))
  not same.is_empty() and same.all(record => if thawed.has(record.sensor) {
    froze_hard(record)
  } else {
    froze(record)
  })
}
