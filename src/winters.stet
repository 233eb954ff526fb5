// Whether the ground froze through in a winter. Ground that didn't is a talik.
import time
import ./freezing { near_freezing }
import ./history { Year }
import ./layers { Layer, Profile }
import ./seasons { Record, Season }

pub type Verdict = frozen_through | unfrozen | unsure

// `depths` has each sensor's depth in the winter's year, and `earlier` has the years before it.
pub fn judge(winter: Season, depths: [Int], earlier: [Year]) -> Verdict {
  spec sensors = winter.records

  // Ground is never said to have frozen through while a sensor stayed thawed,
  claim if result is :frozen_through {
    every sensor in sensors { sensor.coldest <= 0 }
  }

  // or unless every sensor that had thawed was seen to get past the pause near freezing.
  claim if result is :frozen_through {
    every sensor in 0..depths.size {
      if had_thawed(sensor, winter, depths, earlier) { got_past_pause(sensor, winter) }
    }
  }

  // If both of those hold, it does say so.
  claim result is :frozen_through
    or any sensor in sensors { sensor.coldest > 0 }
    or any sensor in 0..depths.size {
      had_thawed(sensor, winter, depths, earlier) and not got_past_pause(sensor, winter)
    }

  // Thaw never just vanishes. A sensor that stayed thawed for as long as it worked in an earlier
  // winter has to be seen to freeze, or leave the ground.
  claim if result is :frozen_through {
    every i, year in earlier {
      every sensor, depth in depths {
        if depth >= 0 and never_froze(sensor, year.winter) {
          got_past_pause(sensor, year.summer)
            or refroze_after(i, sensor, earlier)
            or got_past_pause(sensor, winter)
        }
      }
    }
  }

  // The alarm is raised exactly when a sensor was watched all winter and never froze.
  claim (result is :unfrozen) == any sensor in sensors { sensor.was_watched and sensor.coldest > 0 }

  if winter.records.any(record => record.was_watched and not froze(record)) { return :unfrozen }
  refroze = every sensor in 0..depths.size { not is_in_doubt(sensor, winter, depths, earlier) }
  if refroze and winter.records.all(record => froze(record)) { :frozen_through } else { :unsure }
}

fn froze(record: Record) -> Bool { not layers.is_thawed(record.coldest) }

fn froze_hard(record: Record) -> Bool { record.coldest < -near_freezing }

fn clearly_thawed(record: Record) -> Bool { record.warmest > near_freezing }

// ## Thaw that a winter has to undo

spec fn got_above(warmth: Int, sensor: Int, season: Season?) -> Bool {
  season is some(known)
    and any record in known.records { record.sensor == sensor and record.warmest > warmth }
}

spec fn got_past_pause(sensor: Int, season: Season?) -> Bool {
  season is some(known)
    and any record in known.records { record.sensor == sensor and record.coldest < -100 }
}

spec fn never_froze(sensor: Int, winter: Season?) -> Bool {
  winter is some(known)
    and any record in known.records { record.sensor == sensor and record.coldest > 0 }
}

spec fn refroze_after(index: Int, sensor: Int, years: [Year]) -> Bool {
  any i, year in years {
    i > index and (got_past_pause(sensor, year.winter) or got_past_pause(sensor, year.summer))
  }
}

// Says that a sensor never froze in this year's winter, or else is still working and clearly thawed
// in the year, and that it didn't get past the pause in a later season of it.
spec fn ends_thawed(year: Year, sensor: Int, is_working: Bool) -> Bool {
  (is_working and got_above(100, sensor, year.summer))
    or (not got_past_pause(sensor, year.summer)
      and (never_froze(sensor, year.winter)
        or (is_working and got_above(100, sensor, year.winter))))
}

spec fn never_refroze(sensor: Int, is_working: Bool, years: [Year]) -> Bool {
  any i, year in years {
    ends_thawed(year, sensor, is_working) and not refroze_after(i, sensor, years)
  }
}

spec fn had_thawed(sensor: Int, winter: Season, depths: [Int], earlier: [Year]) -> Bool {
  is_working = any record in winter.records { record.sensor == sensor }
  depths.get(sensor) is some(depth)
    and depth >= 0
    and (got_above(0, sensor, earlier.last()?.summer) or never_refroze(sensor, is_working, earlier))
}

// Says whether a sensor had thawed, and wasn't seen to get past the pause in this winter.
fn is_in_doubt(sensor: Int, winter: Season, depths: [Int], earlier: [Year]) -> Bool {
  claim result
    == (had_thawed(sensor, winter, depths, earlier) and not got_past_pause(sensor, winter))

  if depths[sensor] < 0 or shows(winter, sensor, froze_hard) { return false }
  is_working = winter.records.any(it => it.sensor == sensor)
  shows(earlier.last()?.summer, sensor, it => layers.is_thawed(it.warmest))
    or is_still_thawed(sensor, is_working, earlier)
}

// A sensor that has died counts only if it never froze in some winter. Otherwise one that died in
// any summer would leave every later winter unsure.
fn is_still_thawed(sensor: Int, is_working: Bool, years: [Year]) -> Bool {
  claim result == never_refroze(sensor, is_working, years)

  for year in reverse years {
    if is_working and shows(year.summer, sensor, clearly_thawed) { return true }
    if shows(year.summer, sensor, froze_hard) { return false }
    if is_working and shows(year.winter, sensor, clearly_thawed) { return true }
    if shows(year.winter, sensor, record => not froze(record)) { return true }
    if shows(year.winter, sensor, froze_hard) { return false }
  }

  false
}

fn shows(season: Season?, sensor: Int, test: fn(Record) -> Bool) -> Bool {
  known = season else return false
  known.records.any(record => record.sensor == sensor and test(record))
}

// ## Pockets

// `last_froze` is the latest winter in which it was seen to freeze, if there was one.
pub data Talik { layer: Layer, last_froze: time.Year? }

spec fn stayed_thawed(sensor: Record) -> Bool { sensor.was_watched and sensor.coldest > 0 }

// It has a sensor that was seen to stay thawed, and none that froze, so two are never merged. Its
// bottom is a minimum exactly when no sensor below it froze.
spec fn lasted_all_winter(layer: Layer, sensors: [Record]) -> Bool {
  any sensor in sensors { layer.has_thaw_at(sensor.depth) and stayed_thawed(sensor) }
    and every sensor in sensors { sensor.coldest > 0 or not layer.has_thaw_at(sensor.depth) }
    and layer.bottom.is_minimum
      == every sensor in sensors { sensor.coldest > 0 or sensor.depth < layer.top }
}

// Returns the layers that never froze in a winter. `earlier` has the years before it, in order.
pub fn taliks(winter: Season, earlier: [Year]) -> List<Talik> {
  // No pocket is left out, and none is made up.
  claim every sensor in winter.records {
    if stayed_thawed(sensor) {
      any talik in result { talik.layer.has_thaw_at(sensor.depth) }
    }
  }

  claim every talik in result { lasted_all_winter(talik.layer, winter.records) }

  // None is said to have frozen in a winter when a sensor inside it stayed thawed, or when another
  // pocket shared any of its ground.
  claim every talik in result {
    if talik.last_froze is some(number) {
      any year in earlier {
        year.number == number
          and none_stayed_thawed(year, talik.layer, winter)
          and no_pocket_overlapped(year, talik.layer)
      }
    }
  }

  unfrozen_layers(winter)
    .map(layer => Talik { layer, last_froze: last_froze(layer, winter, earlier) })
}

fn unfrozen_layers(winter: Season) -> List<Layer> {
  claim every sensor in winter.records {
    if stayed_thawed(sensor) {
      any layer in result { layer.has_thaw_at(sensor.depth) }
    }
  }

  claim every layer in result { lasted_all_winter(layer, winter.records) }

  // A sensor that wasn't watched may have frozen while it was silent.
  known = winter.records.filter(record => record.was_watched or froze(record))
  if known.is_empty() { return [] }

  coldest = Profile { points: known.map(record => record.at_coldest()) }
  prove every sensor in winter.records {
    if sensor.was_watched or sensor.coldest <= 0 {
      any point in coldest.points {
        point.depth == sensor.depth and point.warmth == sensor.coldest
      }
    }
  }

  prove every point in coldest.points {
    any sensor in winter.records {
      point.depth == sensor.depth
        and point.warmth == sensor.coldest
        and (sensor.was_watched or sensor.coldest <= 0)
    }
  }

  found = layers.find(coldest)
  prove every sensor in winter.records {
    if stayed_thawed(sensor) {
      any layer in found { layer.has_thaw_at(sensor.depth) }
    }
  }

  prove every layer in found {
    if layer.ground is not :frozen {
      any point in coldest.points { layer.has_thaw_at(point.depth) and point.warmth > 0 }
    }
  }

  prove every layer in found {
    if layer.ground is not :frozen { lasted_all_winter(layer, winter.records) }
  }

  found.filter(layer => layer.ground is not :frozen)
}

// ## When a pocket last froze

// Says that a sensor is inside the layer in this `winter`, or was at one of its depths in `year`.
spec fn is_inside(sensor: Int, layer: Layer, winter: Season, year: Year) -> Bool {
  (year.depths.get(sensor) is some(depth) and layer.top <= depth <= layer.bottom.depth)
    or any record in winter.records {
      record.sensor == sensor and layer.top <= record.depth <= layer.bottom.depth
    }
}

spec fn none_stayed_thawed(year: Year, layer: Layer, winter: Season) -> Bool {
  year.winter is some(then) and every record in then.records {
    record.coldest <= 0 or not is_inside(record.sensor, layer, winter, year)
  }
}

spec fn no_pocket_overlapped(year: Year, layer: Layer) -> Bool {
  year.winter is some(then) and every pocket in unfrozen_layers(then) {
    pocket.bottom.depth <= layer.top or layer.bottom.depth <= pocket.top
  }
}

// Says that the layer was seen to freeze in the winter of `years[index]`, and nothing casts doubt.
spec fn froze_in(layer: Layer, winter: Season, years: [Year], index: Int) -> Bool {
  year = years.get(index) else return false
  then = year.winter else return false
  any record in then.records { is_inside(record.sensor, layer, winter, year) }
    and none_stayed_thawed(year, layer, winter)
    and no_pocket_overlapped(year, layer)
    and every sensor in 0..year.depths.size {
      got_past_pause(sensor, then)
        or not is_inside(sensor, layer, winter, year)
        or not had_thawed(sensor, then, year.depths, years[..index])
    }
}

fn last_froze(layer: Layer, winter: Season, years: [Year]) -> time.Year? {
  // It's the latest such winter, if there was one.
  claim if result is none {
    every i in 0..years.size { not froze_in(layer, winter, years, i) }
  }

  claim if result is some(number) {
    any i in 0..years.size {
      years[i].number == number
        and froze_in(layer, winter, years, i)
        and every j in i + 1..years.size { not froze_in(layer, winter, years, j) }
    }
  }

  own = winter.records.filter(record => layer.spans(record.depth))
  for index, year in reverse years {
    invariant every j in index..years.size { not froze_in(layer, winter, years, j) }

    if all_froze(layer, own, year, years[..index]) { return year.number }
  }

  none
}

// Says whether a layer froze in an earlier year. `own` has the sensors that show it now, but others
// may have been at its depths then, before they died or the string was lifted. As in that winter's
// own verdict, one that had thawed has to be seen to get past the pause near freezing.
fn all_froze(layer: Layer, own: [Record], year: Year, earlier: [Year]) -> Bool {
  then = year.winter else return false
  inside = then.records.filter(record => is_in(layer, own, record.sensor, year))
  not inside.is_empty()
    and inside.all(record => froze(record))
    and every sensor in 0..year.depths.size {
      not (is_in(layer, own, sensor, year) and is_in_doubt(sensor, then, year.depths, earlier))
    }
    and unfrozen_layers(then).all(pocket => not pocket.overlaps(layer))
}

fn is_in(layer: Layer, own: [Record], sensor: Int, year: Year) -> Bool {
  layer.spans(year.depths[sensor]) or own.any(record => record.sensor == sensor)
}
