// Whether thaw has already got to a marked layer, and when it first did.
import time
import ./history { Year }
import ./layers
import ./marks { Mark }
import ./seasons { Season }
import ./thaw

// `years` is in order. Returns none if thaw hasn't got to the mark.
pub fn first_year(years: [Year], mark: Mark) -> time.Year? {
  claim (result is not none) == any year in years { got_to(year, mark) }
  claim if result is some(number) { first_got_to(number, years, mark) }

  // A layer is never given time when a sensor in it thawed.
  claim every year in years {
    if thawed_inside(year.winter, mark) or thawed_inside(year.summer, mark) { result is not none }
  }

  // Nor is it called reached while a frozen sensor above it kept all thaw out, in every season,
  // and no probe got to it.
  claim if every year in years {
    is_shielded(year.winter, mark) and is_shielded(year.summer, mark) and not was_probed(year, mark)
  } {
    result is none
  }

  years.first_where(year => reaches(year, mark))?.number
}

fn reaches(year: Year, mark: Mark) -> Bool {
  claim result == got_to(year, mark)
  claim if is_shielded(year.winter, mark) and is_shielded(year.summer, mark) {
    result == was_probed(year, mark)
  }

  if year.probed is some(probed) and probed.depth >= mark.top { return true }
  if year.summer is some(summer) and thaw.depth(summer).depth >= mark.top { return true }
  touches(year.winter, mark) or touches(year.summer, mark)
}

// Says whether any thaw overlapped the mark, even that of a pocket which came at it from below.
fn touches(season: Season?, mark: Mark) -> Bool {
  claim if thawed_inside(season, mark) { result }
  claim if is_shielded(season, mark) { not result }
  claim result == overlapped(season, mark)

  known = season else return false
  found = known.layers_at_warmest()
  spec warmest = known.records.map(record => record.warmest_point())
  prove every layer in found {
    if layer.ground is not :frozen and layer.top <= mark.bottom and mark.top <= layer.bottom.depth {
      layer.has_thaw_at(max(layer.top, mark.top))
        and layers.is_thawed_at(warmest, max(layer.top, mark.top))
    }
  }

  found.any(layer => {
    layer.ground is not :frozen and layer.top <= mark.bottom and mark.top <= layer.bottom.depth
  })
}

// ## What the claims mean

pub spec fn got_to(year: Year, mark: Mark) -> Bool {
  (year.summer is some(summer) and thaw.depth(summer).depth >= mark.top)
    or was_probed(year, mark)
    or overlapped(year.winter, mark)
    or overlapped(year.summer, mark)
}

// Says that the year with that number is the first of these whose thaw got to the mark.
pub spec fn first_got_to(number: time.Year, years: [Year], mark: Mark) -> Bool {
  any i in 0..years.size {
    years[i].number == number
      and got_to(years[i], mark)
      and every j in 0..i { not got_to(years[j], mark) }
  }
}

pub proof fn first_is_earliest(years: [Year], mark: Mark) {
  require every i in 0..years.size {
    every j in 0..i { years[j].number < years[i].number }
  }

  claim every number: time.Year {
    if first_got_to(number, years, mark) {
      every year in years {
        if got_to(year, mark) { number <= year.number }
      }
    }
  }
}

spec fn was_probed(year: Year, mark: Mark) -> Bool {
  year.probed is some(probed) and probed.depth >= mark.top
}

// Says that the sensors, each at its warmest, show thaw at some depth of the mark.
spec fn overlapped(season: Season?, mark: Mark) -> Bool {
  season is some(known) and any depth in mark.top..=mark.bottom {
    layers.is_thawed_at(known.records.map(record => record.warmest_point()), depth)
  }
}

spec fn thawed_inside(season: Season?, mark: Mark) -> Bool {
  season is some(known) and any sensor in known.records {
    sensor.warmest > 0 and mark.top <= sensor.depth <= mark.bottom
  }
}

// Says that a sensor above the mark never thawed, and nor did any below that one.
spec fn is_shielded(season: Season?, mark: Mark) -> Bool {
  known = season else return true
  any shield in known.records {
    shield.depth < mark.top
      and every sensor in known.records { sensor.depth < shield.depth or sensor.warmest <= 0 }
  }
}
