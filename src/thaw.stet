// How deep a summer's thaw went.
import ./layers { Reach }
import ./seasons { Record, Season }
import ./units { Depth }

// The thaw ends above the first sensor that stayed frozen all summer. So it includes what's still
// thawing under autumn's new frost, but not a pocket that's sealed inside the permafrost.
pub fn depth(summer: Season) -> Reach {
  spec sensors = summer.records

  // **Minimum.** Thaw that reached every sensor is a minimum, at the deepest one's depth.
  claim if every sensor in sensors { sensor.warmest > 0 } {
    result.is_minimum and result.depth == sensors[sensors.size - 1].depth
  }

  // A depth is exact just when it's between a thawed and a frozen sensor that were both watched.
  claim (not result.is_minimum) == any i in 1..sensors.size {
    sensors[i].warmest <= 0
      and sensors[i].was_watched
      and sensors[i - 1].was_watched
      and every j in 0..i { sensors[j].warmest > 0 }
  }

  // It never stops short of thaw that was seen to come down from the top, or passes lasting frost.
  claim every i in 0..sensors.size {
    if every j in 0..=i { sensors[j].warmest > 0 } { sensors[i].depth <= result.depth }
  }

  claim every sensor in sensors {
    if sensor.warmest <= 0 { result.depth <= sensor.depth }
  }

  // An exact depth is the boundary between those two, and a minimum goes no deeper than was seen.
  claim every i in 1..sensors.size {
    if sensors[i].warmest <= 0 and every j in 0..i { sensors[j].warmest > 0 } {
      result.depth
        == if result.is_minimum {
          sensors[i - 1].depth
        } else {
          layers.boundary(sensors[i - 1].warmest_point(), sensors[i].warmest_point())
        }
    }
  }

  claim if sensors[0].warmest <= 0 { result.depth == 0 }

  records = summer.records
  thawed = count_thawed(summer)
  if thawed == 0 { return Reach { depth: 0, is_minimum: true } }

  above = records[thawed - 1]
  if records.get(thawed) is some(below) and above.was_watched and below.was_watched {
    Reach { depth: layers.boundary(above.at_warmest(), below.at_warmest()), is_minimum: false }
  } else {
    Reach { depth: above.depth, is_minimum: true }
  }
}

// Returns the depth of the last sensor that thaw reached from the top, or zero if there's none.
pub fn last_thawed(summer: Season) -> Depth {
  spec sensors = summer.records
  claim every i in 0..sensors.size {
    if every j in 0..=i { sensors[j].warmest > 0 } { sensors[i].depth <= result }
  }

  claim if sensors[0].warmest <= 0 {
    result == 0
  } else {
    any i in 0..sensors.size {
      sensors[i].depth == result and every j in 0..=i { sensors[j].warmest > 0 }
    }
  }

  thawed = count_thawed(summer)
  if thawed == 0 { 0 } else { summer.records[thawed - 1].depth }
}

// Counts the sensors from the top, as far as the first that stayed frozen.
fn count_thawed(summer: Season) -> Int {
  summer.records.find_where(record => not layers.is_thawed(record.warmest)) else summer.records.size
}

// Says that the thaw ends between two working sensors, and that a dead one is between them too.
spec fn ends_in_gap(summer: Season, above: Record, below: Record) -> Bool {
  above.depth < depth(summer).depth < below.depth
    and any dead in summer.dead { above.depth < dead < below.depth }
}

// An exact depth is rough if there's a dead sensor between the two that it comes from. Returns the
// depths of those two if so.
pub fn rough_between(summer: Season) -> (Depth, Depth)? {
  spec sensors = summer.records
  claim (result is not none)
    == any i in 1..sensors.size { ends_in_gap(summer, sensors[i - 1], sensors[i]) }
  claim if result is some((top, bottom)) {
    not depth(summer).is_minimum and any i in 1..sensors.size {
      sensors[i - 1].depth == top
        and sensors[i].depth == bottom
        and top < depth(summer).depth < bottom
    }
  }

  end = depth(summer).depth
  for i in 1..summer.records.size {
    (top, bottom) = (summer.records[i - 1].depth, summer.records[i].depth)
    if top < end < bottom and summer.dead.any(dead => top < dead < bottom) { return (top, bottom) }
  }

  none
}
