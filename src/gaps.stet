// Finds marks that thaw could have reached unseen, through ground that no sensor was measuring.
import ./layers
import ./marks { Mark }
import ./seasons { Season }
import ./units

// These stand for the unmeasured ground above the top sensor, and below the deepest.
const above_all = -1
const below_all = units.max_depth + 1

pub spec fn is_under_minimum(season: Season?, mark: Mark) -> Bool {
  known = season else return false
  deepest = known.records[known.records.size - 1]
  deepest.warmest > 0 and deepest.depth < mark.bottom
}

// Says that no sensor that kept working parts a gap in the string from some thaw, or from the mark.
spec fn links_thaw_to(mark: Mark, gap: Int, season: Season) -> Bool {
  every wall in season.records {
    wall.dropped_out or not (gap < wall.depth <= mark.top or mark.bottom <= wall.depth < gap)
  }
    and any thawed in season.records {
      thawed.warmest > 0 and every wall in season.records {
        wall.dropped_out or not (gap < wall.depth < thawed.depth or thawed.depth < wall.depth < gap)
      }
    }
}

// The gaps in a string are above it, below it, and at each sensor that dropped out or was dead.
pub spec fn was_unseen(season: Season?, mark: Mark) -> Bool {
  known = season else return false

  // Any depth in a gap stands for it. Sensors and marks lie from 0 to 1,000 m, so these two are
  // beyond them all. They're spelled out so that they don't move with the code's constants.
  (above_string, below_string) = (-1, 1_000_001)
  links_thaw_to(mark, above_string, known)
    or links_thaw_to(mark, below_string, known)
    or any record in known.records {
      record.dropped_out and links_thaw_to(mark, record.depth, known)
    }
    or any depth in known.dead { links_thaw_to(mark, depth, known) }
}

// Says whether the mark is in ground that nothing was measuring, and that had thaw beside it.
pub fn may_be_hidden(season: Season?, mark: Mark) -> Bool {
  claim result == was_unseen(season, mark)
  claim if is_under_minimum(season, mark) { result }

  known = season else return false
  may_spread_across(above_all, known, mark)
    or may_spread_across(below_all, known, mark)
    or known.records.any(it => it.dropped_out and may_spread_across(it.depth, known, mark))
    or known.dead.any(depth => may_spread_across(depth, known, mark))
}

// A gap runs from the depth `gap` up and down to the nearest sensors that kept working.
fn may_spread_across(gap: Int, season: Season, mark: Mark) -> Bool {
  claim result == links_thaw_to(mark, gap, season)

  var top = above_all, bottom = below_all
  for at, record in season.records {
    invariant every wall in season.records[..at] {
      wall.dropped_out or not (top < wall.depth < gap or gap < wall.depth < bottom)
    }

    invariant top == above_all
      or any wall in season.records { not wall.dropped_out and wall.depth == top and top < gap }

    invariant bottom == below_all or any wall in season.records {
      not wall.dropped_out and wall.depth == bottom and gap < bottom
    }

    if record.dropped_out { continue }
    if record.depth < gap { top = max(top, record.depth) }
    if record.depth > gap { bottom = min(bottom, record.depth) }
  }

  top < mark.bottom
    and mark.top < bottom
    and season.records.any(it => top <= it.depth <= bottom and layers.is_thawed(it.warmest))
}
