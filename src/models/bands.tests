// The models' own way to divide ground into layers. It shares nothing with layers.stet.
import ./helpers { decimal }

// What one working sensor shows, in a reading or over a season.
pub data Point { sensor: Int, depth: Int, warmth: Int, was_watched: Bool = true }

pub fn crossing(upper: Point, lower: Point) -> Int {
  share = F64(upper.warmth * (lower.depth - upper.depth)) / F64(upper.warmth - lower.warmth)
  upper.depth + share.round().to_int_clamped(1, lower.depth - upper.depth - 1)
}

pub data Band { is_thawed: Bool, top: Int, bottom: Int, extent: Text }

pub fn bands(points: [Point]) -> List<Band> {
  runs = points.chunks_by(point => point.warmth > 0)
  List.filled_by(runs.size, i => {
    (first, last) = (runs[i][0], runs[i][runs[i].size - 1])
    top = if i == 0 { first.depth } else { crossing(runs[i - 1][runs[i - 1].size - 1], first) }
    bottom = if i == runs.size - 1 { last.depth } else { crossing(last, runs[i + 1][0]) }
    sign = if i == runs.size - 1 and last.warmth > 0 { ">=" } else { "" }
    Band {
      is_thawed: last.warmth > 0,
      top,
      bottom,
      extent: "{decimal(top)} {sign}{decimal(bottom)}",
    }
  })
}
