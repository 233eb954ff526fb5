// Compares FORECAST's `pocket-reaches` with a slow model of NOTES.md's rules for pockets. A story
// in stories.tests seldom has three watched summers with a pocket in each, so these are drawn
// whole.
import ../state { State }
import ./bands { bands, Point }
import ./helpers { ask, decimal, outlooks_in, send_batch, summer_dates }

// ## What happens

type Degrees = Int where 1 <= it <= 9

// The sensor is dead all summer, or else dies halfway through it.
data Failure { sensor: Int where 0 <= it < 7, is_dead: Bool }

// There are sensors at 0 to 6 m. The top one thaws, and those at 2, 4 and 6 m may.
data PocketSummer { from_freezing: [Degrees; 7], stay_frozen: [Bool; 3], failure: Failure? }

fn PocketSummer.points(self) -> List<Point> {
  var points = List<Point>()
  for sensor, degrees in @from_freezing {
    is_thawed = sensor == 0 or (sensor % 2 == 0 and not @stay_frozen[sensor / 2 - 1])
    warmth = if is_thawed { 1_000 * degrees } else { -1_000 * degrees }
    if @failure == Failure { sensor, is_dead: true } { continue }
    was_watched = @failure?.sensor != sensor
    points.push(Point { sensor, depth: 1_000 * sensor, warmth, was_watched })
  }

  points
}

const marks = [
  (950, 1_050),
  (1_400, 1_400),
  (2_600, 2_700),
  (2_950, 3_050),
  (5_000, 5_000),
  (6_500, 7_000),
]

// ## The model

data Edge { distance: Int, is_below: Bool, was_watched: Bool, sensors: List<Int> }

// Returns the nearer edge of each pocket, for a mark that none of them touches.
fn edges(points: [Point], top: Int, bottom: Int) -> List<Edge> {
  bands(points)[1..].filter(band => band.is_thawed).map(pocket => {
    depth = if pocket.top > bottom { pocket.top } else { pocket.bottom }
    upper = points.last_where(point => point.depth <= depth)
    lower = points.first_where(point => point.depth > depth)
    Edge {
      distance: max(depth - bottom, top - depth),
      is_below: depth > bottom,
      was_watched: upper?.was_watched == true and lower?.was_watched == true,
      sensors: points.filter(it => pocket.top <= it.depth <= pocket.bottom).map(it => it.sensor),
    }
  })
}

// Returns what each line on one side of a mark gives, from that side's edges in each summer.
fn arrivals(summers: [List<Edge>]) -> List<Text> {
  nearest = summers.map(found => {
    edge = try found.min_by(it => it.distance)
    if edge.was_watched { some(edge) } else { none }
  })

  by_sensor = List.filled_by(7, sensor => {
    arrival(summers.map(found => found.first_where(edge => edge.sensors.has(sensor))))
  })

  ([arrival(nearest)] + by_sensor.filter(it => it != "unknown")).filter_map(it => it)
}

// Returns a year or "unknown", given the edge that a line follows in each summer.
fn arrival(summers: [Edge?]) -> Text? {
  var distances = List<(Int, Int)>()
  for i, edge in summers {
    if edge is some(it) { distances.push((2021 + i, it.distance)) }
  }

  (last, _) = try distances.last()
  if distances.size < 3 { return "unknown" }

  // The line goes through the mean, and its slope is rise / run.
  year_sum = distances.sum(it => it.0)
  rise = distances.sum(((year, distance)) => (distances.size * year - year_sum) * distance)
  run = distances.sum(((year, _)) => (distances.size * year - year_sum) * year)
  if rise >= 0 { return none }
  total = distances.sum(it => it.1)
  var year = last + 1
  while total * run + rise * (distances.size * year - year_sum) > 0 { year += 1 }
  "{year}"
}

// ## The server

// The summers are those from 2021 on. Returns the words after each mark's depths.
fn forecasts_after(summers: [PocketSummer], request: Str = "FORECAST yana") -> List<Text> {
  var state = State()
  _ = ask(edit state, "INSTALL yana 2011-06-20 0 0 1 2 3 4 5 6")
  for i, summer in summers {
    points = summer.points()
    lines = summer_dates(2021 + i).map(date => {
      values = List.filled_by(7, sensor => {
        point =
          points.first_where(it => it.sensor == sensor and (it.was_watched or date.month < 10))
        point.map(it => decimal(it.warmth)) else "-"
      })

      "{date}T00:00:00Z {values.join(" ")}"
    })

    send_batch(edit state, lines)
  }

  for i, (top, bottom) in marks {
    _ = ask(edit state, "MARK yana {i} {decimal(top)} {decimal(bottom)}")
  }

  outlooks_in(ask(edit state, request))
}

test "a mark's forecast follows the nearest pocket on each side, and each sensor's" (
  drawn: [PocketSummer; 5],
  missing: u8,
) {
  summers = drawn[Int(missing) % 5..]
  for i, line in forecasts_after(summers) {
    words = line.words().list()
    if words[0] == "reached" {
      expect words.size == 2
      continue
    }

    (top, bottom) = marks[i]
    found = summers.map(summer => edges(summer.points(), top, bottom))
    warnings = [true, false].flat_map(is_below => {
      arrivals(found.map(all => all.filter(edge => edge.is_below == is_below)))
    })

    soonest = warnings.filter_map(it => it.to_int()).min().map(year => "{year}")
    (before, ending) = line.cut_text(" pocket-reaches ")
    expect ending.map(it => "{it}") == (soonest else warnings.first().map(it => "{it}"))
    for when in warnings {
      comes_later = words[0] == "expected" and (when.to_int() else 0) > (words[1].to_int() else 0)
      expect before == "unknown" or before.ends_with("or-sooner") or comes_later
    }
  }
}

// This follows none of NOTES.md's rules for a forecast. It looks only for the harm.
test "whatever else happens, a pocket that grows every summer gives each mark a year" (
  drawn: [PocketSummer; 5],
  missing: u8,
) {
  var summers = copy drawn[Int(missing) % 3..]
  for i, edit summer in summers {
    // The pocket at 4 m warms, and it and the frost beside it have outages at worst.
    summer.stay_frozen[1] = false
    for sensor, degrees in [9, 1 + i, 9] { summer.from_freezing[3 + sensor] = degrees }
    if edit summer.failure is some(failure) and 3 <= failure.sensor <= 5 { failure.is_dead = false }
  }

  for request in [
    "FORECAST yana",
    "FORECAST yana probes",
    "FORECAST yana since {2018 + summers.size}",
  ] {
    for line in forecasts_after(summers, request) {
      expect line.starts_with("reached") or line.contains("pocket-reaches 2")
    }
  }
}
