// Compares LAYERS, THAW and WINTERS with a slow model that's written from README.md and NOTES.md,
// on drawn stories of outages, retirements and lifts. It works straight from the readings, so it
// checks the code between the proved functions: parsing, finding the stored days, carrying the
// memory from year to year, and writing the lines. The later tests look for harm in the same
// stories' forecasts.
import time
import ../state { State }
import ./bands { Band, bands, crossing, Point }
import ./helpers { ask, decimal, looks_no_safer, looks_safe, send_batch, summer_dates }

// ## What happens

// The levels are on either side of each threshold.
table Level    | warmth: Int? {
  cold         | -3_000
  past_pause   | -101
  in_pause     | -100
  at_freezing  | 0
  barely_warm  | 100
  past_flicker | 101
  warm         | 2_000
  broken       | 90_000
  silent       | none
}

table Pace   | gap: Duration {
  watchful   | 264h
  daily      | 24h
  twice      | 12h
  neglectful | 288h
}

type Sensor = Int where 0 <= it < 4
type DayCount = Int where 0 <= it < 700

// A run of readings that are all the same.
data Spell { pace: Pace, readings: Int where 1 <= it <= 20, levels: [Level; 4] }
data Retirement { sensor: Sensor, first: DayCount, days: DayCount? }
data Lift { year: Int where 2011 <= it <= 2014, height: Int where 0 <= it <= 600 }

data Story {
  is_salty: Bool,
  spells: List<Spell> where it.size <= 12,
  retirement: Retirement?,
  lifts: List<Lift> where it.size <= 2,
}

const installed = time.Date { year: 2011, month: 6, day: 20 }
const depths = [0, 500, 1_000, 2_000]

fn day(count: Int) -> time.Date { installed.plus_days(count) else panic("that's a near date") }

fn Story.readings(self) -> List<(Moment, [Level; 4])> {
  var found = List<(Moment, [Level; 4])>(), at = installed.start_of_day()
  for spell in @spells {
    for _ in 0..spell.readings {
      at += spell.pace.gap
      found.push((at, spell.levels))
    }
  }

  found
}

// ## The model

fn Story.depth(self, sensor: Int, year: Int) -> Int {
  latest = @lifts.filter(lift => lift.year <= year).sorted_by(lift => lift.year).last()?.height
  depths[sensor] - (latest else 0)
}

fn Story.is_retired(self, sensor: Int, date: time.Date) -> Bool {
  retirement = @retirement else return false
  since = time.days_between(day(retirement.first), date)
  retirement.sensor == sensor and 0 <= since <= (retirement.days else since)
}

data Value { at: Moment, date: time.Date, warmth: Int }

// Returns what a sensor gave while it worked, with remembered thaw put just above freezing.
fn Story.values(self, sensor: Int) -> List<Value> {
  measured = @readings().filter_map(((at, levels)) => {
    if levels[sensor] is :broken or @is_retired(sensor, time.date(at)) { return none }
    some(Value { at, date: time.date(at), warmth: try levels[sensor].warmth })
  })

  by_day = measured.chunks_by(value => value.date)
  var found = List<Value>()
  for index, values in by_day {
    var was_thawed = false
    for earlier in reverse 0..index {
      if time.days_between(by_day[earlier][0].date, by_day[earlier + 1][0].date) > 11 { break }
      if by_day[earlier].any(value => value.warmth < -100) { break }
      was_thawed = by_day[earlier].any(value => value.warmth > 100)
      if was_thawed { break }
    }

    for value in values {
      is_held = was_thawed and -100 <= value.warmth <= 0
      found.push(Value { ..value, warmth: if is_held { 1 } else { value.warmth } })
    }
  }

  found
}

data Model { story: Story, values: List<List<Value>> }

fn Model.new(story: Story) -> Model {
  Model { story, values: List.filled_by(depths.size, sensor => story.values(sensor)) }
}

fn Model.points_at(self, at: Moment) -> List<Point> {
  var points = List<Point>()
  for sensor, values in @values {
    value = values.first_where(it => it.at == at) else continue
    depth = @story.depth(sensor, value.date.year)
    if depth >= 0 { points.push(Point { sensor, depth, warmth: value.warmth }) }
  }

  points
}

fn Model.layers(self, at: Moment) -> List<Text> {
  var lines = List<Text>()
  for i, band in bands(@points_at(at)) {
    kind = if not band.is_thawed { "frozen" } else if i == 0 { "thawed" } else { "pocket" }
    lines.push("{kind} {band.extent}")
  }

  lines
}

// Returns the sensors at their coldest in a winter, or at their warmest in a summer.
fn Model.season(self, year: Int, is_winter: Bool) -> List<Point> {
  day_before = time.Date.parse(if is_winter { "{year - 1}-12-31" } else { "{year}-06-30" })
    else panic("that's a date")
  day_after = time.Date.parse(if is_winter { "{year}-07-01" } else { "{year + 1}-01-01" })
    else panic("that's a date")

  var points = List<Point>()
  for sensor, values in @values {
    inside = values.filter(value => day_before < value.date < day_after)
    warmths = inside.map(value => value.warmth)
    warmth = (if is_winter { warmths.min() } else { warmths.max() }) else continue
    dates = [day_before] + inside.map(value => value.date) + [day_after]
    was_watched = every i in 1..dates.size { time.days_between(dates[i - 1], dates[i]) <= 11 }
    depth = @story.depth(sensor, year)
    if depth >= 0 { points.push(Point { sensor, depth, warmth, was_watched }) }
  }

  points
}

fn Model.thaw(self, year: Int) -> List<Text> {
  points = @season(year, is_winter: false)
  if points.is_empty() { return [] }
  if points[0].warmth <= 0 { return [">=0.000"] }
  for i in 1..points.size {
    (above, below) = (points[i - 1], points[i])
    if below.warmth > 0 { continue }
    if not (above.was_watched and below.was_watched) { return [">={decimal(above.depth)}"] }
    exact = decimal(crossing(above, below))
    if below.sensor == above.sensor + 1 { return [exact] }
    return ["{exact} rough {decimal(above.depth)} {decimal(below.depth)}"]
  }

  [">={decimal(points[points.size - 1].depth)}"]
}

fn Model.point(self, sensor: Int, year: Int, is_winter: Bool) -> Point? {
  @season(year, is_winter).first_where(point => point.sensor == sensor)
}

fn Model.had_thawed(self, sensor: Int, year: Int) -> Bool {
  if @point(sensor, year - 1, is_winter: false) is some(it) and it.warmth > 0 { return true }

  // Older thaw lasts until a later half of a year has clear frost.
  is_working = @point(sensor, year, is_winter: true) is not none
  seen =
    @values[sensor].filter(it => it.date.year < year and @story.depth(sensor, it.date.year) >= 0)
  var is_thawed = false
  for values in seen.chunks_by(value => (value.date.year, value.date.month <= 6)) {
    date = values[0].date
    if values.any(value => value.warmth < -100) { is_thawed = false }
    if is_working and values.any(value => value.warmth > 100) { is_thawed = true }
    if date.month <= 6 and @point(sensor, date.year, is_winter: true) is some(it) {
      if it.warmth > 0 { is_thawed = true }
    }
  }

  is_thawed
}

fn Model.froze(self, point: Point, year: Int) -> Bool {
  point.warmth < -100 or (point.warmth <= 0 and not @had_thawed(point.sensor, year))
}

fn Model.pockets(self, year: Int) -> List<Band> {
  known = @season(year, is_winter: true).filter(point => point.was_watched or point.warmth <= 0)
  bands(known).filter(band => band.is_thawed)
}

fn Model.past(self, pocket: Band, year: Int) -> Text {
  for earlier in reverse installed.year..year {
    var was_seen = false, has_doubt = false
    for sensor in 0..depths.size {
      now = @point(sensor, year, is_winter: true)?.depth else -1
      then = @story.depth(sensor, earlier)
      if then < 0 or not [now, then].any(depth => pocket.top <= depth <= pocket.bottom) { continue }
      if @point(sensor, earlier, is_winter: true) is some(point) {
        was_seen = true
        if not @froze(point, earlier) { has_doubt = true }
      } else if @had_thawed(sensor, earlier) {
        has_doubt = true
      }
    }

    is_clear = @pockets(earlier).all(it => it.bottom <= pocket.top or pocket.bottom <= it.top)
    if was_seen and is_clear and not has_doubt { return "last-froze {earlier}" }
  }

  "never-seen-frozen"
}

fn Model.winter(self, year: Int) -> List<Text> {
  points = @season(year, is_winter: true)
  if points.is_empty() { return [] }
  pockets = @pockets(year).map(band => "unfrozen {band.extent} {@past(band, year)}")
  if not pockets.is_empty() { return pockets }
  lost_sight = any sensor in 0..depths.size {
    @had_thawed(sensor, year)
      and @story.depth(sensor, year) >= 0
      and not points.any(point => point.sensor == sensor)
  }

  is_sure = not lost_sight and points.all(point => @froze(point, year))
  verdict = if is_sure { "frozen-through" } else { "unsure" }
  ["{verdict} {decimal(points[0].depth)} {decimal(points[points.size - 1].depth)}"]
}

fn by_year(lines_of: fn(Int) -> List<Text>) -> List<Text> {
  var lines = List<Text>()
  for year in 2011..=2020 { lines.append(lines_of(year).map(line => "{year} {line}")) }
  lines
}

// ## The server

// The readings arrive newest first, and then all over again. A neighbor's mustn't get mixed in.
fn Story.play(self) -> State {
  var state = State()
  freezing_point = if @is_salty { -1_500 } else { 0 }
  lines = @readings().map(((at, levels)) => {
    words = levels.map(level => level.warmth.map(it => decimal(it + freezing_point)) else "-")
    "{at} {words.join(" ")}"
  })

  for name in ["yan", "yana", "yana-2"] {
    _ = ask(edit state, "INSTALL {name} {installed} {decimal(freezing_point)} 0 0.5 1 2")
    sent: List<Text> = if name == "yana" {
      lines.reversed() + lines
    } else {
      ["2012-01-01T00:00:00Z 9 9 9 9"]
    }

    send_batch(edit state, sent, name)
  }

  for lift in @lifts {
    _ = ask(edit state, "LIFT yana {lift.year} {decimal(lift.height)}")
  }

  if @retirement is some(it) {
    last = it.days.map(days => "{day(it.first + days)}") else ""
    _ = ask(edit state, "RETIRE yana {it.sensor + 1} {day(it.first)} {last}")
  }

  state
}

test "layers, thaw depths and winters are those of a plain model" (story: Story) {
  var state = story.play()
  model = Model(story)
  expect ask(edit state, "THAW yana") == by_year(year => model.thaw(year))
  expect ask(edit state, "WINTERS yana") == by_year(year => model.winter(year))

  readings = story.readings()
  for index in 0..readings.size by 7 {
    (at, _) = readings[index]
    expect ask(edit state, "LAYERS yana {at + 1h}")[1..] == model.layers(at)
  }
}

// ## Harm in a forecast

// Says whether a reading lacks a sensor that the rest of its day or its season speaks for.
fn Model.has_brief_gap(self, at: Moment) -> Bool {
  date = time.date(at)
  @season(date.year, is_winter: date.month <= 6).any(point => {
    values = @values[point.sensor]
    not values.any(it => it.at == at) and (point.was_watched or values.any(it => it.date == date))
  })
}

const mark_depths = List.filled_by(12, i => 200 * (i + 1))

// Adds marks, and three later summers with little thaw that give the forecast a trend.
fn Story.play_with_marks(self) -> State {
  var state = @play()
  for year in 2021..=2023 {
    lines = summer_dates(year).map(date => "{date}T00:00:00Z 1 -9 -9 -9")
    send_batch(edit state, lines)
  }

  for i, depth in mark_depths {
    _ = ask(edit state, "MARK yana {i.zero_pad(2)} {decimal(depth)} {decimal(depth)}")
  }

  state
}

// This follows none of NOTES.md's rules for a forecast. It looks only for the harm.
test "a mark that a reading shows thawed, or under a minimum, never looks safe" (story: Story) {
  var state = story.play_with_marks()
  model = Model(story)
  outlooks = ask(edit state, "FORECAST yana")[1..]
  for (at, _) in story.readings() {
    if model.has_brief_gap(at) { continue }
    for band in bands(model.points_at(at)).filter(band => band.is_thawed) {
      for i, depth in mark_depths {
        if depth < band.top or (depth > band.bottom and not band.extent.contains(">=")) { continue }
        expect not looks_safe(outlooks[i])
      }
    }
  }
}

test "a sensor that's dead all season never goes unnoticed beside thaw" (story: Story) {
  var state = story.play_with_marks()
  model = Model(story)
  lines = ask(edit state, "FORECAST yana")
  exact = ask(edit state, "THAW yana").filter(line => not line.contains(">="))
  expect lines[0].contains("rough") == (exact.size >= 3 and exact.any(it => it.contains("rough")))

  for year in 2011..=2020 {
    for is_winter in [true, false] {
      points = model.season(year, is_winter)
      for i in 1..points.size {
        (above, below) = (points[i - 1], points[i])
        if below.sensor == above.sensor + 1 { continue }
        had_thaw = (model.values[above.sensor] + model.values[below.sensor]).any(value => {
          value.date.year == year and (value.date.month <= 6) == is_winter and value.warmth > 0
        })

        for at, depth in mark_depths {
          if had_thaw and above.depth < depth < below.depth { expect not looks_safe(lines[at + 1]) }
        }
      }
    }
  }
}

// ## Probes
//
// These look only for harm. probes.tests follows the rules.

data DatedProbe {
  year: Int where 2011 <= it <= 2024,
  month: Int where 8 <= it <= 10,
  centimeters: Int where 1 <= it <= 250,
  ran_out: Bool,
}

// Returns the probes that were entered, since a date can have only one.
fn enter(edit state: State, probes: [DatedProbe]) -> List<DatedProbe> {
  by_date = Map.of(probes, probe => ("{probe.year}-{probe.month.zero_pad(2)}-20", probe))
  for date, probe in by_date {
    sign = if probe.ran_out { ">=" } else { "" }
    _ = ask(edit state, "PROBE yana {date} {sign}{decimal(10 * probe.centimeters)}")
  }

  by_date.values()
}

test "probes never make a mark look safer, and one that they got to has no years" (
  story: Story,
  drawn: List<DatedProbe>,
) {
  var state = story.play_with_marks()
  before = ask(edit state, "FORECAST yana")
  probes = enter(edit state, drawn)
  plain = ask(edit state, "FORECAST yana")
  by_probes = ask(edit state, "FORECAST yana probes")
  expect plain[0] == before[0]
  for i, depth in mark_depths {
    expect looks_no_safer(plain[i + 1], before[i + 1])
    if before[i + 1].contains("reached") or probes.any(probe => 10 * probe.centimeters >= depth) {
      expect plain[i + 1].contains("reached") and by_probes[i + 1] == plain[i + 1]
    }
  }
}

test "a probe below the deepest working sensor is only ever a minimum" (
  story: Story,
  drawn: List<DatedProbe>,
) {
  var state = story.play()
  model = Model(story)
  probes = enter(edit state, drawn)
  lines = ask(edit state, "THAW yana")
  for probe in probes {
    if model.season(probe.year, is_winter: false).all(it => it.depth < 10 * probe.centimeters) {
      expect lines.any(line => line.starts_with("{probe.year}") and line.contains("probed >="))
    }
  }
}

// ## Forecasts since a chosen year

test "since changes no reached mark's line, and from the record's start it changes nothing" (
  story: Story,
  drawn: List<DatedProbe>,
  cut: u8,
) {
  var state = story.play_with_marks()
  probes = enter(edit state, drawn)
  first_reading = story.readings().first().map(((at, _)) => Int(time.date(at).year)) else 2021
  start = min(first_reading, probes.map(probe => Int(probe.year)).min() else first_reading)
  for request in ["FORECAST yana", "FORECAST yana probes"] {
    whole = ask(edit state, request)
    for since in [start, start - Int(cut)] {
      expect ask(edit state, "{request} since {since}") == whole
    }

    for i, line in ask(edit state, "{request} since {2012 + Int(cut) % 12}") {
      if whole[i].contains(" reached ") {
        expect line == whole[i]
      } else {
        expect not line.contains(" reached ")
      }
    }
  }
}
