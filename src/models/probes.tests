// Compares THAW and both forecasts with a slow model of README.md's and NOTES.md's rules for
// probes. The ground has no pockets or gaps between sensors, which pockets.tests and stories.tests
// cover.
import ../state { State }
import ./helpers { ask, decimal, looks_no_safer, looks_safe, outlooks_in, send_batch, summer_dates }

// ## What happens

// There are sensors at 0.2, 0.7, 1.2 and 1.7 m, of which the upper `working` work and the upper
// `thawed` thaw, but the top one gives `-` if it `lost_top`. Shallow thaw has several cases, so
// that three exact years are common.
table SummerKind | working: Int | thawed: Int | is_watched: Bool | lost_top: Bool {
  shallow        | 4            | 1           | true             | false
  usual          | 4            | 1           | true             | false
  ordinary       | 4            | 1           | true             | false
  short          | 3            | 1           | true             | false
  deep           | 4            | 2           | true             | false
  cut_short      | 4            | 1           | false            | false
  cut_deep       | 3            | 2           | false            | false
  frozen         | 4            | 0           | true             | false
  outgrown       | 2            | 2           | true             | false
  silent         | 0            | 0           | false            | false
  topless        | 4            | 2           | true             | true
  blind          | 4            | 0           | true             | true
  all_dead       | 0            | 0           | false            | true
}

// The dates are on either side of each limit.
table Visit | date: Str | is_in_season: Bool {
  usual     | "09-01"   | true
  first_day | "08-15"   | true
  last_day  | "09-30"   | true
  too_early | "08-14"   | false
  too_late  | "10-01"   | false
}

// Depths are in steps of 10 cm, so that they often tie with a sensor, a mark or each other.
data Probe { visit: Visit, steps: Int where 1 <= it <= 13, ran_out: Bool }

fn Probe.depth(self) -> Int { 100 * @steps }

// Most years have a probe on September 1, and some have another.
data Record {
  summer: SummerKind,
  warmth: Int where 1 <= it <= 4,
  usual_steps: Int where 0 <= it <= 8,
  extra: Probe?,
}

const first_year = 2020
const marks = [300, 700, 900, 1_200, 1_600, 2_500]

fn sensor_depth(sensor: Int) -> Int { 200 + 500 * sensor }

fn Record.probes(self) -> List<Probe> {
  var found = List<Probe>()
  if @usual_steps > 0 {
    found.push(Probe { visit: :usual, steps: @usual_steps, ran_out: false })
  }

  if @extra is some(probe) {
    found.retain(it => it.visit != probe.visit)
    found.push(probe)
  }

  found
}

// ## The model

data Depth { millimeters: Int, is_exact: Bool }

fn Depth.shown(self) -> Text { "{if @is_exact { "" } else { ">=" }}{decimal(@millimeters)}" }

fn Record.last_thawed(self) -> Int {
  if @summer.thawed == 0 { 0 } else { sensor_depth(@summer.thawed - 1) }
}

// How far down the sensors show thaw, watched or not. Thawed and frozen ones are 5 °C apart.
fn Record.seen(self) -> Int {
  @last_thawed() + if 0 < @summer.thawed < @summer.working { 100 * @warmth } else { 0 }
}

fn Record.sensed(self) -> Depth? {
  if @summer.working == 0 { return none }
  is_exact = @summer.is_watched and 0 < @summer.thawed < @summer.working
  Depth { millimeters: if is_exact { @seen() } else { @last_thawed() }, is_exact }
}

fn Record.probed(self) -> Depth? {
  deepest = try @probes().map(probe => probe.depth()).max()
  fits = @summer.working > 0 and @last_thawed() <= deepest <= sensor_depth(@summer.working - 1)
  is_exact = fits
    and @probes()
      .any(probe => probe.depth() == deepest and probe.visit.is_in_season and not probe.ran_out)
  Depth { millimeters: deepest, is_exact }
}

fn Record.thaw_line(self, year: Int) -> Text? {
  sensed = @sensed().map(depth => depth.shown())
  probed = @probed() else return "{year} {try sensed}"
  "{year} {sensed else "unknown"} probed {probed.shown()}"
}

fn Record.minimums(self, by_probes: Bool) -> List<Int> {
  var found = List<Int>()
  if by_probes {
    if @probed() is some(it) and not it.is_exact { found.push(it.millimeters) }
    if @probed()?.is_exact != true and @summer.working > 0 { found.push(@last_thawed()) }
  } else {
    if @sensed() is some(it) and not it.is_exact { found.push(it.millimeters) }
    if @probed() is some(it) and it.millimeters > (@sensed()?.millimeters else 0) {
      found.push(it.millimeters)
    }
  }

  found
}

// The line goes through the mean of `points`, which are years and depths. Its slope is rise / run.
data Fit { points: List<(Int, Int)>, rise: Int, run: Int }

fn fit(records: [Record], by_probes: Bool) -> Fit? {
  var points = List<(Int, Int)>()
  for i, record in records {
    depth = (if by_probes { record.probed() } else { record.sensed() }) else continue
    if depth.is_exact { points.push((first_year + i, depth.millimeters)) }
  }

  if points.size < 3 { return none }
  year_sum = points.sum(it => it.0)
  rise = points.sum(((year, depth)) => (points.size * year - year_sum) * depth)
  run = points.sum(((year, _)) => (points.size * year - year_sum) * year)
  Fit { points, rise, run }
}

fn Fit.falls_short(self, year: Int, depth: Int) -> Bool {
  @points.sum(((known, found)) => (found - depth) * @run + @rise * (year - known)) < 0
}

fn outlook(records: [Record], by_probes: Bool, mark: Int) -> Text {
  for i, record in records {
    if record.seen() >= mark or record.probes().any(probe => probe.depth() >= mark) {
      return "reached {first_year + i}"
    }
  }

  line = fit(records, by_probes) else return "unknown"
  var minimums = List<(Int, Int)>()
  for year in line.points[0].0..first_year + records.size {
    for depth in records[year - first_year].minimums(by_probes) { minimums.push((year, depth)) }
  }

  (last_exact, _) = line.points[line.points.size - 1]
  is_in_doubt = records.any(record => record.summer is :outgrown)
    or minimums.any(((year, depth)) => line.falls_short(year, depth))
    or records[last_exact + 1 - first_year..].any(record => record.summer is :blind | :all_dead)
  if line.rise <= 0 {
    other_deepens = fit(records, not by_probes) is some(other) and other.rise > 0
    return if is_in_doubt or other_deepens { "unknown" } else { "not-approaching" }
  }

  var expected = last_exact + 1, earliest = expected
  while line.falls_short(expected, mark) { expected += 1 }
  known = line.points + minimums
  while known.all(((year, depth)) => line.rise * (earliest - year) < line.run * (mark - depth)) {
    earliest += 1
  }

  "expected {expected} earliest {earliest}{if is_in_doubt { " or-sooner" } else { "" }}"
}

// Returns the records as they'd be if nothing had been measured before `since`.
fn beginning_in(records: [Record], since: Int) -> List<Record> {
  blank = Record { summer: :silent, warmth: 1, usual_steps: 0, extra: none }
  List.filled_by(records.size, i => if first_year + i < since { blank } else { records[i] })
}

fn outlook_since(records: [Record], by_probes: Bool, mark: Int, since: Int) -> Text {
  whole = outlook(records, by_probes, mark)
  if whole.starts_with("reached") { return whole }
  outlook(beginning_in(records, since), by_probes, mark)
}

fn trend_line(records: [Record], by_probes: Bool) -> Text {
  line = fit(records, by_probes) else return "trend unknown"
  "trend {(F64(line.rise) / F64(line.run) / 1_000.0).to_fixed(4)} {line.points.size}"
}

// ## The server

fn play(records: [Record]) -> State {
  var state = State()
  _ = ask(edit state, "INSTALL yana {first_year}-01-01 0 0.2 0.7 1.2 1.7")
  for i, mark in marks {
    _ = ask(edit state, "MARK yana {i} {decimal(mark)} {decimal(mark + 50)}")
  }

  for i, record in records {
    year = first_year + i
    for probe in record.probes() {
      sent = Depth { millimeters: probe.depth(), is_exact: not probe.ran_out }
      _ = ask(edit state, "PROBE yana {year}-{probe.visit.date} {sent.shown()}")
    }

    summer = record.summer
    if summer is :silent { continue }
    values = List.filled_by(4, sensor => {
      warmth = if sensor < summer.thawed { record.warmth } else { record.warmth - 5 }
      is_lost = sensor >= summer.working or (sensor == 0 and summer.lost_top)
      if is_lost { "-" } else { "{warmth}" }
    })

    dates = summer_dates(year).filter(date => summer.is_watched or date.month < 12)
    send_batch(edit state, dates.map(date => "{date}T00:00:00Z {values.join(" ")}"))
  }

  state
}

test "probed depths and both forecasts are those of a plain model" (records: [Record; 7]) {
  var state = play(records)
  lines = List.filled_by(records.size, i => records[i].thaw_line(first_year + i))
  expect ask(edit state, "THAW yana") == lines.filter_map(line => line)

  for (request, by_probes) in [("FORECAST yana", false), ("FORECAST yana probes", true)] {
    reply = ask(edit state, request)
    expect reply[0] == trend_line(records, by_probes)
    expect outlooks_in(reply) == marks.map(mark => outlook(records, by_probes, mark))
  }
}

test "both forecasts since any year are those of a plain model" (records: [Record; 7]) {
  var state = play(records)
  for since in first_year - 1..=first_year + records.size {
    for (request, by_probes) in [("FORECAST yana", false), ("FORECAST yana probes", true)] {
      reply = ask(edit state, "{request} since {since}")
      expect reply[0] == trend_line(beginning_in(records, since), by_probes)
      expect outlooks_in(reply) == marks.map(mark => outlook_since(records, by_probes, mark, since))
    }
  }
}

// A story's trend is nearly always flat, and these often deepen.
test "probes never give a mark more years" (records: [Record; 7]) {
  var probed = play(records)
  var bare = play(records.map(record => Record { ..record, usual_steps: 0, extra: none }))
  (lines, earlier) = (ask(edit probed, "FORECAST yana"), ask(edit bare, "FORECAST yana"))
  expect lines[0] == earlier[0]
  for i in 1..=marks.size { expect looks_no_safer(lines[i], earlier[i]) }
}

type YearsBefore = Int where 0 <= it <= 3

// This follows none of NOTES.md's rules for a forecast. It looks only for the harm.
test "no mark looks safe once the sensors that could see the thaw are lost" (
  records: [Record; 6],
  latest: Record,
  years_before: YearsBefore,
) {
  year = first_year + records.size - years_before
  for loss in ["RETIRE yana 1 {year}-01-01", "LIFT yana {year} 0.201", "LIFT yana {year} 10"] {
    var state = play(records[..] + [Record { ..latest, summer: :shallow }])
    _ = ask(edit state, loss)
    for request in ["FORECAST yana", "FORECAST yana since {first_year + 1}"] {
      expect not ask(edit state, request)[1..].any(line => looks_safe(line))
    }
  }
}
