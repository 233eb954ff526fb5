// The commands that only read.
import time
import ./forecast { Outlook, Period }
import ./freezing
import ./history { Year }
import ./layers
import ./pauses
import ./pockets { Arrival }
import ./protocol { Query }
import ./rejection { Rejection }
import ./state { State }
import ./strings { SensorString }
import ./thaw
import ./thaw_trend { Source }
import ./units { format_thousandths, Name }
import ./winters

const readings_per_page = 1_000

// Returns the lines of the reply.
pub fn run(state: State, query: Query) -> List<Text> {
  match query {
    :strings => state.strings.all().keys().map(name => string_line(state, name))
    :describe(name) => description(state.string(name))
    :readings(name, from) => {
      _ = state.string(name)
      page = state.readings_from(name, from, readings_per_page)
      page.map(((at, reading)) => "{units.format_time(at)} {reading.text()}")
    }
    :layers(name, as_of) => layer_lines(state, name, as_of)
    :pauses(name, year) => pause_lines(state, name, year)
    :thaw(name) => state.logged_or_probed_years(name).filter_map(year => thaw_line(year))
    :winters(name) => winter_lines(state.logged_years(name))
    :heave(name) => state.logged_years(name).map(year => heave_line(year))
    :forecast(name, source, since) => forecast_lines(state, name, source, since)
  }
}

fn string_line(state: State, name: Name) -> Text {
  (at, _) = state.latest_reading(name) else return "{name} never"
  "{name} {units.format_time(at)}"
}

fn description(string: SensorString) -> List<Text> {
  var lines: List<Text> = [
    "installed {string.installed}",
    "freezes {format_thousandths(string.freezing_point)}",
  ]
  for sensor, depth in string.depths {
    var line = "sensor {sensor + 1} {format_thousandths(depth)}"
    for retirement in string.retirements.filter(it => it.sensor == sensor) {
      line.add(" retired {retirement.first}")
      if retirement.last is some(last) { line.add("..{last}") }
    }

    lines.push(line)
  }

  for year in string.lifts.keys().sorted() {
    lines.push("lift {year} {format_thousandths(string.lifts[year])}")
  }

  for date in string.probes.keys().sorted() {
    lines.push("probe {date} {string.probes[date].text()}")
  }

  lines
}

fn layer_lines(state: State, name: Name, as_of: Moment?) -> List<Text> {
  string = state.string(name)
  found = if as_of is some(at) { state.reading_as_of(name, at) } else { state.latest_reading(name) }
  (taken, reading) = found else fail Rejection.empty

  date = time.date(taken)
  var memory = freezing.Memory(string.depths.size)
  state.each_day(name, day => {
    if day.date < date { _ = memory.observe(day) }
  })

  var lines: List<Text> = ["at {units.format_time(taken)}"]
  if string.profile(date, reading, memory) is some(profile) {
    for layer in layers.find(profile) { lines.push(layer.text()) }
  }

  lines
}

// Lists the pauses that touch a year, each in full.
fn pause_lines(state: State, name: Name, year: time.Year) -> List<Text> {
  depths = state.string(name).depths_in(year)
  var finders = List.filled(depths.size, pauses.Finder())
  state.each_day(name, day => {
    for sensor, span in day.spans {
      if span is some(known) { finders[sensor].add(day.date, known) }
    }
  })

  var lines = List<Text>()
  for sensor, finder in take finders {
    if depths[sensor] < 0 { continue }
    for pause in finder.finish().filter(it => it.first.year <= year <= it.last.year) {
      dates = "{pause.first} {pause.last} {pause.days()}"
      lines.push(
        "{format_thousandths(depths[sensor])} {dates} {pause.before.name} {pause.after.name}"
      )
    }
  }

  lines
}

fn heave_warning(is_heaved: Bool) -> Text {
  if is_heaved { " heaved" } else { "" }
}

fn thaw_line(year: Year) -> Text? {
  probed = year.probed.map(reach => " probed {reach.text()}")
  summer = year.summer else return "{year.number} unknown{try probed}"
  rough = thaw.rough_between(summer).map(((top, bottom)) => {
    " rough {format_thousandths(top)} {format_thousandths(bottom)}"
  })

  depth = thaw.depth(summer).text()
  "{year.number} {depth}{rough else ""}{probed else ""}{heave_warning(year.is_heaved)}"
}

fn winter_lines(years: [Year]) -> List<Text> {
  var lines = List<Text>()
  for index, year in years {
    winter = year.winter else continue
    earlier = years[..index]
    top = format_thousandths(winter.records[0].depth)
    bottom = format_thousandths(winter.records[winter.records.size - 1].depth)
    findings: List<Text> = match winters.judge(winter, year.depths, earlier) {
      :frozen_through => ["frozen-through {top} {bottom}"]
      :unsure => ["unsure {top} {bottom}"]
      :unfrozen => winters.taliks(winter, earlier).map(talik => talik_text(talik))
    }

    for finding in findings {
      lines.push("{year.number} {finding}{heave_warning(year.is_heaved)}")
    }
  }

  lines
}

fn talik_text(talik: winters.Talik) -> Text {
  extent = "{format_thousandths(talik.layer.top)} {talik.layer.bottom.text()}"
  past = if talik.last_froze is some(year) { "last-froze {year}" } else { "never-seen-frozen" }
  "unfrozen {extent} {past}"
}

fn heave_line(year: Year) -> Text {
  match year.heave {
    :unknown => "{year.number} unknown"
    :baseline => "{year.number} baseline"
    :steady(limit) => "{year.number} steady within {format_thousandths(limit)}"
    :lifted(lift) => "{year.number} lifted {lift.text()}"
  }
}

fn forecast_lines(state: State, name: Name, source: Source, since: time.Year?) -> List<Text> {
  period = Period(state.logged_or_probed_years(name), since)
  summary = thaw_trend.find_trend(period.kept, source).map(found => {
    rough = if found.is_rough { " rough" } else { "" }
    "{(found.line.millimeters_per_year() / 1_000.0).to_fixed(4)} {found.exact.size}{rough}"
  })

  warning = heave_warning(source is :sensors and period.kept.any(year => year.is_heaved))

  var lines: List<Text> = ["trend {summary else "unknown"}{warning}"]
  for (label, mark) in state.marks_of(name) {
    extent = "{format_thousandths(mark.top)} {format_thousandths(mark.bottom)}"
    lines.push("{label} {extent} {outlook_text(period.outlook(source, mark))}")
  }

  lines
}

fn outlook_text(outlook: Outlook) -> Text {
  match outlook {
    :reached(year) => "reached {year}"
    :approaching(exposure, pocket) => {
      doubt = if exposure.or_sooner { " or-sooner" } else { "" }
      "expected {exposure.expected} earliest {exposure.earliest}{doubt}{pocket_warning(pocket)}"
    }
    :not_approaching => "not-approaching"
    :unknown(pocket) => "unknown{pocket_warning(pocket)}"
  }
}

fn pocket_warning(pocket: Arrival?) -> Text {
  match pocket {
    some(:in_year(year)) => " pocket-reaches {year}"
    some(:unknown) => " pocket-reaches unknown"
    none => ""
  }
}
