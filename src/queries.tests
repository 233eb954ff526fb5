// Buries a string in simulated soil, and compares the reports with what really happened there. The
// soil conducts heat and holds ice, and shares no code with the server.
import math { tau }
import ./batches { Batch, Entry, Reading }

const cell_size = 0.05  // m
const cells = 100
const conductivity = 1.3     // W/m/K
const heat_capacity = 2.4e6  // J/m³/K
const latent_heat = 1.0e8    // J/m³
const steps_per_day = 48
const first_year = 2001
const last_year = 2014
const spacing = 250
const true_lift = 100
const heave_year = 2004  // From this year on the string is higher, and nobody has said so.

// Each cell's heat, where 0 is all ice at 0 °C.
type Soil { heat: List<F64> = List.filled(cells, -2.0 * heat_capacity), surface: F64 = 0.0 }

fn Soil.temperature(self, cell: Int) -> F64 {
  if cell < 0 { return @surface }
  (min(@heat[cell], 0.0) + max(@heat[cell] - latent_heat, 0.0)) / heat_capacity
}

fn Soil.step(edit self, surface: F64) {
  @surface = surface
  rate = conductivity * 86_400.0 / F64(steps_per_day) / (cell_size * cell_size)
  var above = surface
  for cell in 0..cells {
    here = @temperature(cell)
    @heat[cell] += rate * (above - 2.0 * here + @temperature(min(cell + 1, cells - 1)))
    above = here
  }
}

// Each winter is milder than the last, as it would be under deepening snow.
fn weather(date: time.Date, step: Int) -> F64 {
  season = -1.0 - 14.0 * (tau * F64(date.day_of_year() - 20) / 365.0).cos()
  if season < 0.0 { return season * (1.0 - 0.06 * F64(date.year - first_year)) }
  season + 0.4 * season * (tau * F64(step) / F64(steps_per_day)).sin()
}

// The deepest that any ice melted in a year, in millimeters, and whether a sensor's cell stayed
// mostly water all winter.
data Truth { thaw: Int, has_talik: Bool }

fn live_through(edit state: State, edit soil: Soil, year: time.Year) -> Truth {
  depths = state.string("yana").depths
  lift = if year >= heave_year { true_lift } else { 0 }
  sensor_cells = depths.map(depth => (depth - lift) / 50 - 1)
  var entries = List<Entry>(), thawed_cells = 0, froze = List.filled(cells, false)
  for date in time.Date { year, month: 1, day: 1 }.through(time.Date { year, month: 12, day: 31 }) {
    for step in 0..steps_per_day by 8 {
      for offset in 0..8 { soil.step(weather(date, step + offset)) }
      values = sensor_cells.map(cell => (1_000.0 * soil.temperature(cell)).round().to_int())
      entries.push(Entry {
        line: 0,
        at: date.start_of_day() + 30m * step,
        reading: Reading { values },
      })
    }

    for cell, heat in soil.heat {
      if date.month >= 7 and heat > latent_heat / 2.0 { thawed_cells = max(thawed_cells, cell + 1) }
      if date.month < 7 and heat < latent_heat / 2.0 { froze[cell] = true }
    }
  }

  _ = state.add_batch(
    Batch { string: "yana", entries },
    time.Date { year, month: 12, day: 31 }.start_of_day(),
  )
  Truth {
    thaw: 50 * thawed_cells,
    has_talik: sensor_cells.any(cell => cell >= 0 and not froze[cell]),
  }
}

test "the reports match simulated ground that warms until it no longer freezes through" {
  var state = State(), soil = Soil {}, truths = List<Truth>()
  installed = time.Date { year: first_year, month: 1, day: 1 }
  state.install("yana", SensorString(installed, 0, List.filled_by(17, i => spacing * i)))
  for year in first_year..=last_year { truths.push(live_through(edit state, edit soil, year)) }

  // Each line starts with its year.
  for index, line in run(state, :heave("yana")) {
    expect line.contains("lifted") == (first_year + index >= heave_year)
    if line[5..].strip_prefix("lifted ") is some(lift) {
      expect (millimeters(lift) - true_lift).abs() <= 10
    }
  }

  state.string_to_edit("yana").record_lift(heave_year, true_lift)
  thaws = run(state, :thaw("yana"))
  findings = run(state, :winters("yana"))
  expect thaws.size == truths.size and findings.size == truths.size
  expect not truths[0].has_talik and truths[truths.size - 1].has_talik
  for index, truth in truths {
    expect (millimeters(thaws[index][5..]) - truth.thaw).abs() <= spacing
    expect findings[index][5..].starts_with(
      if truth.has_talik { "unfrozen" } else { "frozen-through" }
    )
  }
}

fn millimeters(word: Str) -> Int {
  units.parse_thousandths(word) else panic("that's an exact depth")
}

// ## Heave in ideal soil

type Millimeters = Int where 0 <= it <= 500

// Reports a July in which the wave is 60 °C in the air, and shrinks by a factor of e in every 40 cm
// of soil. The string has secretly risen by `lift`.
fn report_ideal_july(edit state: State, year: time.Year, lift: Int) {
  waves = state.string("yana").depths.map(depth => {
    (60_000.0 * (-F64(max(depth - lift, 0)) / 400.0).exp()).round().to_int()
      else panic("it's small")
  })

  july_1 = time.Date { year, month: 7, day: 1 }.start_of_day()
  entries = List.filled_by(4 * 14, i => Entry {
    line: 0,
    at: july_1 + 6h * i,
    reading: Reading {
      values: waves.map(wave => some(if i % 4 == 2 { 1_000 + wave } else { 1_000 })),
    },
  })

  _ = state.add_batch(Batch { string: "yana", entries }, july_1 + 24h * 31)
}

fn heave_after(upper: Int, lower: Int, lift: Int) -> Text {
  var state = State()
  state.install("yana", SensorString(time.Date { year: 2001, month: 1, day: 1 }, 0, [upper, lower]))
  report_ideal_july(edit state, 2001, 0)
  report_ideal_july(edit state, 2002, lift)
  run(state, :heave("yana"))[1].trim_prefix("2002 ")
}

test "what HEAVE says is true of the real lift" (
  upper: Millimeters,
  extra: Millimeters,
  half: Millimeters,
) {
  (lower, lift) = (upper + 100 + extra, 2 * half)
  finding = heave_after(upper, lower, lift)
  if finding.strip_prefix("steady within ") is some(limit) {
    expect lift <= millimeters(limit)

    // Nor is the limit larger than it has to be.
    expect heave_after(upper, lower, millimeters(limit) - 1) == finding
    expect heave_after(upper, lower, millimeters(limit) + 1).starts_with("lifted")
  } else if lift < lower {
    expect finding == "lifted {format_thousandths(lift)}"
  } else {
    expect finding == "lifted >={format_thousandths(lower)}"
  }
}
