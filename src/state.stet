// The stored data, and the rules that every change to it has to follow.
import time
import server/saved_state
import server/store
import ./batches { Batch, Fault, Reading, Refusal }
import ./days { Day, Summary }
import ./freezing
import ./history { Year }
import ./marks { Mark }
import ./rejection { Rejection }
import ./strings { SensorString }
import ./units { Name }

const max_strings = 10_000
const max_marks = 1_000     // For each string.
const max_clock_lead = 24h  // How far ahead of the server a logger's clock may run.

pub type State {
  pub readonly strings: store.Table<Name, SensorString> = store.Table(max_rows: max_strings),
  marks: store.Table<(Name, Name), Mark> = store.Table(),
  readings: store.Table<(Name, Moment), Reading, store.OnDisk> = store.Table(),
  summaries: store.Table<(Name, time.Date), Summary, store.OnDisk> = store.Table(),
}

pub State is store.Tables

pub fn State.new() -> State { State {} }

pub const database = saved_state.Database<State>.new()

pub State is saved_state.Stored {
  // This runs after every change, and nothing is saved if a rule is broken.
  fn rules(before: State, after: State, edit tx: saved_state.Tx) {
    readings_are_fixed = after.readings.all_old_rows(before.readings, _ => false)
    kept_readings_are_fixed =
      tx.keeps_rule("a reading is never changed or removed", readings_are_fixed)
    proved require kept_readings_are_fixed

    // A reading has no depths of its own, so describing its string differently would change it too.
    strings_are_fixed = after.strings.all_changes(before.strings, (name, earlier, later) => {
      was = earlier else return true
      (later is some(now) and now.is_installed_like(was)) or before.readings.count_under(name) == 0
    })

    tx.guard_rule("a string that has readings keeps its installation", strings_are_fixed)
  }
}

// ## Strings

pub fn State.string(self, name: Name) -> SensorString {
  @strings.get(name) else fail Rejection.missing
}

pub fn State.string_to_edit(edit self, name: Name) -> edit SensorString fails Rejection {
  edit string = @strings.get_to_edit(name) else fail Rejection.missing
  string
}

// A mistake can be put right by installing the string again, until it has a reading. A mere repeat
// keeps its corrections and probes.
pub fn State.install(edit self, name: Name, string: SensorString) {
  if @latest_reading(name) is not none { fail Rejection.exists }
  if @strings.get(name) is some(known) and known.is_installed_like(string) { return }
  if not @strings.has(name) and @strings.size() >= max_strings { fail Rejection.full }
  @strings.put(name, string)
}

// ## Marks

// With no mark, any that has that label is removed.
pub fn State.set_mark(edit self, name: Name, label: Name, mark: Mark?) {
  if not @strings.has(name) { fail Rejection.missing }
  new = mark else return @marks.remove((name, label))
  if not @marks.has((name, label)) and @marks.count_under(name) >= max_marks { fail Rejection.full }
  @marks.put((name, label), new)
}

pub fn State.marks_of(self, name: Name) -> List<(Name, Mark)> {
  @marks.all().under(name).map(row => (row.key().1, row.value()))
}

// ## Readings

spec fn State.keeps_readings_of(self, earlier: State) -> Bool {
  @readings.has_same_origin(earlier.readings) and every key: (Name, Moment) {
    earlier.readings.row(key) is none or identical(@readings.row(key), earlier.readings.row(key))
  }
}

// Returns the number of readings that were new. If this fails, discard the State.
pub fn State.add_batch(edit self, batch: Batch, now: Moment) -> Int {
  // Every reading in it is stored, just as it was sent.
  claim if succeeds {
    every entry in batch.entries { @readings.row((batch.string, entry.at)) == entry.reading }
  }

  claim @keeps_readings_of(old self)

  string = @strings.get(batch.string) else fail Refusal { fault: :missing, line: 1 }
  var added = 0
  for entry in batch.entries {
    is_new = @add_reading(batch.string, string, entry, now) catch fault {
      fail Refusal { fault, line: entry.line }
    }

    if is_new { added += 1 }
  }

  added
}

spec fn extremes_of(summary: Summary?, sensor: Int) -> days.Extremes? {
  try (try summary).sensors.get(sensor)
}

// Returns false if the same reading is already stored.
fn State.add_reading(
  edit self,
  name: Name,
  string: SensorString,
  entry: batches.Entry,
  now: Moment,
) -> Bool fails Fault {
  spec key = (name, entry.at)
  spec day_key = (name, time.date(entry.at))
  spec stored_before = (old @readings).row(key)

  // It's accepted exactly when it fits its string and the calendar, and conflicts with nothing.
  claim succeeds
    == (entry.reading.values.size == string.depths.size
      and string.installed.start_of_day() <= entry.at <= now + 24h
      and (stored_before is none or stored_before == entry.reading))

  claim if succeeds { @readings.row(key) == entry.reading }
  claim @keeps_readings_of(old self)

  // A new reading is taken into its own day's summary, and one that comes again changes nothing.
  claim if succeeds { result == (stored_before is none) }
  claim if succeeds and result {
    @summaries.differs_only_at(old @summaries, day_key)
      and @summaries.row(day_key) is some(after)
      and every sensor, value in entry.reading.values {
        after.sensors.get(sensor) is some(extremes)
          and days.takes_in(extremes, extremes_of((old @summaries).row(day_key), sensor), value)
      }
  } else {
    identical(self, old self)
  }

  if entry.reading.values.size != string.depths.size { fail :sensors }
  if entry.at < string.installed.start_of_day() { fail :early }
  if entry.at > now + max_clock_lead { fail :future }
  if @readings.get((name, entry.at)) is some(stored) {
    if stored != entry.reading { fail :conflict }
    return false
  }

  @readings.insert((name, entry.at), entry.reading)
  day = (name, time.date(entry.at))
  var summary = @summaries.get(day) else Summary(string.depths.size)
  summary.add(entry.reading)
  @summaries.put(day, summary)
  true
}

pub fn State.latest_reading(self, name: Name) -> (Moment, Reading)? {
  row = try @readings.all().under(name).reversed().first()
  (row.key().1, row.value())
}

pub fn State.reading_as_of(self, name: Name, at: Moment) -> (Moment, Reading)? {
  row = try @readings.all().under(name).through((name, at)).reversed().first()
  (row.key().1, row.value())
}

pub fn State.readings_from(self, name: Name, from: Moment, limit: Int) -> List<(Moment, Reading)> {
  @readings.all().under(name).from((name, from)).limit(limit).map(row => (row.key().1, row.value()))
}

// ## Days

// Returns the numbers of the years from a string's first reading to its latest.
fn State.year_numbers(self, name: Name) -> List<time.Year> {
  first = @summaries.all().under(name).first() else return []
  last = @summaries.all().under(name).reversed().first() else panic("there's a first row")
  var years = List<time.Year>()
  for year in first.key().1.year..=last.key().1.year { years.push(year) }
  years
}

// Returns a year's days that have readings, in order.
fn State.days_in(self, name: Name, year: time.Year) -> List<Day> {
  string = @string(name)
  @summaries.all()
    .from((name, time.Date { year, month: 1, day: 1 }))
    .through((name, time.Date { year, month: 12, day: 31 }))
    .map(row => row.value().corrected(string, row.key().1))
}

// Calls `visit` with each day that has readings, in order. It holds only a year of them at a time.
pub fn State.each_day(self, name: Name, visit: fn(Day)) {
  for year in @year_numbers(name) {
    for day in @days_in(name, year) { visit(day) }
  }
}

// Returns every year from a string's first reading to its latest, in order.
pub fn State.logged_years(self, name: Name) -> List<Year> {
  string = @string(name)
  var years = List<Year>(), memory = freezing.Memory(string.depths.size)
  for number in @year_numbers(name) {
    year = Year(string, number, @days_in(name, number), years, edit memory)
    years.push(year)
  }

  years
}

// Returns those years, and any before or after them that have a probe, in order.
pub fn State.logged_or_probed_years(self, name: Name) -> List<Year> {
  string = @string(name)
  var years = @logged_years(name)
  var numbers = Set.of(years.map(year => year.number))
  for date, _ in string.probes {
    if numbers.add(date.year) { years.push(Year.unlogged(string, date.year)) }
  }

  years.sort_by(year => year.number)
  years
}
