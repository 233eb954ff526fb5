import ./units { Temperature }
import ./layers

fn moment(text: Str) -> Moment { time.parse(text) else panic("that's a time") }

fn two_sensors() -> SensorString {
  SensorString(time.Date { year: 2020, month: 1, day: 1 }, 0, [0, 1_000])
}

fn state_with_string() -> State {
  var state = State {}
  state.install("yana", two_sensors())
  state
}

fn State.add(edit self, lines: Str) -> Int {
  @add_batch(batches.parse("BATCH yana\n{lines}"), moment("2026-01-01T00:00:00Z"))
}

test "a reading that comes again is stored once, and a different one is refused" {
  var state = state_with_string()
  expect state.add("2021-07-01T00:00:00Z 1 2\n2021-07-01T00:00:00Z 1 2") == 1
  expect state.add("2021-07-01T09:00:00+09:00 1.0 2.0\n2021-06-01T00:00:00Z 1 -") == 1
  expect state.add("2021-06-01T00:00:00Z 1 2") fails Refusal { fault: :conflict, line: 2 }
}

test "a reading has to fit its string and the calendar" {
  var state = state_with_string()
  expect state.add("2021-07-01T00:00:00Z 1") fails Refusal { fault: :sensors, .. }
  expect state.add("2021-07-01T00:00:00Z 1 2 3") fails Refusal { fault: :sensors, .. }
  expect state.add("2019-12-31T23:59:59Z 1 2") fails Refusal { fault: :early, .. }
  expect state.add("2026-01-02T00:00:01Z 1 2") fails Refusal { fault: :future, .. }
  expect state.add("2020-01-01T00:00:00Z 1 2\n2026-01-02T00:00:00Z 1 2") == 2

  var empty = State {}
  expect empty.add("2021-07-01T00:00:00Z 1 2") fails Refusal { fault: :missing, line: 1 }
}

test "a string can be described again only until it has a reading" {
  var state = state_with_string()
  state.install("yana", two_sensors())
  _ = state.add("2021-07-01T00:00:00Z 1 2")
  expect state.install("yana", two_sensors()) fails Rejection.exists
}

test "the store refuses a change to a reading" {
  var before = state_with_string()
  _ = before.add("2021-07-01T00:00:00Z 1 2")

  var after = copy before, tx = saved_state.fake_tx("", Moment.epoch())
  key: (Name, Moment) = ("yana", moment("2021-07-01T00:00:00Z"))
  if each(true, false) {
    after.readings.remove(key)
  } else {
    after.readings.put(key, Reading { values: [1, 2] })
  }

  saved_state.run_rules(before, after, edit tx)
  expect tx.broken_rule is not none
}

test "the store refuses to remove or reinstall a string, just when it has readings" {
  var before = state_with_string()
  has_readings = each(true, false)
  if has_readings { _ = before.add("2021-07-01T00:00:00Z 1 2") }

  installed = two_sensors().installed
  replacements: List<SensorString?> = [
    none,
    SensorString(installed.with_day(2), 0, [0, 1_000]),
    SensorString(installed, -1, [0, 1_000]),
    SensorString(installed, 0, [0, 1_001]),
  ]
  for replacement in replacements {
    var after = copy before, tx = saved_state.fake_tx("", Moment.epoch())
    after.strings.remove("yana")
    if replacement is some(string) { after.strings.put("yana", string) }
    saved_state.run_rules(before, after, edit tx)
    expect (tx.broken_rule is not none) == has_readings
  }
}

data Sample { hour: Int where 0 <= it < 72, top: Temperature?, bottom: Temperature? }

fn line_of(sample: Sample) -> Text {
  at = moment("2021-12-30T00:00:00Z") + 1h * sample.hour
  "{at} {Reading { values: [sample.top.map(it => Int(it)), sample.bottom.map(it => Int(it))] }.text()}"
}

test "days are the same whatever order readings come in, and however often" (drawn: List<Sample>) {
  samples =
    drawn.sorted_by(sample => sample.hour).chunks_by(sample => sample.hour).map(same => same[0])
  var in_order = state_with_string(), muddled = state_with_string()
  for sample in samples { _ = in_order.add(line_of(sample)) }
  for sample in samples.reversed() + samples { _ = muddled.add(line_of(sample)) }

  for year in 2021..=2022 {
    expect in_order.days_in("yana", year) == muddled.days_in("yana", year)
  }

  // December 31 is hours 24 to 47.
  tops = samples.filter(sample => 24 <= sample.hour < 48).filter_map(sample => sample.top)
  span = muddled.days_in("yana", 2021).first_where(day => day.date.day == 31)?.spans[0]
  expect span?.coldest == tops.min().map(it => Int(it))
    and span?.warmest == tops.max().map(it => Int(it))
  expect (span?.readings else 0) == tops.size
}

// ## Quotas

test "when the strings are full, one can still be described again" {
  var state = state_with_string()
  for i in 1..10_000 { state.install("spare-{i}", two_sensors()) }
  expect state.install("one-more", two_sensors()) fails Rejection.full
  expect state.install("yana", two_sensors()) succeeds
  expect state.install("yana", SensorString(two_sensors().installed, 0, [0, 500])) succeeds
  expect state.string("yana").depths == [0, 500]
}

test "when a string's marks are full, one can still be moved, and other strings have room" {
  var state = state_with_string()
  state.install("yana-2", two_sensors())
  mark = Mark { top: 1, bottom: 2 }
  for i in 0..1_000 { state.set_mark("yana", "bone-{i}", mark) }
  expect state.set_mark("yana", "one-more", mark) fails Rejection.full
  expect state.set_mark("yana", "bone-0", Mark { top: 3, bottom: 4 }) succeeds
  expect state.set_mark("yana-2", "one-more", mark) succeeds
}

test "when a string's retirements are full, one can still be repeated" {
  var string = two_sensors()
  retirements = List.filled_by(1_001, i => strings.Retirement {
    sensor: 0,
    first: string.installed.plus_days(i) else panic("that's a near date"),
    last: none,
  })

  for retirement in retirements[..1_000] { string.retire(retirement) }
  expect string.retire(retirements[1_000]) fails Rejection.full
  expect string.retire(retirements[0]) succeeds
}

test "when a string's probes are full, one can still be replaced or removed" {
  var string = two_sensors()
  today = time.Date { year: 2030, month: 1, day: 1 }
  dates = string.installed.through(today).filter(date => date.month >= 7)
  reach = layers.Reach { depth: 500, is_minimum: false }
  for date in dates[..1_000] { string.record_probe(date, reach, today) }
  expect string.record_probe(dates[1_000], reach, today) fails Rejection.full
  expect string.record_probe(dates[1_000], none, today) succeeds
  expect string.record_probe(dates[0], layers.Reach { ..reach, depth: 600 }, today) succeeds
  expect string.record_probe(dates[0], none, today) succeeds
  expect string.record_probe(dates[1_000], reach, today) succeeds
}
