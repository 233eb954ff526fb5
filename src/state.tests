import time

fn moment(text: Str) -> Moment { time.parse(text) else panic("that's a time") }

fn two_sensors() -> SensorString {
  SensorString(time.Date { year: 2020, month: 1, day: 1 }, 0, [0, 1_000])
}

fn state_with_string() -> State {
  var state = State {}
  state.install("yana", two_sensors())
  state
}

fn State.add(edit self, lines: Str) -> Int {
  @add_batch(batches.parse("BATCH yana\n{lines}"), moment("2026-01-01T00:00:00Z"))
}

test "a reading that comes again is stored once, and a different one is refused" {
  var state = state_with_string()
  expect state.add("2021-07-01T00:00:00Z 1 2\n2021-07-01T00:00:00Z 1 2") == 1
  expect state.add("2021-07-01T09:00:00+09:00 1.0 2.0\n2021-06-01T00:00:00Z 1 -") == 1
  expect state.add("2021-06-01T00:00:00Z 1 2") fails Refusal { fault: :conflict, line: 2 }
}

test "a reading has to fit its string and the calendar" {
  var state = state_with_string()
  expect state.add("2021-07-01T00:00:00Z 1") fails Refusal { fault: :sensors, .. }
  expect state.add("2021-07-01T00:00:00Z 1 2 3") fails Refusal { fault: :sensors, .. }
  expect state.add("2019-12-31T23:59:59Z 1 2") fails Refusal { fault: :early, .. }
  expect state.add("2026-01-02T00:00:01Z 1 2") fails Refusal { fault: :future, .. }
  expect state.add("2020-01-01T00:00:00Z 1 2\n2026-01-02T00:00:00Z 1 2") == 2

  var empty = State {}
  expect empty.add("2021-07-01T00:00:00Z 1 2") fails Refusal { fault: :missing, line: 1 }
}

test "a string can be described again only until it has a reading" {
  var state = state_with_string()
  state.install("yana", two_sensors())
  _ = state.add("2021-07-01T00:00:00Z 1 2")
  expect state.install("yana", two_sensors()) fails Rejection.exists
}

test "the store refuses a change to a reading" {
  var before = state_with_string()
  _ = before.add("2021-07-01T00:00:00Z 1 2")

  var after = copy before, tx = saved_state.fake_tx("", Moment.epoch())
  key: (Name, Moment) = ("yana", moment("2021-07-01T00:00:00Z"))
  if each(true, false) {
    after.readings.remove(key)
  } else {
    after.readings.put(key, Reading { values: [1, 2] })
  }

  saved_state.run_rules(before, after, edit tx)
  expect tx.broken_rule is not none
}
