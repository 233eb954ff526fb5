// Each character is a day from January 1: `+` is clearly thawed, `-` is clearly frozen, `^` is
// barely thawed, `0` is barely frozen, and a space has no readings. Returns `T` or `F` for each of
// the rest.
fn states(chart: Str) -> Text {
  var memory = Memory(1), found = ""
  for index, symbol in chart.bytes {
    warmth = match symbol {
      '+' => 101
      '^' => 100
      '0' => -100
      '-' => -101
      else => continue
    }

    date = time.Date { year: 2021, month: 1, day: index + 1 }
    day = memory.observe(Day {
      date,
      spans: [Span { coldest: warmth, warmest: warmth, readings: 1 }],
    })

    span = day.spans[0] else panic("it had readings")
    found.add(if span.coldest > 0 { "T" } else { "F" })
  }

  found
}

test "thawed ground stays thawed until it's past the pause near freezing" {
  expect states("+000-00+0") == "TTTTFFFTT"
}

test "a flicker in warm permafrost isn't remembered" { expect states("00^00") == "FFTFF" }

test "a silence of over ten days ends the memory" {
  expect states("+{" ".repeat(10)}00") == "TTT"
  expect states("+{" ".repeat(11)}00") == "TFF"
}

test "a day with both clear thaw and clear frost leaves nothing to remember" {
  var memory = Memory(1)
  date = time.Date { year: 2021, month: 1, day: 1 }
  _ = memory.observe(Day { date, spans: [Span { coldest: -101, warmest: 101, readings: 2 }] })
  expect memory.adjust(0, date.with_day(2), 0) == 0
}
