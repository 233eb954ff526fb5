// Each character is a day from January 1: `+` is thawed, `-` is frozen, `0` is just near freezing,
// `~` leaves that band for a moment, and a space has no readings.
fn described(chart: Str) -> Text {
  var finder = Finder()
  for index, symbol in chart.bytes {
    (coldest, warmest) = match symbol {
      '+' => (500, 900)
      '-' => (-900, -500)
      '0' => (-100, 100)
      '~' => (0, 101)
      else => continue
    }

    finder.add(
      time.Date { year: 2021, month: 1, day: index + 1 },
      Span { coldest, warmest, readings: 4 },
    )
  }

  finder.finish()
    .map(it => "{it.first.day}-{it.last.day} {it.before.name} {it.after.name}")
    .join(", ")
}

test "a pause takes seven days near freezing" {
  expect described("") == ""
  expect described("+000000-") == ""
  expect described("+0000000-") == "2-8 thawed frozen"
  expect described("+0000~0000-") == ""
  expect described("+0000000--0000000+") == "2-8 thawed frozen, 11-17 frozen thawed"
}

test "a short silence doesn't end a pause, and a long one does" {
  expect described("+000  00-") == "2-8 thawed frozen"
  expect described("+0000   0000-") == ""
}

test "a side that nobody saw is unknown" {
  expect described("0000000") == "1-7 unknown unknown"
  expect described("+   0000000   -") == "5-11 unknown unknown"
}
