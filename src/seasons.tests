import ./days { Span }

// One sensor works on every day of 2021 but a run of them. Its warmth is the day of the year.
fn summer_without(first_silent: Int, silent_days: Int, depth: Int = 500) -> Season? {
  dates =
    time.Date { year: 2021, month: 1, day: 1 }.through(time.Date { year: 2021, month: 12, day: 31 })
  days = dates.map(date => {
    number = date.day_of_year()
    is_silent = first_silent <= number < first_silent + silent_days
    Day {
      date,
      spans: [
        if is_silent { none } else { Span { coldest: -number, warmest: number, readings: 1 } },
      ],
    }
  })

  summarize(2021, :summer, [depth], days)
}

const july_1 = 182

test "a season has the extremes of its own days" {
  expect summer_without(360, 6)?.records == [
    Record {
      sensor: 0,
      depth: 500,
      coldest: -359,
      warmest: 359,
      was_watched: true,
      dropped_out: false,
    },
  ]
}

test "a silence of over ten days, at either end or between, leaves a sensor unwatched" {
  length = each(10, 11)
  season = summer_without(each(july_1, 250, 366 - length), length) else panic("it has readings")
  expect season.records[0].was_watched == (length == 10)
}

test "a sensor that never worked, or is in the air, isn't in the season" {
  expect summer_without(july_1, 184) is none
  expect summer_without(1, 0, depth: -1) is none
}
