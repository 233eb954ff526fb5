// FORECAST: its requests, its trend, and the marks that thaw has reached.
import server/scenarios
import ../main { with_server }
import ./helpers { ask, days_of, install, listing, report, report_on, report_summer }

with scenarios

test "README.md's first forecast is as it's shown" {
  with_server(() => {
    install("0 1 2", on: "2023-01-01")
    expect report("2023-01-15T00:00:00Z -3 1 -1") == "ACK 1"
    expect listing("LAYERS yana")[1..]
      == ["frozen 0.000 0.750", "pocket 0.750 1.500", "frozen 1.500 2.000"]

    for i in 0..3 {
      dates = days_of(2023 + i).filter(date => date.month >= 7 and date.day is 1 | 11 | 21)
      report_on(dates, _ => "9 {1 + i} {i - 9}")
    }

    expect listing("THAW yana") == ["2023 1.100", "2024 1.200", "2025 1.300"]
    expect ask("MARK yana tusk 1.8 1.9") == "OK 0"
    expect listing("FORECAST yana")
      == ["trend 0.1000 3", "tusk 1.800 1.900 expected 2030 earliest 2030"]
  })
}

test "each marked layer gets a forecast" {
  with_server(() => {
    expect ask("MARK yana calf 2.5 3") == "ERR missing"
    install("0 1 2")
    for mark in ["calf 2.5 3", "hair 1.25 1.25", "tusk 4 5", "tusk -"] {
      expect ask("MARK yana {mark}") == "OK 0"
    }

    for depths in ["0 1", "2 1"] { expect ask("MARK yana calf {depths}") == "ERR bad" }
    expect ask("FORECAST yana")
      == "OK 3\ntrend unknown\ncalf 2.500 3.000 unknown\nhair 1.250 1.250 unknown"

    for i in 1..=3 { report_summer(2010 + i, "9 {i} {i - 10}") }
    expect listing("FORECAST yana") == [
      "trend 0.1000 3",
      "calf 2.500 3.000 expected 2025 earliest 2025",
      "hair 1.250 1.250 reached 2013",
    ]

    report_summer(2014, "9 5 1")
    expect ask("FORECAST yana").contains("calf 2.500 3.000 expected 2025 earliest 2019 or-sooner")
  })
}

test "a flat trend isn't approaching, until a late batch shows that thaw got there" {
  with_server(() => {
    install("0 1 2", ["calf 1.6 1.7"])
    for year in [2011, 2013, 2014] { report_summer(year, "9 1 -1") }
    expect ask("FORECAST yana") == "OK 2\ntrend 0.0000 3\ncalf 1.600 1.700 not-approaching"

    // This is a pocket in winter, in a year that has no summer.
    expect report("2012-02-01T00:00:00Z -9 3 -2") == "ACK 1"
    expect ask("FORECAST yana") == "OK 2\ntrend 0.0000 3\ncalf 1.600 1.700 reached 2012"
  })
}

test "FORECAST takes no last word but probes" {
  with_server(() => {
    install("0 1 2 3", ["tusk 1.5 1.6"])
    for word in ["rod", "sensors", "PROBES"] { expect ask("FORECAST yana {word}") == "ERR bad" }
    expect ask("FORECAST yana probes probes") == "ERR args"
    expect ask("FORECAST lena probes") == "ERR missing"
  })
}

test "since comes last, with one year" {
  with_server(() => {
    install("0 1 2 3", ["tusk 1.5 1.6"])
    for ending in ["since soon", "since 10000", "since -1", "since", "probes since soon"] {
      expect ask("FORECAST yana {ending}") == "ERR bad"
    }

    for ending in ["since 2022 probes", "probes since", "from 2022", "rod since 2022"] {
      expect ask("FORECAST yana {ending}") == "ERR args"
    }

    for ending in ["since 2022", "probes since 2022"] {
      expect ask("FORECAST lena {ending}") == "ERR missing"
    }
  })
}
