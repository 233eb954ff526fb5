// Both forecasts, when there are probes.
import server/scenarios
import ../main { with_server }
import ./helpers {
  both_forecasts, days_of, install, install_heaved, listing, probe, probe_yearly, report_on,
  report_summer, report_usual_years, report_year, seasonal,
}

with scenarios

// ## Probes in the sensors' forecast

test "a probe reaches a mark, and is a minimum for the sensors' trend until it's taken back" {
  with_server(() => {
    install("0 1 2 3", ["hair 0.8 0.9", "tusk 1.5 1.6"])
    report_usual_years()
    probe("2022-09-01", "0.8")
    expect listing("FORECAST yana") == [
      "trend 0.1000 3",
      "hair 0.800 0.900 reached 2022",
      "tusk 1.500 1.600 expected 2033 earliest 2029 or-sooner",
    ]
    expect listing("FORECAST yana probes")
      == ["trend unknown", "hair 0.800 0.900 reached 2022", "tusk 1.500 1.600 unknown"]

    probe("2022-09-01", each("-", "0.4"))
    expect listing("FORECAST yana")[1..] == [
      "hair 0.800 0.900 expected 2026 earliest 2026",
      "tusk 1.500 1.600 expected 2033 earliest 2033",
    ]
  })
}

test "a probe is a minimum from the trend's first year on, and reaches a mark in any year" {
  with_server(() => {
    install("0 1 2 3", ["hair 0.8 0.9", "tusk 1.5 1.6"])
    report_usual_years()
    probe("2019-09-01", "0.8")
    probe("2021-09-01", "0.1")
    expect listing("FORECAST yana")[1..]
      == ["hair 0.800 0.900 reached 2019", "tusk 1.500 1.600 expected 2033 earliest 2033"]

    (date, depth) = each(("2020-09-01", "0.201"), ("2023-07-01", "0.501"))
    probe(date, depth)
    expect listing("FORECAST yana")[2] == "tusk 1.500 1.600 expected 2033 earliest 2033 or-sooner"
  })
}

test "a probe that's no deeper than the sensors' depth adds no doubt, even if it's beyond the line" {
  with_server(() => {
    install("0 1 2 3", ["tusk 1.5 1.6"])
    for i, top in [2, 3, 2] { report_year(2020 + i, top, "{top - 10} -12 -12") }
    probe("2021-09-01", "0.3")
    expect listing("FORECAST yana")[1] == "tusk 1.500 1.600 not-approaching"
    probe("2021-09-01", "0.301")
    expect listing("FORECAST yana")[1] == "tusk 1.500 1.600 unknown"
  })
}

test "a flat trend isn't safe while the probes' deepens" {
  with_server(() => {
    install("0 1 2 3", ["hair 0.35 0.36", "tusk 1.5 1.6"])
    for year in 2020..=2022 { report_year(year, 4, "-6 -12 -12") }
    probe_yearly(["0.2", "0.25", "0.3"])
    hair = "hair 0.350 0.360 reached 2020"
    expect listing("FORECAST yana") == ["trend 0.0000 3", hair, "tusk 1.500 1.600 unknown"]
    expect listing("FORECAST yana probes")
      == ["trend 0.0500 3", hair, "tusk 1.500 1.600 expected 2046 earliest 2046"]

    probe_yearly(["0.3", "0.3", "0.3"])
    for request in both_forecasts {
      expect listing(request) == ["trend 0.0000 3", hair, "tusk 1.500 1.600 not-approaching"]
    }
  })
}

// ## The probes' own forecast

test "the probes' flat trend isn't safe while the sensors' deepens" {
  with_server(() => {
    install("0 1 2 3", ["tusk 1.5 1.6"])
    report_usual_years()
    probe_yearly(["0.2", "0.2", "0.2"])
    expect listing("FORECAST yana probes") == ["trend 0.0000 3", "tusk 1.500 1.600 unknown"]
  })
}

test "in a year with no exact probe, the last thawed sensor is a minimum for the probes' trend" {
  with_server(() => {
    install("0 1 2 3", ["tusk 1.5 1.6"])
    report_usual_years()
    report_on(days_of(2023), date => "{seasonal(date, "4 4", "-10 -6")} -12 -12")
    probe_yearly(["0.15", "0.25", "0.35"])
    probe("2023-09-01", each("-", "0.45"))  // The rod wasn't used, or it hit a stone.
    expect listing("FORECAST yana probes")
      == ["trend 0.1000 3", "tusk 1.500 1.600 expected 2034 earliest 2028 or-sooner"]

    probe("2023-09-01", ">=1.2")
    expect listing("FORECAST yana probes")[1]
      == "tusk 1.500 1.600 expected 2034 earliest 2026 or-sooner"
  })
}

test "the probes' trend is never rough or heaved, but a dead sensor's gap still warns" {
  with_server(() => {
    install_heaved(["calf 0.9 0.95", "tusk 1.5 1.6"])
    for i in 0..3 {
      report_summer(2013 + i, "1 - -1")
      probe("{2013 + i}-09-01", "0.{i + 2}")
    }

    expect listing("FORECAST yana")[0] == "trend 0.0000 3 rough heaved"
    expect listing("FORECAST yana probes") == [
      "trend 0.1000 3",
      "calf 0.900 0.950 expected 2020 earliest 2020 or-sooner",
      "tusk 1.500 1.600 expected 2026 earliest 2026",
    ]
  })
}
