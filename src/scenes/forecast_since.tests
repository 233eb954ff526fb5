// Both forecasts since a chosen year. forecast_pockets.tests has those with a closing pocket.
import server/scenarios
import ../main { with_server }
import ./helpers {
  ask, both_forecasts, days_of, install, install_heaved, late_warming, listing, probe, probe_yearly,
  report_late_warming, report_on, report_summer, report_year, seasonal,
}

with scenarios

// ## What is left out

const tusk_in_2035 = "tusk 1.500 1.600 expected 2035 earliest 2035"

test "a forecast starts from the chosen year, which may be before the record or after it" {
  with_server(() => {
    install("0 1 2 3", ["tusk 1.5 1.6"])
    report_late_warming()
    expect listing("FORECAST yana since 2022") == ["trend 0.1000 4", tusk_in_2035]
    expect listing("FORECAST yana since 2023") == ["trend 0.1000 3", tusk_in_2035]
    for year in [2024, 2030, 9999] {
      expect listing("FORECAST yana since {year}") == ["trend unknown", "tusk 1.500 1.600 unknown"]
    }

    for ending in [" since 2020", " since 1990", " since 0", ""] {
      expect listing("FORECAST yana{ending}")
        == ["trend 0.0629 6", "tusk 1.500 1.600 expected 2042 earliest 2041"]
    }
  })
}

test "the probes' forecast starts from the chosen year too" {
  with_server(() => {
    install("0 1 2 3", ["tusk 1.5 1.6"])
    report_late_warming()
    probe_yearly(["0.15", "0.15", "0.15", "0.25", "0.35", "0.45"])
    expect listing("FORECAST yana probes")
      == ["trend 0.0629 6", "tusk 1.500 1.600 expected 2043 earliest 2042"]
    expect listing("FORECAST yana probes since 2022")
      == ["trend 0.1000 4", "tusk 1.500 1.600 expected 2036 earliest 2036"]
  })
}

test "a probe from before the chosen year isn't a minimum" {
  with_server(() => {
    install("0 1 2 3", ["tusk 1.5 1.6"])
    report_late_warming()
    probe("2021-09-01", "0.9")
    expect listing("FORECAST yana since 2021")
      == ["trend 0.0800 5", "tusk 1.500 1.600 expected 2038 earliest 2029 or-sooner"]
    expect listing("FORECAST yana since 2022") == ["trend 0.1000 4", tusk_in_2035]
  })
}

test "an outage from before the chosen year adds no doubt" {
  with_server(() => {
    install("0 1 2 3", ["tusk 1.5 1.6"])
    for i, top in late_warming {
      if i != 1 { report_year(2020 + i, top, "{top - 10} -12 -12") }
    }

    report_on(days_of(2021), date => {
      second = if date.month == 8 and date.day <= 12 { "-" } else { "-8" }
      "{seasonal(date, "2")} {second} -12 -12"
    })

    expect listing("FORECAST yana since 2021") == ["trend 0.1000 4", "{tusk_in_2035} or-sooner"]
    expect listing("FORECAST yana since 2022") == ["trend 0.1000 4", tusk_in_2035]
  })
}

// ## What carries over

test "an earlier retirement or lift still applies to the years that are kept" {
  with_server(() => {
    install("0 1 2 3", ["tusk 1.5 1.6"])
    report_late_warming()
    expect ask("RETIRE yana 2 2020-01-01 2022-12-31") == "OK 0"
    expect listing("FORECAST yana since 2022")
      == ["trend 0.0742 4 rough", "tusk 1.500 1.600 expected 2039 earliest 2039 or-sooner"]
    expect listing("FORECAST yana since 2023") == ["trend 0.1000 3", tusk_in_2035]

    // That takes the top sensor out of the ground, and no other thaws.
    expect ask("LIFT yana 2021 0.1") == "OK 0"
    expect listing("FORECAST yana since 2023") == ["trend unknown", "tusk 1.500 1.600 unknown"]
  })
}

test "a trend is heaved just when a year that's kept is, however early the heave was found" {
  with_server(() => {
    install_heaved()
    for year in 2013..=2015 { report_summer(year, "2 1 -1") }
    expect listing("FORECAST yana since 2013") == ["trend 0.0000 3 heaved"]

    expect ask("LIFT yana 2013 0.1") == "OK 0"
    expect listing("FORECAST yana since 2012") == ["trend 0.0000 3 heaved"]
    expect listing("FORECAST yana since 2013") == ["trend 0.0000 3"]
  })
}

test "a year after the latest reading isn't heaved, though it has a probe" {
  with_server(() => {
    install_heaved()
    probe("2013-09-01", "0.4")
    expect listing("FORECAST yana since 2012") == ["trend unknown heaved"]
    expect listing("FORECAST yana since 2013") == ["trend unknown"]
  })
}

test "thaw that's remembered from before the chosen year still counts in it" {
  with_server(() => {
    install("0 1 2 3", ["tusk 1.5 1.6"])
    report_year(2020, 2, "-8 1 -12")
    for year in 2021..=2023 { report_year(year, 2, "-8 -0.05 -12") }
    expect listing("FORECAST yana since 2021")
      == ["trend 0.0000 3", "tusk 1.500 1.600 not-approaching"]
    expect listing("FORECAST yana since 2022")[1]
      == "tusk 1.500 1.600 unknown pocket-reaches unknown"
    expect ask("MARK yana tusk 2 2") == "OK 0"
    expect listing("FORECAST yana since 2021")[1] == "tusk 2.000 2.000 reached 2020"
  })
}

// ## Marks that were reached earlier

test "a mark that was reached before the chosen year is never given time" {
  with_server(() => {
    install("0 1 2 3", ["tusk 1.5 1.6"])
    way = each("sensors", "probe", "pocket")
    match way {
      "sensors" => report_year(2020, 9, "6 -2 -12")
      "probe" => probe("2020-09-01", "1.5")
      else => report_year(2020, 2, "-1 9 -12")
    }

    for i, top in each([2, 3, 4], [2, 2, 2]) { report_year(2021 + i, top, "{top - 10} -12 -12") }
    for year in 2021..=2023 { probe("{year}-09-01", "0.2") }
    for request in both_forecasts {
      expect listing("{request} since 2021")[1] == "tusk 1.500 1.600 reached 2020"
      expect listing("{request} since 2022") == ["trend unknown", "tusk 1.500 1.600 reached 2020"]
    }

    probe("2023-09-01", "1.5")
    for request in both_forecasts {
      expect listing("{request} since 2021")[1] == "tusk 1.500 1.600 reached 2020"
    }
  })
}

test "a reached mark names the first year of all, whichever year is chosen" {
  with_server(() => {
    install("0 1 2 3", ["tusk 1.5 1.6"])
    report_late_warming()
    probe("2021-09-01", "1.55")
    tusk = "tusk 1.500 1.600 reached 2021"
    for ending in ["since 2024", "since 2030", "probes since 2022"] {
      expect listing("FORECAST yana {ending}") == ["trend unknown", tusk]
    }

    probe("2024-09-01", "1.55")
    expect listing("FORECAST yana since 2022") == ["trend 0.1000 4", tusk]
  })
}

test "a probe that casts doubt on the kept years doesn't hide that a mark was reached before" {
  with_server(() => {
    install("0 1 2 3", ["tusk 1.5 1.6"])
    report_year(2020, 9, "6 -2 -12")
    for year in 2021..=2023 { report_year(year, 2, "-8 -12 -12") }
    probe("2022-09-01", "0.9")
    expect listing("FORECAST yana since 2021")
      == ["trend 0.0000 3", "tusk 1.500 1.600 reached 2020"]
  })
}

test "a mark that was reached before the chosen year isn't given a pocket's year" {
  with_server(() => {
    install("0 1 2 3 4", ["tusk 2.1 2.2"])
    for i in 0..3 { report_year(2021 + i, -1, "-4 {i - 8} {i + 2} -4") }
    expect listing("FORECAST yana since 2021")
      == ["trend unknown", "tusk 2.100 2.200 unknown pocket-reaches 2027"]
    probe("2020-09-01", "2.1")
    expect listing("FORECAST yana since 2021") == ["trend unknown", "tusk 2.100 2.200 reached 2020"]
  })
}
