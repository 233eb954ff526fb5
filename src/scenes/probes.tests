// PROBE, and a year's probed depth in THAW.
import tasks
import time
import server/scenarios { move_clock, power_loss, start }
import ../main { token, with_server }
import ./helpers {
  ask, both_forecasts, days, days_of, install, install_heaved, listing, probe, probe_yearly,
  report_on, report_summer, report_usual_years, report_winter, report_year, seasonal, send,
}

with scenarios

// ## Entering probes

fn probe_lines() -> List<Text> {
  listing("DESCRIBE yana").filter(it => it.starts_with("probe"))
}

fn set_clock(at: Str) {
  move_clock((time.parse(at) else panic("that's a time")) - Clock.now())
}

test "probes are listed last and by date, can be replaced or removed, and survive a restart" {
  with_server(() => {
    install("0 1")
    for date in ["2022-12-31", "2020-09-01", "2021-09-01", "2020-07-01"] { probe(date, "0.5") }
    probe("2021-09-01", ">=1.25")
    probe("2020-09-01", "-")
    expect ask("LIFT yana 2021 0.1") == "OK 0"
    power_loss()
    start([])
    expect listing("DESCRIBE yana")[4..] == [
      "lift 2021 0.100",
      "probe 2020-07-01 0.500",
      "probe 2021-09-01 >=1.250",
      "probe 2022-12-31 0.500",
    ]
  })
}

test "a probe that's out of range is rejected, and removing one that isn't there does nothing" {
  with_server(() => {
    install("0 1 2 3", on: "2020-01-01")
    for date in ["2021-06-30", "2021-01-01", "2019-09-01", "9999-09-01", "2021-09-31"] {
      for depth in ["0.5", "-"] { expect ask("PROBE yana {date} {depth}") == "ERR bad" }
    }

    for depth in ["0", ">=0", "-0.5", ">=", ">=-", ">=>=1", ">1", "0.0005", "1000.001"] {
      expect ask("PROBE yana 2021-09-01 {depth}") == "ERR bad"
    }

    for depth in ["0.5", "-"] { expect ask("PROBE lena 2021-09-01 {depth}") == "ERR missing" }
    for depth in ["", ">= 1"] { expect ask("PROBE yana 2021-09-01 {depth}") == "ERR args" }
    probe("2021-09-01", "-")
    expect probe_lines().is_empty()
  })
}

test "a probe is dated from the installation through tomorrow, and can always be removed" {
  with_server(() => {
    install("0 1", on: "2020-09-01")
    set_clock(each("2020-09-10T00:00:00Z", "2020-09-10T23:50:00Z"))
    for date in ["2020-08-31", "2020-09-12"] { expect ask("PROBE yana {date} 1") == "ERR bad" }
    for date in ["2020-09-01", "2020-09-11"] { probe(date, "1") }

    set_clock("2020-09-05T00:00:00Z")
    probe("2020-09-11", "-")
    expect probe_lines() == ["probe 2020-09-01 1.000"]
  })
}

test "an INSTALL drops probes only if it describes the string differently" {
  with_server(() => {
    install("0 1")
    probe("2021-09-01", "0.5")
    install("0 1")
    expect probe_lines() == ["probe 2021-09-01 0.500"]
    install("0 2")
    expect probe_lines().is_empty()
  })
}

test "researchers who enter probes at once lose none of them" {
  with_server(() => {
    install("0 1")
    for i in 0..3 { expect send("researcher-{i}", "AUTH {token}\n") == "OK 0" }
    replies = simulate(only: [], () => {
      tasks.map_index(3, i => send("researcher-{i}", "PROBE yana {2020 + i}-09-01 {i + 1}\n"))
    })

    expect replies == ["OK 0", "OK 0", "OK 0"]
    expect probe_lines() == List.filled_by(3, i => "probe {2020 + i}-09-01 {i + 1}.000")
  })
}

// ## A year's probed depth

test "probes settle the years in which the logger missed the end of December" {
  with_server(() => {
    install("0 1 2 3", ["tusk 1.5 1.6"])
    for i in 0..3 {
      dates = days("{2020 + i}-01-01", "{2020 + i}-12-15")
      report_on(dates, date => "{seasonal(date, "{i + 2}")} {i - 8} -12 -12")
    }

    probe_yearly(["0.15", "0.31", "0.35"])
    if each(false, true) {
      power_loss()
      start([])
    }

    expect listing("THAW yana")
      == ["2020 >=0.000 probed 0.150", "2021 >=0.000 probed 0.310", "2022 >=0.000 probed 0.350"]
    expect listing("FORECAST yana") == ["trend unknown", "tusk 1.500 1.600 unknown"]
    expect listing("FORECAST yana probes")
      == ["trend 0.1000 3", "tusk 1.500 1.600 expected 2034 earliest 2033"]
  })
}

test "a probe is a minimum if it's out of season, below the sensors or without them, or ran out" {
  with_server(() => {
    install("0 1 2 3", ["tusk 1.5 1.6"])
    report_usual_years()
    probe("2020-08-14", "0.15")
    for date in ["2021-08-15", "2021-10-01"] { probe(date, "0.25") }
    probe("2022-09-30", "3.001")
    probe("2023-09-01", "0.5")
    expect listing("THAW yana") == [
      "2020 0.200 probed >=0.150",
      "2021 0.300 probed 0.250",
      "2022 0.400 probed >=3.001",
      "2023 unknown probed >=0.500",
    ]
    for request in both_forecasts {
      expect listing(request)[1] == "tusk 1.500 1.600 reached 2022"
    }

    probe("2022-09-30", "3")
    expect listing("THAW yana")[2] == "2022 0.400 probed 3.000"
    probe("2022-09-30", ">=3")
    expect listing("THAW yana")[2] == "2022 0.400 probed >=3.000"
    expect ask("DESCRIBE yana").ends_with("\nprobe 2022-09-30 >=3.000\nprobe 2023-09-01 0.500")

    // The deepest wins, even over an exact one.
    probe("2021-10-01", "0.251")
    expect listing("THAW yana")[1] == "2021 0.300 probed >=0.251"
  })
}

test "a probe that stops short of a thawed sensor is a minimum, by the sensor's lifted depth" {
  with_server(() => {
    install("0 1 2 3", ["tusk 1.5 1.6"])
    for i in 0..2 { report_year(2020 + i, i + 2, "{i - 8} -12 -12") }
    report_on(days_of(2022), date => "{seasonal(date, "4 4", "-10 -6")} -12 -12")
    probe("2022-09-01", "0.95")
    expect listing("THAW yana")[2..] == ["2022 1.250 probed >=0.950"]
    expect ask("LIFT yana 2022 0.1") == "OK 0"
    expect listing("THAW yana")[2..] == ["2022 1.150 probed 0.950"]
  })
}

test "a probe that meets frost at the deepest working sensor is exact, even if that sensor thawed" {
  with_server(() => {
    install("0 1 2 3")
    report_summer(2011, "9 3 2 1")
    probe("2011-09-01", "3")
    expect listing("THAW yana") == ["2011 >=3.000 probed 3.000"]
  })
}

test "a probe is judged without retired sensors or pockets" {
  with_server(() => {
    install("0 1 2 3")
    report_summer(2011, "9 1 -1 1")
    probe("2011-09-01", "1")
    expect listing("THAW yana") == ["2011 1.500 probed 1.000"]
    probe("2011-09-01", "2.5")
    expect ask("RETIRE yana 4 2011-07-01") == "OK 0"
    expect listing("THAW yana") == ["2011 1.500 probed >=2.500"]
    probe("2011-09-01", "0.9")
    expect ask("RETIRE yana 2 2011-07-01") == "OK 0"
    expect listing("THAW yana") == ["2011 1.800 rough 0.000 2.000 probed 0.900"]
  })
}

test "probed comes before heaved, and the other reports take no notice of probes" {
  with_server(() => {
    install_heaved()
    report_winter(2013, "-9 -9 -9")
    report_summer(2014, "1 - -1")
    others = ["LAYERS yana", "WINTERS yana", "PAUSES yana 2014", "HEAVE yana"]
    before = others.map(request => ask(request))

    for year in [2016, 2010, 2013, 2014] { probe("{year}-09-01", "0.4") }
    expect listing("THAW yana") == [
      "2010 unknown probed >=0.400",
      "2011 >=0.300",
      "2012 >=0.300 heaved",
      "2013 unknown probed >=0.400",
      "2014 0.500 rough 0.000 1.000 probed 0.400 heaved",
      "2016 unknown probed >=0.400",
    ]
    expect others.map(request => ask(request)) == before
  })
}
