// FORECAST, when thaw may have gone where no sensor could see it.
import server/scenarios
import ../main { with_server }
import ./helpers {
  ask, days_of, install, late_warming, listing, probe_yearly, report, report_days,
  report_late_warming, report_on, report_summer, report_winter, report_year,
}

with scenarios

// ## Gaps in the string

// Three summers in which thaw ends well above the second sensor, with a flat or a deepening trend.
fn report_calm_summers(is_deepening: Bool, deepest: Str = "-9") {
  for i in 1..=3 {
    top = if is_deepening { i } else { 1 }
    report_summer(2010 + i, "{top} {top - 10} -9 {deepest}")
  }
}

// Says whether each mark's forecast owns up to thaw that may be out of sight.
fn warnings() -> List<Bool> {
  ask("FORECAST yana").lines()[2..].map(it => it.ends_with("or-sooner") or it.ends_with("unknown"))
}

test "a sensor that dies while it's frozen doesn't make a marked layer look safe" {
  with_server(() => {
    install("0 1 2 3", ["calf 1 1.1", "tusk 2.9 3"])
    is_deepening = each(true, false)
    for i in 1..=3 {
      top = if is_deepening { i } else { 1 }
      report_summer(2010 + i, "{top} {top - 10} -9 -9")
    }

    report_days("2014-07-01", "2014-07-31", "1 -9 -9 -9", 10)
    report_days("2014-08-01", "2014-12-31", "9 - 1 -9", 10)
    expect ask("LAYERS yana").contains("thawed 0.000 2.100")

    // At the sensors' warmest, that thaw is a pocket above the tusk.
    expect ask("FORECAST yana").lines()[2..]
      == if is_deepening {
        [
          "calf 1.000 1.100 expected 2020 earliest 2020 or-sooner",
          "tusk 2.900 3.000 expected 2039 earliest 2039 or-sooner pocket-reaches unknown",
        ]
      } else {
        ["calf 1.000 1.100 unknown", "tusk 2.900 3.000 unknown pocket-reaches unknown"]
      }
  })
}

test "a mark under a pocket whose bottom is only a minimum isn't made to look safe" {
  with_server(() => {
    install("0 1 2 3", ["calf 1.5 1.6", "tusk 3.05 3.2"])
    report_calm_summers(each(true, false), deepest: "2")
    expect ask("LAYERS yana").ends_with("pocket 2.818 >=3.000")
    expect warnings() == [false, true]
  })
}

test "thaw that passed every sensor before the trend began isn't forgotten" {
  with_server(() => {
    install("0 1 2 3", ["tusk 3.05 3.2"])
    report_calm_summers(each(true, false))
    expect warnings() == [false]
    report_summer(2010, "9 8 7 6")
    expect warnings() == [true]
  })
}

test "a mark that's shown thawed once its sensor has died isn't made to look safe" {
  with_server(() => {
    install("0 1 2 3", ["calf 1.1 1.2", "tusk 2.9 3"])
    report_calm_summers(each(true, false))
    (opens, dies, closes) = each(("01-01", "01-31", "06-30"), ("07-01", "07-31", "12-31"))
    report_days("2014-{opens}", "2014-{opens}", "1 -9 -9 -9")
    expect warnings() == [false, false]

    report_days("2014-{dies}", "2014-{closes}", "9 - -3 -9", 10)
    expect ask("LAYERS yana").contains("thawed 0.000 1.500")
    expect warnings() == [true, false]
  })
}

test "June's thaw under a mark isn't ignored because the sensors above it are dead" {
  with_server(() => {
    install("0 1 2 3", ["calf 0.5 0.6"])
    report_calm_summers(each(true, false))
    expect report("2014-06-30T00:00:00Z - 1 -9 -9") == "ACK 1"
    expect warnings() == [true]
  })
}

test "a sensor that's dead all winter leaves a gap beside that winter's thaw" {
  with_server(() => {
    install("0 1 2 3", ["calf 1.1 1.2", "tusk 2.9 3"])
    report_calm_summers(each(true, false))
    report_winter(2012, "-1 - -9 -9")
    expect warnings() == [false, false]
    report_winter(2013, "1 - -9 -9")
    expect warnings() == [true, false]
  })
}

// ## Blind summers

// As `report_late_warming`, but the top sensor gives nothing in the `silent` years.
fn report_warming_without_top(silent: [Int]) {
  for i, top in late_warming {
    others = "{top - 10} -12 -12"
    if silent.has(2020 + i) {
      report_on(days_of(2020 + i), _ => "- {others}")
    } else {
      report_year(2020 + i, top, others)
    }
  }
}

test "a mark isn't made safe by lifting the top sensor out of the ground, or by its death" {
  with_server(() => {
    install("0 1 2 3", ["tusk 1.5 1.6"])
    lift = each("0.01", "10", "-")
    report_warming_without_top(if lift == "-" { [2023, 2024, 2025] } else { [] })
    expect ask("LIFT yana 2023 {lift}") == "OK 0"
    expect listing("FORECAST yana") == ["trend 0.0000 3", "tusk 1.500 1.600 unknown"]
  })
}

test "a blind summer after the trend's last exact year adds or-sooner" {
  with_server(() => {
    install("0 1 2 3", ["tusk 1.5 1.6"])
    report_late_warming()
    expect ask("LIFT yana 2025 0.01") == "OK 0"
    expect listing("FORECAST yana")
      == ["trend 0.0500 5", "tusk 1.500 1.600 expected 2047 earliest 2046 or-sooner"]
  })
}

test "a blind summer adds nothing once a later one is exact" {
  with_server(() => {
    install("0 1 2 3", ["tusk 1.5 1.6"])
    report_warming_without_top([2021])
    expect listing("FORECAST yana")
      == ["trend 0.0622 5", "tusk 1.500 1.600 expected 2042 earliest 2041"]
  })
}

test "a blind summer with an exact probe adds nothing to the probes' forecast" {
  with_server(() => {
    install("0 1 2 3", ["tusk 1.5 1.6"])
    report_late_warming()
    expect ask("LIFT yana 2023 0.01") == "OK 0"
    probe_yearly(["0.15", "0.15", "0.15", "0.25", "0.35", "0.45"])
    expect listing("FORECAST yana probes")
      == ["trend 0.0629 6", "tusk 1.500 1.600 expected 2043 earliest 2042"]
  })
}

test "a summer is blind only if it has a reading, and none from the top sensor" {
  with_server(() => {
    install("0 1 2 3", ["tusk 1.5 1.6"])
    for year in 2020..=2022 { report_year(year, 2, "-8 -12 -12") }
    safe = "tusk 1.500 1.600 not-approaching"
    expect report("2023-06-30T23:59:59Z - - - -") == "ACK 1"
    expect listing("FORECAST yana")[1] == safe
    expect report("2023-07-01T00:00:00Z {each("- - - -", "85 0 -12 -12")}") == "ACK 1"
    expect listing("FORECAST yana")[1] == "tusk 1.500 1.600 unknown"
    expect report("2023-07-01T01:00:00Z -1 -8 -12 -12") == "ACK 1"
    expect listing("FORECAST yana")[1] == safe
  })
}
