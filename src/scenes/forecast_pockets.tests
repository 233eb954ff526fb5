// FORECAST, when a pocket closes on a mark.
import server/scenarios
import ../main { with_server }
import ./helpers {
  ask, both_forecasts, days_of, install, late_warming, listing, probe_yearly, report, report_days,
  report_on, report_year, seasonal,
}

with scenarios

// ## A side's line

test "a pocket that closes on a mark gets a year from three summers, and a warning from fewer" {
  with_server(() => {
    install("0 1 2 3 4", ["calf 3.7 3.8", "tusk 2.1 2.2"])
    for i in 0..2 {
      report_year(2020 + i, 4, "-4 {i - 8} {i + 2} -4")
      expect listing("FORECAST yana") == [
        "trend unknown",
        "calf 3.700 3.800 unknown pocket-reaches unknown",
        "tusk 2.100 2.200 unknown pocket-reaches unknown",
      ]
    }

    report_year(2022, 4, "-4 -6 4 -4")
    expect listing("FORECAST yana") == [
      "trend 0.0000 3",
      "calf 3.700 3.800 unknown pocket-reaches 2025",
      "tusk 2.100 2.200 unknown pocket-reaches 2026",
    ]
  })
}

test "a pocket that shrinks isn't approaching" {
  with_server(() => {
    install("0 1 2 3 4", ["calf 3.7 3.8", "tusk 2.1 2.2"])
    for i in 0..3 { report_year(2020 + i, 4, "-4 {-6 - i} {4 - i} -4") }
    expect listing("FORECAST yana")
      == ["trend 0.0000 3", "calf 3.700 3.800 not-approaching", "tusk 2.100 2.200 not-approaching"]
  })
}

test "a pocket puts a forecast's years in doubt, unless it comes later than they do" {
  with_server(() => {
    install("0 1 2 3 4", ["hair 0.8 0.9", "tusk 2.1 2.2"])
    for i in 0..3 { report_year(2020 + i, i + 2, "{i - 8} {i - 8} {i + 2} -4") }
    expect listing("FORECAST yana") == [
      "trend 0.1000 3",
      "hair 0.800 0.900 expected 2026 earliest 2026 pocket-reaches 2039",
      "tusk 2.100 2.200 expected 2039 earliest 2039 or-sooner pocket-reaches 2026",
    ]

    for mark in ["hair 1.4 1.5", "tusk 1.5 1.5"] { expect ask("MARK yana {mark}") == "OK 0" }
    expect listing("FORECAST yana")[1..] == [
      "hair 1.400 1.500 expected 2032 earliest 2032 pocket-reaches 2033",
      "tusk 1.500 1.500 expected 2033 earliest 2033 or-sooner pocket-reaches 2033",
    ]
  })
}

test "a pocket that stays near a mark doesn't hide one that closes from the other side" {
  with_server(() => {
    install("0 1 2 3 4 5", ["tusk 2.9 3"])
    for i in 0..3 { report_year(2020 + i, 4, "-4 4 -1 {i - 8} {i + 2}") }
    expect listing("LAYERS yana")[2..]
      == ["pocket 1.500 2.800", "frozen 2.800 4.600", "pocket 4.600 >=5.000"]
    expect listing("FORECAST yana")
      == ["trend 0.0000 3", "tusk 2.900 3.000 unknown pocket-reaches 2038"]
  })
}

test "a pocket that closes from the farther side gets its own year" {
  with_server(() => {
    install("0 1 2 3 4 5", ["tusk 2.7 2.8"])
    for i, lower in [2, 4, 8] { report_year(2020 + i, i + 2, "{i - 8} 4 -4 {lower} -4") }
    expect listing("FORECAST yana")[1]
      == "tusk 2.700 2.800 expected 2045 earliest 2045 or-sooner pocket-reaches 2026"
  })
}

test "a new pocket on one side adds or-sooner, though the other side's year is later" {
  with_server(() => {
    install("0 1 2 3 4 5", ["tusk 2.7 2.8"])
    for i, lower in ["4", "4.1", "4.2"] { report_year(2020 + i, i + 2, "{i - 8} -4 -4 {lower} -4") }
    years = "tusk 2.700 2.800 expected 2045 earliest 2045"
    expect listing("FORECAST yana")[1] == "{years} pocket-reaches 2137"

    expect report("2022-08-01T12:00:00Z - - 1 - - -") == "ACK 1"
    expect listing("FORECAST yana")[1] == "{years} or-sooner pocket-reaches 2137"
  })
}

test "a pocket warns in the probes' forecast too, against that forecast's own year" {
  with_server(() => {
    install("0 1 2 3 4", ["hair 0.8 0.9"])
    for i in 0..3 { report_year(2020 + i, i + 2, "{i - 8} {i - 8} {i + 2} -4") }
    probe_yearly(["0.2", "0.22", "0.24"])
    expect both_forecasts.map(request => listing(request)[1]) == [
      "hair 0.800 0.900 expected 2026 earliest 2026 pocket-reaches 2039",
      "hair 0.800 0.900 expected 2050 earliest 2050 or-sooner pocket-reaches 2039",
    ]
  })
}

// ## A sensor's line

// Sensors go down to 5 m. The one at 4 m is in a pocket, and from the year `first_outage` on it's
// silent on November 1 to 11.
fn report_outages(tops: [Str], at_3_m: [Int], at_4_m: [Int], first_outage: Int) {
  install("0 1 2 3 4 5", ["tusk 2.5 2.6"])
  for i, top in tops {
    report_on(days_of(2020 + i), date => {
      is_out = date.year >= first_outage and date.month == 11 and date.day <= 11
      pocket = if is_out { "-" } else { "{at_4_m[i]}" }
      "{seasonal(date, top)} -8 -8 {at_3_m[i]} {pocket} -4"
    })
  }
}

const steady_tops: [Str; 6] = ["2"; 6]

test "short outages in the recent summers don't hide a closing pocket" {
  with_server(() => {
    (at_3_m, at_4_m, expected) = each(
      ([-9, -9, -9, -7, -5, -3], [1, 1, 1, 3, 5, 7], "unknown pocket-reaches 2032"),
      ([-9; 6], [1; 6], "not-approaching"),
    )

    report_outages(steady_tops, at_3_m, at_4_m, first_outage: 2023)
    expect listing("FORECAST yana") == ["trend 0.0000 6", "tusk 2.500 2.600 {expected}"]
  })
}

test "a pocket that was never watched all summer still gets its year" {
  with_server(() => {
    (tops, trend, expected) = each(
      (steady_tops, "0.0000", "unknown"),
      (["2", "2.1", "2.2", "2.3", "2.4", "2.5"], "0.0076", "expected 2323 earliest 2323 or-sooner"),
    )

    report_outages(tops, [-9, -8, -7, -6, -5, -4], [1, 2, 3, 4, 5, 6], first_outage: 2020)
    tusk = "tusk 2.500 2.600"
    expect listing("FORECAST yana") == ["trend {trend} 6", "{tusk} {expected} pocket-reaches 2033"]
    expect listing("FORECAST yana probes")
      == ["trend unknown", "{tusk} unknown pocket-reaches 2033"]

    // A sensor's line needs three summers, and gives no warning with fewer.
    expect listing("FORECAST yana since 2023")[1].ends_with(" pocket-reaches 2033")
    expect listing("FORECAST yana since 2024")[1] == "{tusk} unknown"
  })
}

test "a nearer pocket doesn't hide a closing one, whether it freezes or stays" {
  with_server(() => {
    install("0 1 2 3 4 5 6", ["tusk 2.1 2.2"])
    later = each(-4, 2)
    for i, at_5_m in [1, 1, 2, 3, 4, 5] {
      report_year(2020 + i, 2, "-8 -8 {if i == 0 { 2 } else { later }} {at_5_m - 10} {at_5_m} -4")
    }

    expect listing("FORECAST yana")
      == ["trend 0.0000 6", "tusk 2.100 2.200 unknown pocket-reaches 2053"]
    expect listing("FORECAST yana since 2021")[1] == "tusk 2.100 2.200 unknown pocket-reaches 2048"
  })
}

test "a sensor's line counts a summer in which its pocket's bottom is only a minimum" {
  with_server(() => {
    install("0 1 2 3 4", ["tusk 6.5 6.6"], on: "2020-01-01")
    for i, deepest in ["- -", "1 -", "1 1"] { report_year(2020 + i, 2, "-8 1 {deepest}") }
    expect listing("FORECAST yana")
      == ["trend 0.0000 3", "tusk 6.500 6.600 unknown pocket-reaches 2025"]
  })
}

test "a sensor's line goes on through a lift" {
  with_server(() => {
    install("0.5 1 2 3 4 5", ["tusk 2.5 2.6"])
    for year in 2020..=2022 {
      report_days("{year}-07-01", "{year}-11-30", "2 -8 -8 -9 1 -4")
    }

    for i in 1..=2 { expect ask("LIFT yana {2020 + i} 0.{i}") == "OK 0" }
    expect listing("FORECAST yana")[1] == "tusk 2.500 2.600 unknown pocket-reaches 2033"
  })
}

// ## A pocket that closed before the chosen year

test "a pocket is followed from the chosen year" {
  with_server(() => {
    install("0 1 2 3 4 5", ["tusk 2.7 2.8"])
    for i, top in late_warming {
      report_year(2020 + i, top, "{top - 10} -12 {top - 10} {top} -4")
    }

    expect listing("FORECAST yana")[1]
      == "tusk 2.700 2.800 expected 2061 earliest 2060 or-sooner pocket-reaches 2037"
    expect listing("FORECAST yana since 2022")[1]
      == "tusk 2.700 2.800 expected 2047 earliest 2047 or-sooner pocket-reaches 2032"
  })
}

test "a pocket that closed before the chosen year is only dismissed by measuring it again" {
  with_server(() => {
    install("0 1 2 3 4 5", ["calf 4.9 5", "tusk 2.1 2.2"])
    for i, top in [2, 3, 4, 4, 4, 4] { report_year(2020 + i, 4, "-4 -9 {top - 10} {top} -4") }
    expect listing("FORECAST yana")[1..].all(line => line.contains(" unknown pocket-reaches 20"))
    expect listing("FORECAST yana since 2023")
      == ["trend 0.0000 3", "calf 4.900 5.000 not-approaching", "tusk 2.100 2.200 not-approaching"]

    expect ask("RETIRE yana 5 2023-01-01") == "OK 0"
    expect listing("FORECAST yana since 2023")
      == ["trend 0.0000 3", "calf 4.900 5.000 unknown", "tusk 2.100 2.200 unknown"]
  })
}

test "a pocket that's gone by the chosen year is left out, unless it was closing on a safe mark" {
  with_server(() => {
    install("0 1 2 3 4", ["tusk 2.1 2.2"])
    (pocket, tops, expected) = each(
      ([2, 3, 4], [2, 3, 4], "expected 2042 earliest 2042"),
      ([4, 3, 2], [2, 2, 2], "not-approaching"),
      ([2, 3, 4], [2, 2, 2], "unknown"),
    )

    for i, warmth in pocket { report_year(2020 + i, 2, "-8 {warmth - 10} {warmth} -4") }
    for i, top in tops { report_year(2023 + i, top, "{top - 10} -12 -12 -12") }
    expect listing("FORECAST yana since 2023")[1] == "tusk 2.100 2.200 {expected}"
  })
}

test "a sensor's line that closed before the chosen year stands until a kept summer counts" {
  with_server(() => {
    report_outages(steady_tops, [-9, -8, -7, -7, -7, -7], [1, 2, 3, 3, 3, 3], first_outage: 2020)
    expect listing("FORECAST yana since 2023") == ["trend 0.0000 3", "tusk 2.500 2.600 unknown"]

    for year in 2023..=2025 {
      expect report("{year}-11-05T12:00:00Z -10 -8 -8 -7 3 -4") == "ACK 1"
    }

    expect listing("FORECAST yana since 2023")[1] == "tusk 2.500 2.600 not-approaching"
  })
}
