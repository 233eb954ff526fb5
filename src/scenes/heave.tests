// HEAVE, and the `heaved` warning in the other reports.
import server/scenarios
import ../main { with_server }
import ./helpers { ask, days, days_of, install, listing, report, report_summer, report_waves }

with scenarios

test "heave is detected, and taints the years that follow until the string is measured" {
  with_server(() => {
    install("0 0.3 1")
    for (year, lower_wave) in [(2011, 1), (2012, 1), (2013, 2), (2015, 2)] {
      report_waves(days("{year}-07-10", "{year}-07-30"), "2 1 -1", "10 {1 + lower_wave} -1")
    }

    report_summer(2014, "9 3 -1")
    expect listing("HEAVE yana") == [
      "2011 baseline",
      "2012 steady within 0.075",
      "2013 lifted 0.100",
      "2014 unknown",
      "2015 lifted 0.100",
    ]
    expect ask("THAW yana").lines()[2..5]
      == ["2012 >=0.300", "2013 >=0.300 heaved", "2014 0.825 heaved"]
    expect ask("FORECAST yana") == "OK 1\ntrend unknown heaved"

    expect ask("LIFT yana 2014 0.1") == "OK 0"
    expect ask("HEAVE yana").ends_with("2013 lifted 0.100\n2014 unknown\n2015 baseline")
    expect ask("THAW yana").ends_with("2013 >=0.300 heaved\n2014 0.725\n2015 >=0.200")
  })
}

test "repeating the last lift clears a false alarm" {
  with_server(() => {
    install("0 0.2 1", on: "2020-01-01")
    for i, at_noon in [4, 6] {
      report_waves(days_of(2020 + i), "2 2 -4", "10 {at_noon} -4", cold: "-10 -10 -4")
    }

    expect ask("LIFT yana 2020 0") == "OK 0"
    expect listing("HEAVE yana") == ["2020 baseline", "2021 lifted 0.100"]
    expect listing("THAW yana") == ["2020 0.600", "2021 0.680 heaved"]

    expect ask("LIFT yana 2021 0") == "OK 0"
    expect listing("HEAVE yana") == ["2020 baseline", "2021 baseline"]
    expect listing("THAW yana") == ["2020 0.600", "2021 0.680"]
  })
}

test "HEAVE says how large a lift could go unseen, and when one is only a minimum" {
  with_server(() => {
    (upper_two, expected) = each(
      ("0 0.2", ["2021 steady within 0.050", "2022 lifted 0.100", "2023 lifted >=0.200"]),
      ("0.2 0.4", ["2021 steady within 0.250", "2022 lifted 0.300", "2023 lifted >=0.400"]),
    )

    install("{upper_two} 1 2")
    for i, at_noon in [4, 4, 6, 10] {
      report_waves(days_of(2020 + i), "2 2 -4 -8", "10 {at_noon} -4 -8")
    }

    expect listing("HEAVE yana") == ["2020 baseline", expected[0], expected[1], expected[2]]
  })
}

test "a heaved year still reaches a mark and counts in the trend, which warns of it after a LIFT" {
  with_server(() => {
    install("0 0.2 1 2", ["tusk 1.2 1.3"])
    for year in 2020..=2022 { report_waves(days_of(year), "2 2 -4 -8", "10 4 -4 -8") }
    report_waves(days_of(2023), "2 2 4 -4", "10 6 4 -4")
    expect ask("LIFT yana 2024 0.1") == "OK 0"
    expect report("2024-01-01T00:00:00Z -10 -10 -10 -10") == "ACK 1"
    expect listing("FORECAST yana") == ["trend 0.2700 4 heaved", "tusk 1.200 1.300 reached 2023"]
  })
}
