// WINTERS: whether the ground froze through.
import server/scenarios
import ../main { with_server }
import ./helpers {
  ask, days_of, install, listing, report, report_days, report_on, report_summer, report_winter,
}

with scenarios

test "ground that no longer freezes through is noticed, with the last winter in which it did" {
  with_server(() => {
    install("0 1 2 3")
    report_winter(2011, "-20 -5 -1 1")
    report_winter(2012, "-20 -1 -1 -1")
    report_winter(2013, "-3 1 -1 -1")
    report_winter(2014, "-3 1 -1 1")
    expect ask("WINTERS yana").lines() == [
      "OK 5",
      "2011 unfrozen 2.500 >=3.000 never-seen-frozen",
      "2012 frozen-through 0.000 3.000",
      "2013 unfrozen 0.750 1.500 last-froze 2012",
      "2014 unfrozen 0.750 1.500 last-froze 2012",
      "2014 unfrozen 2.500 >=3.000 last-froze 2013",
    ]
  })
}

test "ground that hasn't frozen yet raises no alarm until the winter is over" {
  with_server(() => {
    install("0 1 2")
    report_days("2012-01-01", "2012-03-31", "-3 1 -1", 10)
    expect ask("WINTERS yana") == "OK 1\n2012 unsure 0.000 2.000"
    report_days("2012-04-01", "2012-06-30", "-3 1 -1", 10)
    expect ask("WINTERS yana") == "OK 1\n2012 unfrozen 0.750 1.500 never-seen-frozen"
  })
}

test "thawed ground that sits near freezing all winter is a pocket, and hasn't frozen through" {
  with_server(() => {
    install("0 1 2 3 4")
    report_summer(2011, "9 1 1 -0.05 -1")
    report_winter(2012, "-20 0 -0.1 -0.05 -1")
    expect ask("WINTERS yana") == "OK 1\n2012 unfrozen 0.999 2.020 never-seen-frozen"
    expect ask("LAYERS yana")
      .ends_with("frozen 0.000 0.999\npocket 0.999 2.020\nfrozen 2.020 4.000")

    // Later days don't change what an earlier reading showed.
    report_days("2012-07-01", "2012-07-02", "-20 -1 -1 -1 -1")
    expect ask("LAYERS yana 2012-03-01T00:00:00Z").contains("pocket 0.999 2.020")
  })
}

// ## Thaw that a winter has to undo

test "a winter is unsure if barely thawed ground stalls near freezing, or its sensor falls silent" {
  with_server(() => {
    install("0 1 2")
    report_summer(2011, "9 0.1 -0.05")
    report_winter(2012, "-20 {each("-0.1", "-")} -0.05")
    expect ask("WINTERS yana") == "OK 1\n2012 unsure 0.000 2.000"

    // Neither permafrost that's barely frozen nor a sensor that's now in the air leaves any doubt.
    expect report("2012-04-01T00:00:00Z - -0.101 -") == "ACK 1"
    expect ask("LIFT yana 2012 0.1") == "OK 0"
    expect ask("WINTERS yana") == "OK 1\n2012 frozen-through 0.900 1.900"
  })
}

test "thawed ground that stalls near freezing is in doubt for as long as it stays there" {
  with_server(() => {
    install("0 1 2")
    report_days("2011-07-01", "2011-11-30", "9 1 -1", 10)  // The logger misses December.
    for year in 2012..=2013 { report_winter(year, "-20 -0.02 -1") }
    expect ask("WINTERS yana") == "OK 2\n2012 unsure 0.000 2.000\n2013 unsure 0.000 2.000"
  })
}

test "a flicker in warm permafrost, or a sensor that dies in summer, spoils only one winter" {
  with_server(() => {
    install("0 1 2")
    (before, after) = each(("0.1", "-0.02"), ("1", "-"))
    report_summer(2011, "9 {before} -1")
    for year in 2012..=2013 { report_winter(year, "-20 {after} -1") }
    expect ask("WINTERS yana") == "OK 2\n2012 unsure 0.000 2.000\n2013 frozen-through 0.000 2.000"
  })
}

test "a pocket that was never seen to freeze isn't forgotten after an outage" {
  with_server(() => {
    install("0 1 2")
    report_summer(2011, "9 1 -1")
    report_winter(2012, "-20 -0.02 -1")

    // From here on the pocket's sensor is dead, or stays in the pause.
    middle = each("-", "-0.02")
    report_days("2012-07-13", "2012-12-31", "9 {middle} -1", 10)
    for year in 2013..=2014 { report_winter(year, "-20 {middle} -1") }
    report_winter(2015, "-20 -0.101 -1")
    report_winter(2016, "-20 {middle} -1")
    expect listing("WINTERS yana") == [
      "2012 unfrozen 0.999 1.001 never-seen-frozen",
      "2013 unsure 0.000 2.000",
      "2014 unsure 0.000 2.000",
      "2015 frozen-through 0.000 2.000",
      "2016 frozen-through 0.000 2.000",
    ]
  })
}

test "a pocket's sensor that dies thawed in mid-winter isn't forgotten" {
  with_server(() => {
    install("0 1 2 3 4")
    (last_year, last_winter) =
      each((-1, "2023 unsure 0.000 4.000"), (1, "2023 unfrozen 0.909 3.167 last-froze 2020"))

    for i, beside in [-1, 1, -1, last_year] {
      report_on(days_of(2020 + i), date => {
        middle = if i == 0 { "-1" } else if i == 1 and date.month <= 5 { "2" } else { "-" }
        "-10 {beside} {middle} {beside} -5"
      })
    }

    expect listing("WINTERS yana") == [
      "2020 frozen-through 0.000 4.000",
      "2021 unfrozen 0.909 3.167 last-froze 2020",
      "2022 unsure 0.000 4.000",
      last_winter,
    ]
  })
}

test "a lone sensor that dies thawed in mid-winter leaves doubt until it freezes or is lifted out" {
  with_server(() => {
    install("0 1 2")
    for year in 2020..=2022 {
      report_on(days_of(year), date => {
        "-10 {if year == 2020 and date.month <= 5 { "2" } else { "-" }} -2"
      })
    }

    expect listing("WINTERS yana") == [2020, 2021, 2022].map(year => "{year} unsure 0.000 2.000")
    if each(true, false) {
      expect report("2021-10-01T12:00:00Z - -0.101 -") == "ACK 1"
    } else {
      expect ask("LIFT yana 2022 1.001") == "OK 0"
    }

    expect listing("WINTERS yana").map(line => line.contains("frozen-through"))
      == [false, false, true]
  })
}

test "a thawed sensor that's lifted out counts as thawed again once it's put back" {
  with_server(() => {
    install("0 1 2", on: "2020-01-01")
    report_days("2020-01-01", "2020-05-31", "-10 2 -2")
    report_days("2020-06-01", "2022-12-31", "-10 - -2")
    for lift in ["2021 1.5", "2022 0"] { expect ask("LIFT yana {lift}") == "OK 0" }
    expect listing("WINTERS yana")
      == ["2020 unsure 0.000 2.000", "2021 frozen-through 0.500 0.500", "2022 unsure 0.000 2.000"]
  })
}

// ## When a pocket last froze

test "a pocket didn't last freeze in a winter when one of its sensors stayed thawed" {
  with_server(() => {
    install("0 1 2 3 4")
    report_winter(2011, "-20 -1 -1 -1 -1")
    report_winter(2012, "-20 -1 1 -1 -1")
    report_days("2013-01-01", "2013-03-31", "-3 1 1 1 -1", 10)
    report_days("2013-04-01", "2013-06-30", "-3 1 - 1 -1", 10)  // The middle sensor dies.
    expect ask("WINTERS yana").ends_with("2013 unfrozen 0.750 3.500 last-froze 2011")
  })
}

test "a pocket's past takes in a sensor that has since been silent all winter" {
  with_server(() => {
    install("0 1 2 3 4")
    report_winter(2011, "-20 -1 -1 -1 -1")
    report_winter(2012, "-20 -1 1 -1 -1")
    report_winter(2013, "-3 1 - 1 -1")
    expect ask("WINTERS yana").ends_with("2013 unfrozen 0.750 3.500 last-froze 2011")
  })
}

test "a pocket's past is that of its ground, even if another sensor has been lifted into it" {
  with_server(() => {
    install("0.2 0.4 0.6 0.8 1")
    report_winter(2011, "-20 -1 -1 -1 -1")
    report_winter(2012, "-20 -1 1 -1 -1")
    report_winter(2013, "-20 -9 -1 1 -1")
    (lift, extent) = each(("0.2", "0.500 0.700"), ("0.09", "0.610 0.810"))
    expect ask("LIFT yana 2013 {lift}") == "OK 0"
    expect ask("WINTERS yana").lines()[2..]
      == ["2012 unfrozen 0.500 0.700 last-froze 2011", "2013 unfrozen {extent} last-froze 2011"]
  })
}

test "a pocket didn't last freeze in a winter when its thawed sensor gave no reading" {
  with_server(() => {
    install("0 1 2 3")
    report_summer(2011, "9 1 1 -1")
    report_winter(2012, "-20 -1 - -1")
    report_winter(2013, "-3 1 1 -1")
    expect listing("WINTERS yana")
      == ["2012 unsure 0.000 3.000", "2013 unfrozen 0.750 2.500 never-seen-frozen"]
  })
}

test "a pocket didn't last freeze in a winter when it only stalled near freezing" {
  with_server(() => {
    install("0 1 2")
    report_winter(2011, "-20 -0.05 -1")
    report_days("2011-07-01", "2011-11-30", "9 1 -1", 10)  // The logger misses December.
    report_winter(2012, "-20 -0.1 -1")
    report_winter(2013, "-3 1 -1")
    expect listing("WINTERS yana") == [
      "2011 frozen-through 0.000 2.000",
      "2012 unsure 0.000 2.000",
      "2013 unfrozen 0.750 1.500 last-froze 2011",
    ]
  })
}
