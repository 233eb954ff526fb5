// THAW: each year's thaw depth, by the sensors.
import server/scenarios
import ../main { with_server }
import ./helpers { ask, install, install_heaved, listing, report_days, report_summer, report_year }

with scenarios

test "a year's thaw counts autumn's deepest thaw, but not a pocket inside the permafrost" {
  with_server(() => {
    install("0 1 2 3 4")
    report_days("2011-07-01", "2011-09-30", "9 -1 -2 1 -1", 10)
    report_days("2011-10-01", "2011-12-31", "-9 1 -1 1 -1", 10)
    expect ask("THAW yana") == "OK 1\n2011 1.500"
  })
}

test "a year's thaw is a minimum unless its bottom was watched all summer" {
  with_server(() => {
    install("0 1 2")
    expect ask("THAW yana") == "OK 0"
    report_summer(2011, "9 3 1")
    report_summer(2012, "9 3 -")
    report_days("2013-07-01", "2013-07-31", "9 3 -1", 10)  // The deepest sensor dies.
    report_days("2013-08-01", "2013-12-31", "9 3 -127", 10)
    report_summer(2015, "- - -1")
    report_summer(2016, "9 3 -1")
    report_days("2017-07-01", "2017-09-01", "9 3 -1", 10)  // The summer isn't over.
    expect ask("THAW yana")
      == "OK 6\n2011 >=2.000\n2012 >=1.000\n2013 >=1.000\n2015 >=0.000\n2016 1.750\n2017 >=1.000"

    // The rest of the summer arrives late, and the string turns out to have risen.
    report_days("2017-09-02", "2017-12-31", "9 3 -1", 10)
    expect ask("LIFT yana 2017 0.05") == "OK 0"
    expect ask("THAW yana").ends_with("2016 1.750\n2017 1.700")
  })
}

// ## Rough depths

test "a sensor that's dead or retired all summer makes a thaw depth rough, and leaves a gap" {
  with_server(() => {
    install("0 1 2 3", ["calf 2.5 2.6", "tusk 1.5 1.6"])
    second = each("-", "-6")
    for i, value in ["-8", "-7", second] { report_year(2020 + i, i + 2, "{value} -12 -12") }
    if second != "-" { expect ask("RETIRE yana 2 2022-01-01") == "OK 0" }

    expect listing("THAW yana") == ["2020 0.200", "2021 0.300", "2022 0.500 rough 0.000 2.000"]
    expect listing("FORECAST yana") == [
      "trend 0.1500 3 rough",
      "calf 2.500 2.600 expected 2036 earliest 2036",
      "tusk 1.500 1.600 expected 2029 earliest 2029 or-sooner",
    ]
    expect listing("WINTERS yana")[2] == "2022 frozen-through 0.000 3.000"
  })
}

test "only a depth between a dead sensor's neighbors is rough, and only a trend that uses one" {
  with_server(() => {
    install("0 1 2 3 4")
    report_summer(2011, "9 - 1 -1 -9")
    report_summer(2012, "1 -1 - -9 -9")
    report_summer(2013, "9 - - 1 -")
    report_summer(2014, "- 1 -1 -9 -")
    expect listing("THAW yana") == ["2011 2.500", "2012 0.500", "2013 >=3.000", "2014 1.500"]
    expect listing("FORECAST yana") == ["trend -0.2143 3"]

    report_summer(2010, "9 1 - - -2")
    expect listing("THAW yana")[0] == "2010 2.000 rough 1.000 4.000"
    expect listing("FORECAST yana") == ["trend -0.2143 4 rough"]
  })
}

test "rough comes before heaved" {
  with_server(() => {
    install_heaved()
    for year in 2013..=2014 { report_summer(year, "1 - -1") }
    expect listing("FORECAST yana") == ["trend unknown heaved"]

    report_summer(2015, "1 - -1")
    expect listing("THAW yana")[4] == "2015 0.500 rough 0.000 1.000 heaved"
    expect listing("FORECAST yana") == ["trend 0.0000 3 rough heaved"]
  })
}
