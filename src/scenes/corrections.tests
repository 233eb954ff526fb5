// RETIRE and LIFT: how a researcher corrects a string.
import server/scenarios
import ../main { with_server }
import ./helpers { ask, install, listing, report, report_summer }

with scenarios

test "a retired sensor is left out from that day on, until that's undone" {
  with_server(() => {
    install("0 1 2")
    expect report("2011-07-31T23:59:59Z 9 1 -1\n2011-08-01T00:00:00Z 9 1 -1") == "ACK 2"
    expect ask("RETIRE yana {each(0, 4)} 2011-08-01") == "ERR bad"
    expect ask("RETIRE yana 3 2011-08-01") == "OK 0"
    expect ask("LAYERS yana").ends_with("thawed 0.000 >=1.000")
    expect ask("LAYERS yana 2011-07-31T23:59:59Z").ends_with("frozen 1.500 2.000")
    expect ask("DESCRIBE yana").ends_with("sensor 2 1.000\nsensor 3 2.000 retired 2011-08-01")

    expect ask("RETIRE yana 3 -") == "OK 0"
    expect ask("LAYERS yana").ends_with("frozen 1.500 2.000")
  })
}

test "a sensor's one wild day can be set aside without losing the rest" {
  with_server(() => {
    install("0 1 2", ["calf 1.9 2.1"])
    report_summer(2011, "9 3 -1")
    expect report("2011-08-02T00:00:00Z 9 3 25") == "ACK 1"
    expect ask("FORECAST yana").ends_with("reached 2011")

    expect ask("RETIRE yana 3 2011-08-02 2011-08-01") == "ERR bad"
    for _ in 0..2 { expect ask("RETIRE yana 3 2011-08-02 2011-08-02") == "OK 0" }
    expect ask("DESCRIBE yana").ends_with("sensor 3 2.000 retired 2011-08-02..2011-08-02")
    expect ask("THAW yana") == "OK 1\n2011 1.750"
    expect ask("FORECAST yana").ends_with("calf 1.900 2.100 unknown")
  })
}

test "sending INSTALL again doesn't bring back a retired sensor or forget a lift" {
  with_server(() => {
    install("0 1 2")
    for correction in ["RETIRE yana 3 2010-01-01", "LIFT yana 2011 0.1"] {
      expect ask(correction) == "OK 0"
    }

    install("0 1 2")
    expect report("2011-08-01T00:00:00Z 9 1 -1") == "ACK 1"
    expect ask("LAYERS yana").ends_with("Z\nthawed 0.900 >=0.900")
  })
}

test "a measured lift corrects depths from its year on, and a sensor in the air is left out" {
  with_server(() => {
    install("0 1 2")
    for year in 2011..=2014 { expect report("{year}-08-01T00:00:00Z 9 1 -1") == "ACK 1" }
    for lift in ["2014 0.3", "2012 0.1"] { expect ask("LIFT yana {lift}") == "OK 0" }
    expect ask("LIFT yana 2009 0.1") == "ERR bad"

    expect ask("LAYERS yana 2011-09-01T00:00:00Z").contains("Z\nthawed 0.000 1.500\n")
    expect ask("LAYERS yana 2013-09-01T00:00:00Z").contains("Z\nthawed 0.900 1.400\n")
    expect ask("LAYERS yana").contains("Z\nthawed 0.700 1.200\n")
    expect ask("DESCRIBE yana").ends_with("lift 2012 0.100\nlift 2014 0.300")

    expect ask("LIFT yana 2014 -") == "OK 0"
    expect ask("LAYERS yana").contains("Z\nthawed 0.900 1.400\n")
  })
}

fn install_with_retirements() {
  install("0 1", on: "2020-01-01")
  for retirement in ["1 2020-02-01 2020-02-02", "1 2020-03-01", "2 2020-04-01"] {
    expect ask("RETIRE yana {retirement}") == "OK 0"
  }
}

test "undoing a sensor's retirements undoes all of them, and no other sensor's" {
  with_server(() => {
    install_with_retirements()
    expect listing("DESCRIBE yana")[2]
      == "sensor 1 0.000 retired 2020-02-01..2020-02-02 retired 2020-03-01"
    expect ask("RETIRE yana 1 -") == "OK 0"
    expect listing("DESCRIBE yana")[2..] == ["sensor 1 0.000", "sensor 2 1.000 retired 2020-04-01"]
  })
}

test "an INSTALL that describes a string differently drops its corrections, and keeps its marks" {
  with_server(() => {
    install_with_retirements()
    for request in ["RETIRE yana 1 -", "LIFT yana 2021 0.1", "MARK yana tusk 1.5 1.6"] {
      expect ask(request) == "OK 0"
    }

    install("0 2", on: "2020-01-01")
    expect listing("DESCRIBE yana")
      == ["installed 2020-01-01", "freezes 0.000", "sensor 1 0.000", "sensor 2 2.000"]
    expect listing("FORECAST yana") == ["trend unknown", "tusk 1.500 1.600 unknown"]
  })
}
