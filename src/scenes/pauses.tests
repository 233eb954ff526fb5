// PAUSES: long spells near freezing.
import server/scenarios
import ../main { with_server }
import ./helpers { ask, install, report_days }

with scenarios

test "a pause that runs over New Year is listed whole in both years" {
  with_server(() => {
    install("0 1 2")
    expect ask("PAUSES yana 2011") == "OK 0"
    report_days("2012-01-11", "2012-01-20", "-20 -1 -1")
    report_days("2011-12-01", "2011-12-09", "-20 0.3 -1")
    report_days("2011-12-10", "2012-01-10", "-20 -0.02 -1")

    expect ask("PAUSES yana {each(2011, 2012)}")
      == "OK 1\n1.000 2011-12-10 2012-01-10 32 thawed frozen"
    expect ask("PAUSES yana 2013") == "OK 0"
    expect ask("RETIRE yana 2 2012-01-01") == "OK 0"
    expect ask("PAUSES yana 2011") == "OK 1\n1.000 2011-12-10 2011-12-31 22 thawed unknown"

    // Once the sensor is out of the ground, its pause isn't the ground's.
    expect ask("LIFT yana 2011 1") == "OK 0"
    expect ask("PAUSES yana 2011").starts_with("OK 1\n0.000 ")
    expect ask("LIFT yana 2011 1.001") == "OK 0"
    expect ask("PAUSES yana 2011") == "OK 0"
  })
}

test "salty ground pauses near its own freezing point" {
  with_server(() => {
    expect ask("INSTALL yana 2020-01-01 -1.5 0 1") == "OK 0"
    report_days("2020-10-01", "2020-10-01", "0 -1")
    report_days("2020-10-02", "2020-10-08", "0 -1.45")
    report_days("2020-10-09", "2020-10-09", "0 -2")
    expect ask("PAUSES yana 2020") == "OK 1\n1.000 2020-10-02 2020-10-08 7 thawed frozen"
  })
}
