// These tests run the real main on a simulated network, disk and clock.
import tasks
import server/scenarios { checkpoint, power_loss, send_sigterm, set_disk_fault, start, write_bytes }
import ./scenes/helpers {
  ask, both_forecasts, days_of, install, install_heaved, late_warming, listing, probe, probe_yearly,
  report, report_days, report_late_warming, report_on, report_summer, report_year, seasonal, send,
  signed, transmit,
}

with scenarios

pub const token = "0123456789abcdef0123"
pub const logger_key = "the loggers' own secret"

pub fn with_server(scenario: fn()) {
  scenarios.run(
    main,
    settings: [
      "--listen=127.0.0.1:8090",
      "--collect=127.0.0.1:8091",
      "TOKENS=ann:{token}",
      "LOGGER_KEY={logger_key}",
    ],
    scenario,
  )
}

// ## Researchers

test "without a token, nothing is read or changed" {
  with_server(() => {
    greeting = each("", "AUTH\n", "AUTH \n", "AUTH ann\n", "AUTH {token}4\n", "STRINGS\n")
    reply = write_bytes("stranger", "{greeting}INSTALL yana 2020-01-01 0 0 1\nSTRINGS\n", 1s)
    expect reply.bytes() == "ERR denied\n" and reply.is_closed()
    expect ask("STRINGS") == "OK 0"
  })
}

test "an installed string survives a power failure" {
  with_server(() => {
    expect ask("INSTALL yana 2020-01-01 0 0 0.5 1 2") == "OK 0"
    power_loss()
    start([])
    expect ask("STRINGS") == "OK 1\nyana never"
  })
}

test "a string that's described wrongly is rejected" {
  with_server(() => {
    expect ask("INSTALL yana") == "ERR args"
    expect ask("INSTALL Yana 2020-01-01 0 0 1") == "ERR bad"
    expect ask("INSTALL yana 2020-02-30 0 0 1") == "ERR bad"
    expect ask("INSTALL yana 2020-01-01 0 -1 1") == "ERR bad"
    for depths in ["1", "1 0.5", "1 1", "1 1.009", List.filled_by(65, i => "{i}").join(" ")] {
      expect ask("INSTALL yana 2020-01-01 0 {depths}") == "ERR spacing"
    }

    expect ask("STRINGS") == "OK 0"
  })
}

test "a malformed argument or a missing string is named, and changes nothing" {
  with_server(() => {
    install("0 1")
    description = ask("DESCRIBE yana")
    malformed = [
      "INSTALL yana 2010-01-01 70.001 0 1",
      "INSTALL yana 2010-01-01 0 0 deep",
      "RETIRE yana top 2011-01-01",
      "LIFT yana 10000 0.1",
      "LIFT yana 2011 -0.1",
      "LAYERS yana noon",
    ]
    for request in malformed { expect ask(request) == "ERR bad" }
    for request in ["RETIRE lena 1 2011-01-01", "RETIRE lena 1 -", "LIFT lena 2011 0.1"] {
      expect ask(request) == "ERR missing"
    }

    expect ask("DESCRIBE yana") == description and ask("STRINGS") == "OK 1\nyana never"
  })
}

test "a line that isn't a command closes the connection, and the lines after it aren't run" {
  with_server(() => {
    expect send("bo", "AUTH {token}\n") == "OK 0"
    reply = write_bytes("bo", "HELLO\nINSTALL yana 2020-01-01 0 0 1\n", 1s)
    expect reply.bytes() == "ERR unknown\n" and reply.is_closed()
    expect ask("STRINGS") == "OK 0"
  })
}

test "a line that's too long, or isn't text, closes the connection" {
  with_server(() => {
    expect send("bo", "AUTH {token}\n") == "OK 0"
    (line, refusal) = each((List.filled(5_000, u8('a')), "ERR long\n"), ([255], "ERR unknown\n"))
    reply = write_bytes("bo", concat([line, "\nINSTALL yana 2020-01-01 0 0 1\n"]), 1s)
    expect reply.bytes() == refusal and reply.is_closed()
    expect ask("STRINGS") == "OK 0"
  })
}

test "a write that can't be saved isn't confirmed" {
  with_server(() => {
    install("0 1")
    set_disk_fault(:full)
    expect ask("MARK yana calf 1 2") == "ERR down"
    expect ask("FORECAST yana") == "OK 1\ntrend unknown"
  })
}

test "a shutdown doesn't wait for an idle client" {
  with_server(() => {
    expect send("bo", "AUTH {token}\n") == "OK 0"
    since = checkpoint()
    send_sigterm()
    expect since.exit_codes() == [0] and checkpoint().at - since.at < 1000
  })
}

// ## Loggers

const two_readings = "2011-07-01T00:00:00Z 1.000 -\n2011-07-01T01:00:00Z 85.000 -2.000"
const all_readings = "READINGS yana 2010-01-01T00:00:00Z"

test "a batch is acknowledged each time that it comes, and stored once" {
  with_server(() => {
    install("0 1")
    expect report(two_readings) == "ACK 2"
    expect report(two_readings) == "ACK 0"
    expect ask(all_readings) == "OK 2\n{two_readings}"
    expect ask("READINGS yana 2011-07-01T01:00:01Z") == "OK 0"
    expect ask("STRINGS") == "OK 1\nyana 2011-07-01T01:00:00Z"
  })
}

test "a batch with one wrong line stores nothing" {
  with_server(() => {
    expect report(two_readings) == "ERR missing 1"
    install("0 1")
    expect report("{two_readings}\n2011-07-01T00:00:00Z 1 1") == "ERR conflict 4"
    expect report("{two_readings}\n9999-01-01T00:00:00Z 1 1") == "ERR future 4"
    expect ask(all_readings) == "OK 0"
  })
}

test "a datagram that isn't a signed batch is ignored" {
  with_server(() => {
    install("0 1")
    body = "BATCH yana\n{two_readings}"
    forgeries: List<Text> = [
      body,
      " {body}",
      signed(body, key: "someone else's secret"),
      signed(body).replace("85.000", "84.000"),
      "{signed(body)[..2]} {body}",
      signed("ACK 0123456789abcdef 2\n"),
    ]
    for datagram in forgeries { expect transmit("stranger", datagram) == "" }
    expect ask(all_readings) == "OK 0"
  })
}

test "a stranger is told the same whatever is stored, and however close a guess is" {
  with_server(() => {
    if each(true, false) {
      install("0 1")
      expect report(two_readings) == "ACK 2"
    }

    guess = each("AUTH {token[..19]}", "AUTH ann:{token}", "AUTH {logger_key}", all_readings)
    reply = write_bytes("stranger", "{guess}\n{all_readings}\n", 1s)
    expect reply.bytes() == "ERR denied\n" and reply.is_closed()

    // Nor does a researcher's token do as the loggers' key.
    batch = "BATCH yana\n{two_readings}"
    for datagram in [signed(batch, key: token), signed(batch)[..64]] {
      expect transmit("prober", datagram) == ""
    }
  })
}

test "a batch that can't be saved isn't acknowledged" {
  with_server(() => {
    install("0 1")
    set_disk_fault(:full)
    expect report(two_readings) == "ERR down"
    expect ask(all_readings) == "OK 0"
  })
}

test "when loggers disagree about one time at once, only one is acknowledged" {
  with_server(() => {
    install("0 1")
    lines = List.filled_by(3, i => "2011-07-01T00:00:00Z {i}.000 -")
    replies = simulate(only: [], () => tasks.map_index(3, i => report(lines[i], "logger-{i}")))
    expect replies.sorted() == ["ACK 1", "ERR conflict 2", "ERR conflict 2"]
    winner = replies.find("ACK 1") else panic("one was acknowledged")
    expect ask(all_readings) == "OK 1\n{lines[winner]}"
  })
}

test "a batch that races a new description is never stored under the wrong one" {
  with_server(() => {
    install("0 1")
    replies = simulate(only: [], () => tasks.map_index(2, i => {
      if i == 0 { report(two_readings) } else { ask("INSTALL yana 2010-01-01 0 0 1 2") }
    }))

    outcome = replies + [ask(all_readings)]
    expect outcome == ["ACK 2", "ERR exists", "OK 2\n{two_readings}"]
      or outcome == ["ERR sensors 2", "OK 0", "OK 0"]
  })
}

// This runs many times, each with a different crash, power loss or disk fault inside `simulate`.
test "whatever fails, a batch is stored whole or not at all, and an acknowledged one is kept" {
  with_server(() => {
    install("0 1")
    reply = simulate(() => report(two_readings))

    power_loss()
    start([])
    listing = ask(all_readings)
    expect listing == "OK 2\n{two_readings}" or (listing == "OK 0" and not reply.starts_with("ACK"))
  })
}

// ## Pockets that close on a mark

test "a pocket that closes on a mark gets a year from three summers, and a warning from fewer" {
  with_server(() => {
    install("0 1 2 3 4", ["calf 3.7 3.8", "tusk 2.1 2.2"])
    for i in 0..2 {
      report_year(2020 + i, 4, "-4 {i - 8} {i + 2} -4")
      expect listing("FORECAST yana") == [
        "trend unknown",
        "calf 3.700 3.800 unknown pocket-reaches unknown",
        "tusk 2.100 2.200 unknown pocket-reaches unknown",
      ]
    }

    report_year(2022, 4, "-4 -6 4 -4")
    expect listing("FORECAST yana") == [
      "trend 0.0000 3",
      "calf 3.700 3.800 unknown pocket-reaches 2025",
      "tusk 2.100 2.200 unknown pocket-reaches 2026",
    ]
  })
}

test "a pocket that shrinks isn't approaching" {
  with_server(() => {
    install("0 1 2 3 4", ["calf 3.7 3.8", "tusk 2.1 2.2"])
    for i in 0..3 { report_year(2020 + i, 4, "-4 {-6 - i} {4 - i} -4") }
    expect listing("FORECAST yana")
      == ["trend 0.0000 3", "calf 3.700 3.800 not-approaching", "tusk 2.100 2.200 not-approaching"]
  })
}

test "a pocket puts a forecast's years in doubt, unless it comes later than they do" {
  with_server(() => {
    install("0 1 2 3 4", ["hair 0.8 0.9", "tusk 2.1 2.2"])
    for i in 0..3 { report_year(2020 + i, i + 2, "{i - 8} {i - 8} {i + 2} -4") }
    expect listing("FORECAST yana") == [
      "trend 0.1000 3",
      "hair 0.800 0.900 expected 2026 earliest 2026 pocket-reaches 2039",
      "tusk 2.100 2.200 expected 2039 earliest 2039 or-sooner pocket-reaches 2026",
    ]

    for mark in ["hair 1.4 1.5", "tusk 1.5 1.5"] { expect ask("MARK yana {mark}") == "OK 0" }
    expect listing("FORECAST yana")[1..] == [
      "hair 1.400 1.500 expected 2032 earliest 2032 pocket-reaches 2033",
      "tusk 1.500 1.500 expected 2033 earliest 2033 or-sooner pocket-reaches 2033",
    ]
  })
}

test "a pocket that stays near a mark doesn't hide one that closes from the other side" {
  with_server(() => {
    install("0 1 2 3 4 5", ["tusk 2.9 3"])
    for i in 0..3 { report_year(2020 + i, 4, "-4 4 -1 {i - 8} {i + 2}") }
    expect listing("LAYERS yana")[2..]
      == ["pocket 1.500 2.800", "frozen 2.800 4.600", "pocket 4.600 >=5.000"]
    expect listing("FORECAST yana")
      == ["trend 0.0000 3", "tusk 2.900 3.000 unknown pocket-reaches 2038"]
  })
}

test "a pocket that closes from the farther side gets its own year" {
  with_server(() => {
    install("0 1 2 3 4 5", ["tusk 2.7 2.8"])
    for i, lower in [2, 4, 8] { report_year(2020 + i, i + 2, "{i - 8} 4 -4 {lower} -4") }
    expect listing("FORECAST yana")[1]
      == "tusk 2.700 2.800 expected 2045 earliest 2045 or-sooner pocket-reaches 2026"
  })
}

test "a new pocket on one side adds or-sooner, though the other side's year is later" {
  with_server(() => {
    install("0 1 2 3 4 5", ["tusk 2.7 2.8"])
    for i, lower in ["4", "4.1", "4.2"] { report_year(2020 + i, i + 2, "{i - 8} -4 -4 {lower} -4") }
    years = "tusk 2.700 2.800 expected 2045 earliest 2045"
    expect listing("FORECAST yana")[1] == "{years} pocket-reaches 2137"

    expect report("2022-08-01T12:00:00Z - - 1 - - -") == "ACK 1"
    expect listing("FORECAST yana")[1] == "{years} or-sooner pocket-reaches 2137"
  })
}

// ## Probes in a forecast

test "a pocket warns in the probes' forecast too, against that forecast's own year" {
  with_server(() => {
    install("0 1 2 3 4", ["hair 0.8 0.9"])
    for i in 0..3 { report_year(2020 + i, i + 2, "{i - 8} {i - 8} {i + 2} -4") }
    probe_yearly(["0.2", "0.22", "0.24"])
    expect both_forecasts.map(request => listing(request)[1]) == [
      "hair 0.800 0.900 expected 2026 earliest 2026 pocket-reaches 2039",
      "hair 0.800 0.900 expected 2050 earliest 2050 or-sooner pocket-reaches 2039",
    ]
  })
}

// ## Forecasts since a chosen year

const tusk_in_2035 = "tusk 1.500 1.600 expected 2035 earliest 2035"

test "a forecast starts from the chosen year, which may be before the record or after it" {
  with_server(() => {
    install("0 1 2 3", ["tusk 1.5 1.6"])
    report_late_warming()
    expect listing("FORECAST yana since 2022") == ["trend 0.1000 4", tusk_in_2035]
    expect listing("FORECAST yana since 2023") == ["trend 0.1000 3", tusk_in_2035]
    for year in [2024, 2030, 9999] {
      expect listing("FORECAST yana since {year}") == ["trend unknown", "tusk 1.500 1.600 unknown"]
    }

    for ending in [" since 2020", " since 1990", " since 0", ""] {
      expect listing("FORECAST yana{ending}")
        == ["trend 0.0629 6", "tusk 1.500 1.600 expected 2042 earliest 2041"]
    }
  })
}

test "the probes' forecast starts from the chosen year too" {
  with_server(() => {
    install("0 1 2 3", ["tusk 1.5 1.6"])
    report_late_warming()
    probe_yearly(["0.15", "0.15", "0.15", "0.25", "0.35", "0.45"])
    expect listing("FORECAST yana probes")
      == ["trend 0.0629 6", "tusk 1.500 1.600 expected 2043 earliest 2042"]
    expect listing("FORECAST yana probes since 2022")
      == ["trend 0.1000 4", "tusk 1.500 1.600 expected 2036 earliest 2036"]
  })
}

test "a probe from before the chosen year isn't a minimum" {
  with_server(() => {
    install("0 1 2 3", ["tusk 1.5 1.6"])
    report_late_warming()
    probe("2021-09-01", "0.9")
    expect listing("FORECAST yana since 2021")
      == ["trend 0.0800 5", "tusk 1.500 1.600 expected 2038 earliest 2029 or-sooner"]
    expect listing("FORECAST yana since 2022") == ["trend 0.1000 4", tusk_in_2035]
  })
}

test "an outage from before the chosen year adds no doubt" {
  with_server(() => {
    install("0 1 2 3", ["tusk 1.5 1.6"])
    for i, top in late_warming {
      if i != 1 { report_year(2020 + i, top, "{top - 10} -12 -12") }
    }

    report_on(days_of(2021), date => {
      second = if date.month == 8 and date.day <= 12 { "-" } else { "-8" }
      "{seasonal(date, "2")} {second} -12 -12"
    })

    expect listing("FORECAST yana since 2021") == ["trend 0.1000 4", "{tusk_in_2035} or-sooner"]
    expect listing("FORECAST yana since 2022") == ["trend 0.1000 4", tusk_in_2035]
  })
}

test "an earlier retirement or lift still applies to the years that are kept" {
  with_server(() => {
    install("0 1 2 3", ["tusk 1.5 1.6"])
    report_late_warming()
    expect ask("RETIRE yana 2 2020-01-01 2022-12-31") == "OK 0"
    expect listing("FORECAST yana since 2022")
      == ["trend 0.0742 4 rough", "tusk 1.500 1.600 expected 2039 earliest 2039 or-sooner"]
    expect listing("FORECAST yana since 2023") == ["trend 0.1000 3", tusk_in_2035]

    // That takes the top sensor out of the ground, and no other thaws.
    expect ask("LIFT yana 2021 0.1") == "OK 0"
    expect listing("FORECAST yana since 2023") == ["trend unknown", "tusk 1.500 1.600 unknown"]
  })
}

test "a trend is heaved just when a year that's kept is, however early the heave was found" {
  with_server(() => {
    install_heaved()
    for year in 2013..=2015 { report_summer(year, "2 1 -1") }
    expect listing("FORECAST yana since 2013") == ["trend 0.0000 3 heaved"]

    expect ask("LIFT yana 2013 0.1") == "OK 0"
    expect listing("FORECAST yana since 2012") == ["trend 0.0000 3 heaved"]
    expect listing("FORECAST yana since 2013") == ["trend 0.0000 3"]
  })
}

test "thaw that's remembered from before the chosen year still counts in it" {
  with_server(() => {
    install("0 1 2 3", ["tusk 1.5 1.6"])
    report_year(2020, 2, "-8 1 -12")
    for year in 2021..=2023 { report_year(year, 2, "-8 -0.05 -12") }
    expect listing("FORECAST yana since 2021")
      == ["trend 0.0000 3", "tusk 1.500 1.600 not-approaching"]
    expect listing("FORECAST yana since 2022")[1]
      == "tusk 1.500 1.600 unknown pocket-reaches unknown"
    expect ask("MARK yana tusk 2 2") == "OK 0"
    expect listing("FORECAST yana since 2021")[1] == "tusk 2.000 2.000 reached 2020"
  })
}

test "a pocket is followed from the chosen year" {
  with_server(() => {
    install("0 1 2 3 4 5", ["tusk 2.7 2.8"])
    for i, top in late_warming {
      report_year(2020 + i, top, "{top - 10} -12 {top - 10} {top} -4")
    }

    expect listing("FORECAST yana")[1]
      == "tusk 2.700 2.800 expected 2061 earliest 2060 or-sooner pocket-reaches 2037"
    expect listing("FORECAST yana since 2022")[1]
      == "tusk 2.700 2.800 expected 2047 earliest 2047 or-sooner pocket-reaches 2032"
  })
}

test "a mark that was reached before the chosen year is never given time" {
  with_server(() => {
    install("0 1 2 3", ["tusk 1.5 1.6"])
    way = each("sensors", "probe", "pocket")
    match way {
      "sensors" => report_year(2020, 9, "6 -2 -12")
      "probe" => probe("2020-09-01", "1.5")
      else => report_year(2020, 2, "-1 9 -12")
    }

    for i, top in each([2, 3, 4], [2, 2, 2]) { report_year(2021 + i, top, "{top - 10} -12 -12") }
    for year in 2021..=2023 { probe("{year}-09-01", "0.2") }
    for request in both_forecasts {
      expect listing("{request} since 2021")[1] == "tusk 1.500 1.600 reached 2020"
      expect listing("{request} since 2022") == ["trend unknown", "tusk 1.500 1.600 reached 2020"]
    }

    probe("2023-09-01", "1.5")
    for request in both_forecasts {
      expect listing("{request} since 2021")[1] == "tusk 1.500 1.600 reached 2020"
    }
  })
}

test "a reached mark names the first year of all, whichever year is chosen" {
  with_server(() => {
    install("0 1 2 3", ["tusk 1.5 1.6"])
    report_late_warming()
    probe("2021-09-01", "1.55")
    tusk = "tusk 1.500 1.600 reached 2021"
    for ending in ["since 2024", "since 2030", "probes since 2022"] {
      expect listing("FORECAST yana {ending}") == ["trend unknown", tusk]
    }

    probe("2024-09-01", "1.55")
    expect listing("FORECAST yana since 2022") == ["trend 0.1000 4", tusk]
  })
}

test "a probe that casts doubt on the kept years doesn't hide that a mark was reached before" {
  with_server(() => {
    install("0 1 2 3", ["tusk 1.5 1.6"])
    report_year(2020, 9, "6 -2 -12")
    for year in 2021..=2023 { report_year(year, 2, "-8 -12 -12") }
    probe("2022-09-01", "0.9")
    expect listing("FORECAST yana since 2021")
      == ["trend 0.0000 3", "tusk 1.500 1.600 reached 2020"]
  })
}

test "a mark that was reached before the chosen year isn't given a pocket's year" {
  with_server(() => {
    install("0 1 2 3 4", ["tusk 2.1 2.2"])
    for i in 0..3 { report_year(2021 + i, -1, "-4 {i - 8} {i + 2} -4") }
    expect listing("FORECAST yana since 2021")
      == ["trend unknown", "tusk 2.100 2.200 unknown pocket-reaches 2027"]
    probe("2020-09-01", "2.1")
    expect listing("FORECAST yana since 2021") == ["trend unknown", "tusk 2.100 2.200 reached 2020"]
  })
}

test "a pocket that closed before the chosen year is only dismissed by measuring it again" {
  with_server(() => {
    install("0 1 2 3 4 5", ["calf 4.9 5", "tusk 2.1 2.2"])
    for i, top in [2, 3, 4, 4, 4, 4] { report_year(2020 + i, 4, "-4 -9 {top - 10} {top} -4") }
    expect listing("FORECAST yana")[1..].all(line => line.contains(" unknown pocket-reaches 20"))
    expect listing("FORECAST yana since 2023")
      == ["trend 0.0000 3", "calf 4.900 5.000 not-approaching", "tusk 2.100 2.200 not-approaching"]

    expect ask("RETIRE yana 5 2023-01-01") == "OK 0"
    expect listing("FORECAST yana since 2023")
      == ["trend 0.0000 3", "calf 4.900 5.000 unknown", "tusk 2.100 2.200 unknown"]
  })
}

test "a pocket that's gone by the chosen year is left out, unless it was closing on a safe mark" {
  with_server(() => {
    install("0 1 2 3 4", ["tusk 2.1 2.2"])
    (pocket, tops, expected) = each(
      ([2, 3, 4], [2, 3, 4], "expected 2042 earliest 2042"),
      ([4, 3, 2], [2, 2, 2], "not-approaching"),
      ([2, 3, 4], [2, 2, 2], "unknown"),
    )

    for i, warmth in pocket { report_year(2020 + i, 2, "-8 {warmth - 10} {warmth} -4") }
    for i, top in tops { report_year(2023 + i, top, "{top - 10} -12 -12 -12") }
    expect listing("FORECAST yana since 2023")[1] == "tusk 2.100 2.200 {expected}"
  })
}

// ## The pocket that holds a sensor

// Sensors go down to 5 m. The one at 4 m is in a pocket, and from the year `first_outage` on it's
// silent on November 1 to 11.
fn report_outages(tops: [Str], at_3_m: [Int], at_4_m: [Int], first_outage: Int) {
  install("0 1 2 3 4 5", ["tusk 2.5 2.6"])
  for i, top in tops {
    report_on(days_of(2020 + i), date => {
      is_out = date.year >= first_outage and date.month == 11 and date.day <= 11
      pocket = if is_out { "-" } else { "{at_4_m[i]}" }
      "{seasonal(date, top)} -8 -8 {at_3_m[i]} {pocket} -4"
    })
  }
}

const steady_tops: [Str; 6] = ["2"; 6]

test "short outages in the recent summers don't hide a closing pocket" {
  with_server(() => {
    (at_3_m, at_4_m, expected) = each(
      ([-9, -9, -9, -7, -5, -3], [1, 1, 1, 3, 5, 7], "unknown pocket-reaches 2032"),
      ([-9; 6], [1; 6], "not-approaching"),
    )

    report_outages(steady_tops, at_3_m, at_4_m, first_outage: 2023)
    expect listing("FORECAST yana") == ["trend 0.0000 6", "tusk 2.500 2.600 {expected}"]
  })
}

test "a pocket that was never watched all summer still gets its year" {
  with_server(() => {
    (tops, trend, expected) = each(
      (steady_tops, "0.0000", "unknown"),
      (["2", "2.1", "2.2", "2.3", "2.4", "2.5"], "0.0076", "expected 2323 earliest 2323 or-sooner"),
    )

    report_outages(tops, [-9, -8, -7, -6, -5, -4], [1, 2, 3, 4, 5, 6], first_outage: 2020)
    tusk = "tusk 2.500 2.600"
    expect listing("FORECAST yana") == ["trend {trend} 6", "{tusk} {expected} pocket-reaches 2033"]
    expect listing("FORECAST yana probes")
      == ["trend unknown", "{tusk} unknown pocket-reaches 2033"]

    // A sensor's line needs three summers, and gives no warning with fewer.
    expect listing("FORECAST yana since 2023")[1].ends_with(" pocket-reaches 2033")
    expect listing("FORECAST yana since 2024")[1] == "{tusk} unknown"
  })
}

test "a nearer pocket doesn't hide a closing one, whether it freezes or stays" {
  with_server(() => {
    install("0 1 2 3 4 5 6", ["tusk 2.1 2.2"])
    later = each(-4, 2)
    for i, at_5_m in [1, 1, 2, 3, 4, 5] {
      report_year(2020 + i, 2, "-8 -8 {if i == 0 { 2 } else { later }} {at_5_m - 10} {at_5_m} -4")
    }

    expect listing("FORECAST yana")
      == ["trend 0.0000 6", "tusk 2.100 2.200 unknown pocket-reaches 2053"]
    expect listing("FORECAST yana since 2021")[1] == "tusk 2.100 2.200 unknown pocket-reaches 2048"
  })
}

test "a sensor's line goes on through a lift" {
  with_server(() => {
    install("0.5 1 2 3 4 5", ["tusk 2.5 2.6"])
    for year in 2020..=2022 {
      report_days("{year}-07-01", "{year}-11-30", "2 -8 -8 -9 1 -4")
    }

    for i in 1..=2 { expect ask("LIFT yana {2020 + i} 0.{i}") == "OK 0" }
    expect listing("FORECAST yana")[1] == "tusk 2.500 2.600 unknown pocket-reaches 2033"
  })
}

test "a sensor's line that closed before the chosen year stands until a kept summer counts" {
  with_server(() => {
    report_outages(steady_tops, [-9, -8, -7, -7, -7, -7], [1, 2, 3, 3, 3, 3], first_outage: 2020)
    expect listing("FORECAST yana since 2023") == ["trend 0.0000 3", "tusk 2.500 2.600 unknown"]

    for year in 2023..=2025 {
      expect report("{year}-11-05T12:00:00Z -10 -8 -8 -7 3 -4") == "ACK 1"
    }

    expect listing("FORECAST yana since 2023")[1] == "tusk 2.500 2.600 not-approaching"
  })
}
