// A scene runs the real main on a simulated network, disk and clock. These are the ones for
// connections, access and storage. Each report has its own in scenes/.
import tasks
import server/scenarios { checkpoint, power_loss, send_sigterm, set_disk_fault, start, write_bytes }
import ./scenes/helpers { ask, install, report, send, signed, transmit }

with scenarios

pub const token = "0123456789abcdef0123"
pub const logger_key = "the loggers' own secret"

// Starts the server on an empty disk, and plays a scene.
pub fn with_server(scenario: fn()) {
  scenarios.run(
    main,
    settings: [
      "--listen=127.0.0.1:8090",
      "--collect=127.0.0.1:8091",
      "TOKENS=ann:{token}",
      "LOGGER_KEY={logger_key}",
    ],
    scenario,
  )
}

// ## Researchers

test "without a token, nothing is read or changed" {
  with_server(() => {
    greeting = each("", "AUTH\n", "AUTH \n", "AUTH ann\n", "AUTH {token}4\n", "STRINGS\n")
    reply = write_bytes("stranger", "{greeting}INSTALL yana 2020-01-01 0 0 1\nSTRINGS\n", 1s)
    expect reply.bytes() == "ERR denied\n" and reply.is_closed()
    expect ask("STRINGS") == "OK 0"
  })
}

test "an installed string survives a power failure" {
  with_server(() => {
    expect ask("INSTALL yana 2020-01-01 0 0 0.5 1 2") == "OK 0"
    power_loss()
    start([])
    expect ask("STRINGS") == "OK 1\nyana never"
  })
}

test "a string that's described wrongly is rejected" {
  with_server(() => {
    expect ask("INSTALL yana") == "ERR args"
    expect ask("INSTALL Yana 2020-01-01 0 0 1") == "ERR bad"
    expect ask("INSTALL yana 2020-02-30 0 0 1") == "ERR bad"
    expect ask("INSTALL yana 2020-01-01 0 -1 1") == "ERR bad"
    for depths in ["1", "1 0.5", "1 1", "1 1.009", List.filled_by(65, i => "{i}").join(" ")] {
      expect ask("INSTALL yana 2020-01-01 0 {depths}") == "ERR spacing"
    }

    expect ask("STRINGS") == "OK 0"
  })
}

test "a malformed argument or a missing string is named, and changes nothing" {
  with_server(() => {
    install("0 1")
    description = ask("DESCRIBE yana")
    malformed = [
      "INSTALL yana 2010-01-01 70.001 0 1",
      "INSTALL yana 2010-01-01 0 0 deep",
      "RETIRE yana top 2011-01-01",
      "LIFT yana 10000 0.1",
      "LIFT yana 2011 -0.1",
      "LAYERS yana noon",
    ]
    for request in malformed { expect ask(request) == "ERR bad" }
    for request in ["RETIRE lena 1 2011-01-01", "RETIRE lena 1 -", "LIFT lena 2011 0.1"] {
      expect ask(request) == "ERR missing"
    }

    expect ask("DESCRIBE yana") == description and ask("STRINGS") == "OK 1\nyana never"
  })
}

test "a line that isn't a command closes the connection, and the lines after it aren't run" {
  with_server(() => {
    expect send("bo", "AUTH {token}\n") == "OK 0"
    reply = write_bytes("bo", "HELLO\nINSTALL yana 2020-01-01 0 0 1\n", 1s)
    expect reply.bytes() == "ERR unknown\n" and reply.is_closed()
    expect ask("STRINGS") == "OK 0"
  })
}

test "a line that's too long, or isn't text, closes the connection" {
  with_server(() => {
    expect send("bo", "AUTH {token}\n") == "OK 0"
    (line, refusal) = each((List.filled(5_000, u8('a')), "ERR long\n"), ([255], "ERR unknown\n"))
    reply = write_bytes("bo", concat([line, "\nINSTALL yana 2020-01-01 0 0 1\n"]), 1s)
    expect reply.bytes() == refusal and reply.is_closed()
    expect ask("STRINGS") == "OK 0"
  })
}

test "a write that can't be saved isn't confirmed" {
  with_server(() => {
    install("0 1")
    set_disk_fault(:full)
    expect ask("MARK yana calf 1 2") == "ERR down"
    expect ask("FORECAST yana") == "OK 1\ntrend unknown"
  })
}

test "a shutdown doesn't wait for an idle client" {
  with_server(() => {
    expect send("bo", "AUTH {token}\n") == "OK 0"
    since = checkpoint()
    send_sigterm()
    expect since.exit_codes() == [0] and checkpoint().at - since.at < 1000
  })
}

// ## Loggers

const two_readings = "2011-07-01T00:00:00Z 1.000 -\n2011-07-01T01:00:00Z 85.000 -2.000"
const all_readings = "READINGS yana 2010-01-01T00:00:00Z"

test "a batch is acknowledged each time that it comes, and stored once" {
  with_server(() => {
    install("0 1")
    expect report(two_readings) == "ACK 2"
    expect report(two_readings) == "ACK 0"
    expect ask(all_readings) == "OK 2\n{two_readings}"
    expect ask("READINGS yana 2011-07-01T01:00:01Z") == "OK 0"
    expect ask("STRINGS") == "OK 1\nyana 2011-07-01T01:00:00Z"
  })
}

test "a batch's id is in lower case whatever its signature's is, and a batch may be empty" {
  with_server(() => {
    install("0 1", on: "2020-01-01")
    for (body, added) in [("BATCH yana\n2020-07-01T00:00:00Z 1 -1", 1), ("BATCH yana", 0)] {
      signature = signed(body)[..64]
      expect transmit("logger", "{signature.upper_ascii()} {body}")
        == signed("ACK {signature[..16].lower_ascii()} {added}\n")
    }
  })
}

test "a batch with one wrong line stores nothing" {
  with_server(() => {
    expect report(two_readings) == "ERR missing 1"
    install("0 1")
    expect report("{two_readings}\n2011-07-01T00:00:00Z 1 1") == "ERR conflict 4"
    expect report("{two_readings}\n9999-01-01T00:00:00Z 1 1") == "ERR future 4"
    expect ask(all_readings) == "OK 0"
  })
}

test "a datagram that isn't a signed batch is ignored" {
  with_server(() => {
    install("0 1")
    body = "BATCH yana\n{two_readings}"
    forgeries: List<Text> = [
      body,
      " {body}",
      signed(body, key: "someone else's secret"),
      signed(body).replace("85.000", "84.000"),
      "{signed(body)[..2]} {body}",
      signed("ACK 0123456789abcdef 2\n"),
    ]
    for datagram in forgeries { expect transmit("stranger", datagram) == "" }
    expect ask(all_readings) == "OK 0"
  })
}

test "a stranger is told the same whatever is stored, and however close a guess is" {
  with_server(() => {
    if each(true, false) {
      install("0 1")
      expect report(two_readings) == "ACK 2"
    }

    guess = each("AUTH {token[..19]}", "AUTH ann:{token}", "AUTH {logger_key}", all_readings)
    reply = write_bytes("stranger", "{guess}\n{all_readings}\n", 1s)
    expect reply.bytes() == "ERR denied\n" and reply.is_closed()

    // Nor does a researcher's token do as the loggers' key.
    batch = "BATCH yana\n{two_readings}"
    for datagram in [signed(batch, key: token), signed(batch)[..64]] {
      expect transmit("prober", datagram) == ""
    }
  })
}

test "a batch that can't be saved isn't acknowledged" {
  with_server(() => {
    install("0 1")
    set_disk_fault(:full)
    expect report(two_readings) == "ERR down"
    expect ask(all_readings) == "OK 0"
  })
}

test "when loggers disagree about one time at once, only one is acknowledged" {
  with_server(() => {
    install("0 1")
    lines = List.filled_by(3, i => "2011-07-01T00:00:00Z {i}.000 -")
    replies = simulate(only: [], () => tasks.map_index(3, i => report(lines[i], "logger-{i}")))
    expect replies.sorted() == ["ACK 1", "ERR conflict 2", "ERR conflict 2"]
    winner = replies.find("ACK 1") else panic("one was acknowledged")
    expect ask(all_readings) == "OK 1\n{lines[winner]}"
  })
}

test "a batch that races a new description is never stored under the wrong one" {
  with_server(() => {
    install("0 1")
    replies = simulate(only: [], () => tasks.map_index(2, i => {
      if i == 0 { report(two_readings) } else { ask("INSTALL yana 2010-01-01 0 0 1 2") }
    }))

    outcome = replies + [ask(all_readings)]
    expect outcome == ["ACK 2", "ERR exists", "OK 2\n{two_readings}"]
      or outcome == ["ERR sensors 2", "OK 0", "OK 0"]
  })
}

// This runs many times, each with a different crash, power loss or disk fault inside `simulate`.
test "whatever fails, a batch is stored whole or not at all, and an acknowledged one is kept" {
  with_server(() => {
    install("0 1")
    reply = simulate(() => report(two_readings))

    power_loss()
    start([])
    listing = ask(all_readings)
    expect listing == "OK 2\n{two_readings}" or (listing == "OK 0" and not reply.starts_with("ACK"))
  })
}
