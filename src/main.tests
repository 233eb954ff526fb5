// These tests run the real main on a simulated network, disk and clock.
import server/scenarios { checkpoint, power_loss, send_sigterm, start, write_bytes }

with scenarios

fn with_server(scenario: fn()) {
  scenarios.run(main, settings: ["--listen", "127.0.0.1:8090"], scenario)
}

// Sends a request on the named connection, which stays open, and returns the reply.
fn ask(connection: Str, request: Str) -> Text {
  write_bytes(connection, "{request}\n", 10s).bytes().utf8_lossy().trim_end()
}

test "an installed string survives a power failure" {
  with_server(() => {
    expect ask("before", "INSTALL yana 2020-01-01 0 0 0.5 1 2") == "OK 0"
    power_loss()
    start([])
    expect ask("after", "STRINGS") == "OK 1\nyana"
  })
}

test "a string that's described wrongly is rejected" {
  with_server(() => {
    expect ask("ann", "INSTALL yana") == "ERR args"
    expect ask("ann", "INSTALL Yana 2020-01-01 0 0 1") == "ERR bad"
    expect ask("ann", "INSTALL yana 2020-02-30 0 0 1") == "ERR bad"
    expect ask("ann", "INSTALL yana 2020-01-01 0 -1 1") == "ERR bad"
    for depths in ["1", "1 0.5", "1 1", "1 1.009", List.filled_by(65, i => "{i}").join(" ")] {
      expect ask("ann", "INSTALL yana 2020-01-01 0 {depths}") == "ERR spacing"
    }

    expect ask("ann", "STRINGS") == "OK 0"
  })
}

test "a line that isn't a command closes the connection, and the lines after it aren't run" {
  with_server(() => {
    reply = write_bytes("stranger", "HELLO\nINSTALL yana 2020-01-01 0 0 1\n", 1s)
    expect reply.bytes() == "ERR unknown\n" and reply.is_closed()
    expect ask("ann", "STRINGS") == "OK 0"
  })
}

test "a shutdown doesn't wait for an idle client" {
  with_server(() => {
    expect ask("ann", "STRINGS") == "OK 0"
    since = checkpoint()
    send_sigterm()
    expect since.exit_codes() == [0] and checkpoint().at - since.at < 1000
  })
}
