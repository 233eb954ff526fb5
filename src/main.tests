// These tests run the real main on a simulated network, disk and clock.
import server/scenarios { checkpoint, close, power_loss, send_sigterm, start, write_bytes }

with scenarios

const token = "0123456789abcdef0123"

fn with_server(scenario: fn()) {
  scenarios.run(main, settings: ["--listen", "127.0.0.1:8090", "TOKENS=ann:{token}"], scenario)
}

// Sends text on the named connection, which stays open, and returns what arrives.
fn send(connection: Str, text: Str) -> Text {
  write_bytes(connection, text, 10s).bytes().utf8_lossy().trim_end()
}

// Signs in on a new connection, and returns the reply to one request.
fn ask(request: Str) -> Text {
  expect send("ann", "AUTH {token}\n") == "OK 0"
  reply = send("ann", "{request}\n")
  close("ann")
  reply
}

test "without a token, nothing is read or changed" {
  with_server(() => {
    greeting = each("", "AUTH\n", "AUTH \n", "AUTH ann\n", "AUTH {token}4\n", "STRINGS\n")
    reply = write_bytes("stranger", "{greeting}INSTALL yana 2020-01-01 0 0 1\nSTRINGS\n", 1s)
    expect reply.bytes() == "ERR denied\n" and reply.is_closed()
    expect ask("STRINGS") == "OK 0"
  })
}

test "an installed string survives a power failure" {
  with_server(() => {
    expect ask("INSTALL yana 2020-01-01 0 0 0.5 1 2") == "OK 0"
    power_loss()
    start([])
    expect ask("STRINGS") == "OK 1\nyana"
  })
}

test "a string that's described wrongly is rejected" {
  with_server(() => {
    expect ask("INSTALL yana") == "ERR args"
    expect ask("INSTALL Yana 2020-01-01 0 0 1") == "ERR bad"
    expect ask("INSTALL yana 2020-02-30 0 0 1") == "ERR bad"
    expect ask("INSTALL yana 2020-01-01 0 -1 1") == "ERR bad"
    for depths in ["1", "1 0.5", "1 1", "1 1.009", List.filled_by(65, i => "{i}").join(" ")] {
      expect ask("INSTALL yana 2020-01-01 0 {depths}") == "ERR spacing"
    }

    expect ask("STRINGS") == "OK 0"
  })
}

test "a line that isn't a command closes the connection, and the lines after it aren't run" {
  with_server(() => {
    expect send("bo", "AUTH {token}\n") == "OK 0"
    reply = write_bytes("bo", "HELLO\nINSTALL yana 2020-01-01 0 0 1\n", 1s)
    expect reply.bytes() == "ERR unknown\n" and reply.is_closed()
    expect ask("STRINGS") == "OK 0"
  })
}

test "a shutdown doesn't wait for an idle client" {
  with_server(() => {
    expect send("bo", "AUTH {token}\n") == "OK 0"
    since = checkpoint()
    send_sigterm()
    expect since.exit_codes() == [0] and checkpoint().at - since.at < 1000
  })
}
