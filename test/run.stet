// Runs the built server at its largest sizes, on real sockets and a real disk: thirty years of 64
// sensors in full datagrams, a century of pockets, and as many strings, marks, retirements and
// probes as fit. It's killed before anything is read back.
//
// PROGRAM is the server's path, and PORT is a free port.
import codec
import exec
import net
import settings
import sha256
import tasks
import time

const token = "0123456789abcdef0123"
const logger_key = "the loggers' own secret"
const max_body_size = 65_507 - 65
const first_year = 1991
const last_year = 2020

fn start_server(port: net.Port) -> exec.Child {
  program = Env.get("PROGRAM") else panic("PROGRAM isn't set")
  address = "127.0.0.1:{port}"
  command = exec.any_program("env", [
    "TOKENS=ann:{token}",
    "LOGGER_KEY={logger_key}",
    "{program}",
    "--listen",
    address,
    "--collect",
    address,
  ])
  :started(server) = exec.start(command, exec.Start { output: :pipe, error: :inherit })
    else panic("the server didn't start")
  if Exec.stream(server, :output)?.next() is none { panic("the server didn't start") }
  server
}

// Signs in, sends requests, and returns the last one's listing. The last line ends the connection.
fn ask(port: net.Port, requests: [Text]) -> List<Text> {
  connection = net.connect("127.0.0.1", port)
  connection.add("AUTH {token}\n{requests.join("\n")}\nBYE\n".bytes)
  var bytes = List<u8>()
  while connection.next() is some(piece) { bytes.extend(piece) }

  text = bytes.utf8_lossy()
  lines = text.lines()
  if lines.count(line => line.starts_with("OK ")) != requests.size + 1 { panic("a request failed") }
  lines[requests.size + 1..lines.size - 1].map(line => "{line}")
}

fn report(socket: net.Socket, body: Str) {
  signature = codec.hex(sha256.hmac(logger_key, body).to_send())
  if Udp.write(socket, "{signature} {body}") is not :sent { panic("a batch wasn't sent") }
  var reply = List<u8>()
  _ = tasks.limit_waits(30s, () => Udp.receive(socket, edit reply, 200))
  if not reply.contains(" ACK {signature[..16]} ") { panic("a batch wasn't acknowledged") }
}

// The sensors are 10 cm apart. Summer thaws to 1.05 m in the first year, and 10 cm more in each.
fn reading(date: time.Date, hour: Int) -> Text {
  thawed = if date.month >= 7 { 11 + date.year - first_year } else { 0 }
  "{date}T{hour.zero_pad(2)}:00:00Z{" 2.125".repeat(thawed)}{" -2.125".repeat(64 - thawed)}\n"
}

fn report_every_year(port: net.Port) {
  :ok(socket) = Udp.connect("127.0.0.1", port) else panic("there's no UDP socket")
  first = time.Date { year: first_year, month: 1, day: 1 }
  var body = "BATCH yana\n"
  for date in first.through(time.Date { year: last_year, month: 12, day: 31 }) {
    for hour in 0..24 {
      line = reading(date, hour)
      if body.size + line.size > max_body_size {
        report(socket, body)
        body = "BATCH yana\n"
      }

      body.add(line)
    }
  }

  report(socket, body)
}

// Every other sensor thaws, stalls near freezing through fifty years with outages, and is then a
// pocket for fifty more. So each pocket's past has to be searched as far back as it can be.
fn report_stalled_century(port: net.Port) {
  :ok(socket) = Udp.connect("127.0.0.1", port) else panic("there's no UDP socket")
  for year in 1920..=2020 {
    (pair, step) = if 1920 < year <= 1970 { (" -0.05 -0.05", 20) } else { (" -0.05 1", 10) }
    dates = time.Date { year, month: 1, day: 1 }.through(time.Date { year, month: 12, day: 31 })
    lines = dates.chunks(step).map(chunk => "{chunk[0]}T00:00:00Z{pair.repeat(32)}")
    report(socket, "BATCH lena\n{lines.join("\n")}")
  }
}

// Each probe has a year of its own, and is a millimeter deeper than the last. The sensors show thaw
// to 5 cm in every one of them.
fn report_probed_millennium(port: net.Port) {
  :ok(socket) = Udp.connect("127.0.0.1", port) else panic("there's no UDP socket")
  var lines = List<Text>()
  for year in 1021..=2020 {
    dates = time.Date { year, month: 7, day: 1 }.through(time.Date { year, month: 12, day: 31 })
    lines.append(dates.chunks(11).map(chunk => "{chunk[0]}T00:00:00Z 1{" -1".repeat(63)}"))
  }

  for batch in lines.chunks(300) { report(socket, "BATCH kolyma\n{batch.join("\n")}") }
  _ = ask(port, List.filled_by(1_000, i => "PROBE kolyma {1021 + i}-09-01 1.{i.zero_pad(3)}"))
}

// Every sensor but the top two and the deepest is in a pocket for a thousand summers, so each of
// them has the longest line that it can. The pocket's top rises a little halfway through.
fn report_pocket_millennium(port: net.Port) {
  :ok(socket) = Udp.connect("127.0.0.1", port) else panic("there's no UDP socket")
  var lines = List<Text>()
  for year in 1021..=2020 {
    dates = time.Date { year, month: 7, day: 1 }.through(time.Date { year, month: 12, day: 31 })
    pocket = (if year <= 1520 { " 1" } else { " 3" }).repeat(61)
    lines.append(dates.chunks(11).map(chunk => "{chunk[0]}T00:00:00Z 1 -1{pocket} -1"))
  }

  for batch in lines.chunks(300) { report(socket, "BATCH omolon\n{batch.join("\n")}") }
}

fn check(port: net.Port, request: Str, size: Int, last_line: Str) {
  started = Clock.monotonic()
  lines = ask(port, [request])
  took = Clock.monotonic() - started
  Console.print("{request}: {took}")
  if took > 15s { panic("the reply was too slow") }
  found = lines.last() else ""
  if lines.size != size or not found.starts_with(last_line) {
    Console.print("got {lines.size} lines, ending with: {found}")
    panic("the reply was wrong")
  }
}

fn main() {
  port = settings.port("PORT") else panic("PORT isn't set")
  first_run = start_server(port)
  depths = List.filled_by(64, i => "{i / 10}.{i % 10}").join(" ")
  _ = ask(port, ["INSTALL yana {first_year}-01-01 0 {depths}"])
  _ = ask(port, List.filled_by(1_000, i => "MARK yana bone-{i} 5 6"))
  _ = ask(port, List.filled_by(1_000, i => "RETIRE yana 64 {3_000 + i}-01-01"))
  _ = ask(port, ["INSTALL lena 1920-01-01 0 {depths}"])
  _ = ask(port, List.filled_by(1_000, i => "MARK lena bone-{i} 3.2 3.2"))
  _ = ask(port, ["INSTALL kolyma 1021-01-01 0 {depths}"])
  _ = ask(port, List.filled_by(1_000, i => "MARK kolyma bone-{i} 5 6"))
  _ = ask(port, ["INSTALL omolon 1021-01-01 0 {depths}"])
  _ = ask(port, List.filled_by(1_000, i => "MARK omolon bone-{i} 0.1 0.1"))
  _ = ask(port, List.filled_by(9_996, i => "INSTALL spare-{i} 2020-01-01 0 {depths}"))
  report_every_year(port)
  report_stalled_century(port)
  report_probed_millennium(port)
  report_pocket_millennium(port)
  _ = exec.stop(first_run, :kill, 10s)

  server = start_server(port)
  check(port, "STRINGS", 10_000, "yana 2020-12-31T23:00:00Z")
  check(port, "DESCRIBE yana", 66, "sensor 64 6.300")
  check(port, "READINGS yana 2000-01-01T00:00:00Z", 1_000, "2000-02-11T15:00:00Z -2.125")
  check(port, "LAYERS yana", 3, "frozen 3.950 6.300")
  check(port, "THAW yana", 30, "2020 3.950")
  check(port, "WINTERS yana", 30, "2020 frozen-through 0.000 6.300")
  check(port, "WINTERS lena", 51 * 32 + 50, "2020 unfrozen 6.205 >=6.300 never-seen-frozen")
  check(port, "PAUSES yana 2020", 0, "")
  check(port, "HEAVE yana", 30, "2020 unknown")
  check(port, "FORECAST yana", 1_001, "bone-999 5.000 6.000 expected 2031 earliest 2031")
  check(port, "FORECAST lena", 1_001, "bone-999 3.200 3.200 unknown")
  check(port, "DESCRIBE kolyma", 1_066, "probe 2020-09-01 1.999")
  check(port, "THAW kolyma", 1_000, "2020 0.050 probed 1.999")
  check(port, "FORECAST kolyma", 1_001, "bone-999 5.000 6.000 unknown")
  check(port, "FORECAST kolyma probes", 1_001, "bone-999 5.000 6.000 expected 5021 earliest 5021")
  check(port, "FORECAST omolon", 1_001, "bone-999 0.100 0.100 unknown pocket-reaches 2521")
  check(port, "FORECAST omolon since 1521", 1_001, "bone-999 0.100 0.100 not-approaching")
  check(port, "FORECAST lena since 1990", 1_001, "bone-999 3.200 3.200 unknown")
  check(port, "FORECAST kolyma since 1521", 1_001, "bone-999 5.000 6.000 unknown")
  check(
    port,
    "FORECAST kolyma probes since 1521",
    1_001,
    "bone-999 5.000 6.000 expected 5021 earliest 5021",
  )
  if exec.stop(server, :term, 10s) is not :exited(0) { panic("the server didn't stop cleanly") }
}
