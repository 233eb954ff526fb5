// What a scene's researcher and logger do. Every scene's string is called "yana".
import codec
import sha256
import time
import server/scenarios { close, udp_connect_to, write_bytes }
import ../main { logger_key, token }

// ## A researcher

// Sends text on the named connection, which stays open, and returns what arrives.
pub fn send(connection: Str, text: Str) -> Text {
  write_bytes(connection, text, 10s).bytes().utf8_lossy().trim_end()
}

// Signs in on a new connection, and returns the reply to one request.
pub fn ask(request: Str) -> Text {
  expect send("ann", "AUTH {token}\n") == "OK 0"
  reply = send("ann", "{request}\n")
  close("ann")
  reply
}

// Returns the lines of a reply after its first.
pub fn listing(request: Str) -> List<Text> { ask(request).lines()[1..].map(line => "{line}") }

// Installs the string "yana", which freezes at 0 °C, and marks its layers.
pub fn install(depths: Str, marks: [Str] = [], on: Str = "2010-01-01") {
  expect ask("INSTALL yana {on} 0 {depths}") == "OK 0"
  for mark in marks { expect ask("MARK yana {mark}") == "OK 0" }
}

pub fn probe(date: Str, depth: Str) { expect ask("PROBE yana {date} {depth}") == "OK 0" }

// Enters one for September 1 of each year from 2020 on.
pub fn probe_yearly(depths: [Str]) {
  for i, depth in depths { probe("{2020 + i}-09-01", depth) }
}

pub const both_forecasts = ["FORECAST yana", "FORECAST yana probes"]

// ## A logger

pub fn signed(body: Str, key: Str = logger_key) -> Text {
  "{codec.hex(sha256.hmac(key, body).to_send())} {body}"
}

// Sends one datagram, and returns the reply, which is empty if there wasn't one.
pub fn transmit(logger: Str, datagram: Str) -> Text {
  udp_connect_to(logger, 8091)
  write_bytes(logger, datagram, 10s).bytes().utf8_lossy()
}

// Sends readings for the string "yana". It checks that the reply is signed and names this batch,
// and returns the rest of it.
pub fn report(lines: Str, logger: Str = "logger") -> Text {
  datagram = signed("BATCH yana\n{lines}")
  reply = transmit(logger, datagram)
  if reply.is_empty() { return "" }
  expect reply == signed(reply[65..])
  expect reply[69..85] == datagram[..16]
  "{reply[65..68]}{reply[85..].trim_end()}"
}

// ## Runs of readings

pub fn days(first: Str, last: Str) -> List<time.Date> {
  from = time.Date.parse(first) else panic("that's a date")
  from.through(time.Date.parse(last) else panic("that's a date"))
}

pub fn days_of(year: Int) -> List<time.Date> { days("{year}-01-01", "{year}-12-31") }

// Reports one reading on each date, in one batch.
pub fn report_on(dates: [time.Date], values_on: fn(time.Date) -> Text, hour: Int = 0) {
  lines = dates.map(date => "{date}T{hour.zero_pad(2)}:00:00Z {values_on(date)}")
  expect report(lines.join("\n")) == "ACK {lines.size}"
}

// Reports the same values on every `step`th day from `first` through `last`.
pub fn report_days(first: Str, last: Str, values: Str, step: Size = 1) {
  report_on(days(first, last).chunks(step).map(chunk => chunk[0]), _ => values)
}

pub fn report_winter(year: Int, values: Str) {
  report_days("{year}-01-01", "{year}-06-30", values, 10)
}

pub fn report_summer(year: Int, values: Str) {
  report_days("{year}-07-01", "{year}-12-31", values, 10)
}

// Returns `warm` in July and August, and `cold` in the other months.
pub fn seasonal(date: time.Date, warm: Str, cold: Str = "-10") -> Text {
  if date.month is 7 | 8 { warm } else { cold }
}

// Reports every day of a year. The top sensor reads `top` in July and August, and otherwise -10.
pub fn report_year(year: Int, top: Int, others: Str) {
  report_on(days_of(year), date => "{seasonal(date, "{top}")} {others}")
}

// Reports four readings on each date, which in July and August make a wave that peaks at noon. In
// the other months the sensors read `cold`, or else all read -10.
pub fn report_waves(dates: [time.Date], off_peak: Str, at_noon: Str, cold: Str? = none) {
  frozen = off_peak.words().map(_ => "-10").join(" ")
  for hour in [0, 6, 12, 18] {
    warm = if hour == 12 { at_noon } else { off_peak }
    report_on(dates, date => seasonal(date, warm, cold else frozen), hour)
  }
}

// ## Records that several files start from

// Reports 2020 to 2022, in which the sensors show thaw to 0.2, 0.3 and 0.4 m.
pub fn report_usual_years() {
  for i in 0..3 { report_year(2020 + i, i + 2, "{i - 8} -12 -12") }
}

// The top sensor's summers from 2020 to 2025: three steady ones, and then three that warm.
pub const late_warming = [2, 2, 2, 3, 4, 5]

// The sensors show thaw to a tenth of that, in meters.
pub fn report_late_warming() {
  for i, top in late_warming { report_year(2020 + i, top, "{top - 10} -12 -12") }
}

// Installs a string with sensors at 0, 0.3 and 1 m, and reports Julys that show it to have risen
// 0.1 m between 2011 and 2012.
pub fn install_heaved(marks: [Str] = []) {
  install("0 0.3 1", marks)
  report_waves(days("2011-07-10", "2011-07-30"), "2 1 -1", "10 2 -1")
  report_waves(days("2012-07-10", "2012-07-30"), "2 1 -1", "10 3 -1")
}
