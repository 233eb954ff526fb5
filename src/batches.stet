// A batch of readings as a logger sends it, once its signature has been checked.
import time
import ./units { Name }

// One value for each sensor, from the top down, in thousandths of a degree. They're kept just as
// they were sent, even a broken sensor's nonsense. It's none where the logger got no value.
pub data Reading { values: List<Int?> }

pub data Entry { line: Int, at: Moment, reading: Reading }
pub data Batch { string: Name, entries: List<Entry> }

// The logger is told the case's name, which README.md explains.
pub type Fault = bad | missing | sensors | early | future | conflict

// Why a batch was refused, and its first line at fault, counting from 1.
pub data Refusal { fault: Fault, line: Int }

pub fn parse(body: [u8]) -> Batch {
  lines = body.utf8_lossy().lines().map(line => copy line)
  string = parse_header(lines.first() else "") else fail Refusal { fault: :bad, line: 1 }
  var entries = List<Entry>()
  for index in 1..lines.size {
    line = index + 1
    entries.push(parse_entry(line, lines[index]) else fail Refusal { fault: :bad, line })
  }

  Batch { string, entries }
}

fn parse_header(text: Str) -> Name? {
  ["BATCH", name] = text.words().list()[..] else return none
  Name.of(name)
}

fn parse_entry(line: Int, text: Str) -> Entry? {
  words = text.words().list()
  at = try time.parse(try words.first())
  if at != Moment.from_seconds(at.seconds()) { return none }  // Replies show only whole seconds.
  var values = List<Int?>()
  for word in words[1..] {
    values.push(if word == "-" { none } else { some(try units.parse_thousandths(word)) })
  }

  Entry { line, at, reading: Reading { values } }
}

pub fn Reading.text(self) -> Text {
  @values.map(value => value.map(known => units.format_thousandths(known)) else "-").join(" ")
}
