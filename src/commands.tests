import ./protocol
import ./queries

// Two writes with the same subject may undo each other. Others have nothing to do with each other.
table Write   | subject: Str | line: Str {
  install     | "string"     | "INSTALL yana 2010-01-01 0 0 1"
  retire      | "sensor 1"   | "RETIRE yana 1 2011-01-01"
  set_aside   | "sensor 1"   | "RETIRE yana 1 2010-05-01 2010-05-02"
  reinstate   | "sensor 1"   | "RETIRE yana 1 -"
  retire_next | "sensor 2"   | "RETIRE yana 2 2011-01-01"
  lift        | "2011"       | "LIFT yana 2011 0.1"
  unlift      | "2011"       | "LIFT yana 2011 -"
  lift_later  | "2012"       | "LIFT yana 2012 0.2"
  mark        | "calf"       | "MARK yana calf 1 2"
  move_mark   | "calf"       | "MARK yana calf 2 3"
  unmark      | "calf"       | "MARK yana calf -"
  mark_more   | "tusk"       | "MARK yana tusk 1 2"
  probe       | "september"  | "PROBE yana 2011-09-01 0.5"
  probe_again | "september"  | "PROBE yana 2011-09-01 >=0.6"
  unprobe     | "september"  | "PROBE yana 2011-09-01 -"
  probe_early | "july"       | "PROBE yana 2011-07-01 0.2"
}

fn send(edit state: State, write: Write) {
  :command(command) = protocol.parse(write.line) else panic("that's a write")
  run(edit state, command, time.Date { year: 2020, month: 1, day: 1 }.start_of_day())
}

fn settings_of(state: State) -> List<Text> {
  queries.run(state, :describe("yana")) + queries.run(state, :forecast("yana", :sensors, none))
}

test "a write that still stands changes nothing when it's repeated" (later: List<Write>) {
  writes = [Write.install] + later
  var state = State()
  for write in writes { send(edit state, write) }

  expected = settings_of(state)
  for index, write in writes {
    if writes[index + 1..].any(other => other.subject == write.subject) { continue }
    send(edit state, write)
    expect settings_of(state) == expected
  }
}
