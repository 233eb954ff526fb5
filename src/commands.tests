import ./protocol
import ./queries

// Two writes with the same subject may undo each other. Others have nothing to do with each other.
table Write   | subject: Str | line: Str {
  install     | "string"     | "INSTALL yana 2010-01-01 0 0 1"
  retire      | "sensor 1"   | "RETIRE yana 1 2011-01-01"
  set_aside   | "sensor 1"   | "RETIRE yana 1 2010-05-01 2010-05-02"
  reinstate   | "sensor 1"   | "RETIRE yana 1 -"
  retire_next | "sensor 2"   | "RETIRE yana 2 2011-01-01"
  lift        | "2011"       | "LIFT yana 2011 0.1"
  unlift      | "2011"       | "LIFT yana 2011 -"
  lift_later  | "2012"       | "LIFT yana 2012 0.2"
  mark        | "calf"       | "MARK yana calf 1 2"
  move_mark   | "calf"       | "MARK yana calf 2 3"
  unmark      | "calf"       | "MARK yana calf -"
  mark_more   | "tusk"       | "MARK yana tusk 1 2"
}

fn send(edit state: State, write: Write) {
  :command(command) = protocol.parse(write.line) else panic("that's a write")
  run(edit state, command)
}

fn settings_of(state: State) -> List<Text> {
  queries.run(state, :describe("yana")) + queries.run(state, :forecast("yana"))
}

test "a write that still stands changes nothing when it's repeated" (later: List<Write>) {
  writes = [Write.install] + later
  var state = State()
  for write in writes { send(edit state, write) }

  expected = settings_of(state)
  for index, write in writes {
    if writes[index + 1..].any(other => other.subject == write.subject) { continue }
    send(edit state, write)
    expect settings_of(state) == expected
  }
}
