// LAYERS: the frozen and thawed ground in one reading.
import server/scenarios
import ../main { with_server }
import ./helpers { ask, install, report }

with scenarios

test "layers come from the latest reading, or the latest by a given time" {
  with_server(() => {
    expect ask("LAYERS yana") == "ERR missing"
    install("0 1 2")
    expect ask("INSTALL yana-2 2010-01-01 0 0 1") == "OK 0"
    expect report("2011-11-01T00:00:00Z -3 1 -1\n2011-08-01T00:00:00Z 9 -1 -3") == "ACK 2"

    expect ask("LAYERS yana")
      == "OK 4\nat 2011-11-01T00:00:00Z\nfrozen 0.000 0.750\npocket 0.750 1.500\nfrozen 1.500 2.000"
    expect ask("LAYERS yana 2011-10-31T23:59:59Z")
      == "OK 3\nat 2011-08-01T00:00:00Z\nthawed 0.000 0.900\nfrozen 0.900 2.000"
    expect ask("LAYERS yana 2011-07-01T00:00:00Z") == "ERR empty"
    expect ask("LAYERS yana-2") == "ERR empty"
  })
}

test "a broken sensor is never taken for frozen or thawed ground" {
  with_server(() => {
    install("0 1 2")
    broken = each("-", "85", "-127")
    expect report("2011-08-01T00:00:00Z 9 2 {broken}") == "ACK 1"
    expect ask("LAYERS yana") == "OK 2\nat 2011-08-01T00:00:00Z\nthawed 0.000 >=1.000"
    expect report("2011-08-02T00:00:00Z {broken} - -") == "ACK 1"
    expect ask("LAYERS yana") == "OK 1\nat 2011-08-02T00:00:00Z"
  })
}

test "salty ground is thawed below 0 °C" {
  with_server(() => {
    expect ask("INSTALL yana 2010-01-01 -1.5 0 1") == "OK 0"
    expect report("2011-08-01T00:00:00Z -0.5 -2.5") == "ACK 1"
    expect ask("LAYERS yana").ends_with("thawed 0.000 0.500\nfrozen 0.500 1.000")
  })
}
