test "a batch has a string's name and a reading on each line" {
  batch = parse("BATCH yana\r\n2021-07-01T09:00:00+09:00 4.5 - -127\r\n")
  expect batch.string == "yana" and batch.entries.size == 1
  expect units.format_time(batch.entries[0].at) == "2021-07-01T00:00:00Z"
  expect batch.entries[0].reading.values == [4_500, none, -127_000]
  expect batch.entries[0].reading.text() == "4.500 - -127.000"
}

test "a malformed line is named" {
  expect parse(each("", "BATCH", "BATCH Yana", "ACK yana")) fails Refusal { fault: :bad, line: 1 }

  expect parse("BATCH yana\n2021-07-01T00:00:00.5Z 1 2") fails Refusal { fault: :bad, line: 2 }

  line = each("", "noon 1 2", "2021-07-01T00:00:00Z 1 warm", "2021-07-01T00:00:00Z 1 0.0625")
  expect parse("BATCH yana\n2021-07-01T00:00:00Z 1 2\n{line}\n") fails Refusal {
    fault: :bad,
    line: 3,
  }
}

test "any values read back as they were written" (values: List<Int?>) {
  reading = Reading { values }
  expect parse("BATCH yana\n2021-07-01T00:00:00Z {reading.text()}").entries[0].reading == reading
}
