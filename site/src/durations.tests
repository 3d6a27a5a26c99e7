test "the usual spellings are read" {
  expect read("12.5") == 12_500
  expect read(" 850ms ") == 850
  expect read("5.1 s") == 5100
  expect read("1m30s") == 90_000
  expect read("1H 2 min") == 3_720_000
  expect read("1:30") == 90_000
  expect read("1:02:03.5") == 3_723_500
}

test "a time of zero still costs something" { expect read("0.000") == 1 }

test "what isn't a length of time is refused" {
  text = each("", "s", ".", "-3", "1e3", "nan", "3 apples", "1m 30", "1:75", "1:2:3:4", "25h", "é")
  expect read(text) is none
  expect read("9".repeat(400)) is none
}

test "times are rounded for reading, and carry into the next unit" {
  expect [0, 850, 4240, 9960, 42_400].map(show) == ["0s", "850ms", "4.2s", "10s", "42s"]
  expect [59_600, 185_000, 3_599_600].map(show) == ["1m 00s", "3m 05s", "1h 00m"]
}

test "an exact time reads back the same" (millis: Millis) {
  expect read(show_exactly(millis)) == millis
}
