test "a typed time is read as UTC, and is written back as it was typed" {
  typed = UtcTime.read("1970-01-02T09:05") else panic("that's a time")
  expect typed.minute == 1440 + 9 * 60 + 5
  expect "{typed}" == "1970-01-02T09:05"
  expect day_and_clock(typed.minute) == "2 Jan 09:05"
}

test "a time needs a real day and a real hour" {
  expect UtcTime.read(each("", "2027-03-01", "2027-02-30T09:00", "2027-03-01T25:00")) is none
}

test "a span has its two largest units" {
  expect [0, 59, 60, 125, 1440, 4565].map(span)
    == ["0 min", "59 min", "1 h", "2 h 5 min", "1 d", "3 d 4 h"]
}
