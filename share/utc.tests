test "a typed time is read as UTC, and is written back as it was typed" {
  typed = UtcTime.read("1970-01-02T09:05") else panic("that's a time")
  expect typed.minute == 1440 + 9 * 60 + 5
  expect "{typed}" == "1970-01-02T09:05"
  expect day_and_clock(typed.minute) == "2 Jan 09:05"
}

test "a time needs a real day and a real hour" {
  expect UtcTime.read(each("", "2027-03-01", "2027-02-30T09:00", "2027-03-01T25:00")) is none
}
