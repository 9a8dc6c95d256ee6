fn numbered(pasted: Str) -> List<(Int, List<Text>)> {
  rows_in(pasted).map(row => (row.number, row.cells))
}

test "rows with nothing in them are skipped, but counted" {
  expect numbered("\n \na,b\n,\nc\n  ") == [(3, ["a", "b"]), (5, ["c"])]
  expect numbered("\t\r\n\ta,b\r\n") == [(2, ["", "a,b"])]
  expect numbered("\n\n\"a") fails e and e.message.starts_with("Line 3 ")
}

test "a bad cell gets its type's message, whether it's out of range or can't be read" {
  for (pasted, message) in [
    (" , 2027-03-01 12:00, 8, 4", "Name the station in up to 40 characters."),
    ("Troll, 2027-03-01 12:00, 181, 4", "Enter from 1 to 180 minutes."),
    ("Troll, 2027-03-01 12:00, eight, 4", "Enter from 1 to 180 minutes."),
    (
      "Troll, 2027-03-01 12:00, 8, 4.25",
      "Enter from 0.1 to 1,000 GB a minute, to one decimal place.",
    ),
  ] {
    expect rows_in(pasted)[0].entry() fails e and e.message == message
  }
}
