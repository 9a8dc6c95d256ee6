import ./plan { contact }

test "a row matches a contact that starts up to ten minutes either side of it" {
  saved = [contact("a", 660)]
  expect contact_for(saved, "Kiruna", each(650, 660, 670))?.id == "a"
  expect contact_for(saved, "Kiruna", each(649, 671)) is none
  expect contact_for([], "Kiruna", 660) is none
}

test "of two contacts it matches the nearer, or on a tie the earlier" {
  saved = [contact("a", 660, minutes: 5), contact("b", 680, minutes: 5)]
  expect contact_for(saved, "Kiruna", 670)?.id == "a"

  closer = [contact("a", 660, minutes: 5), contact("b", 666, minutes: 5)]
  expect [662, 663, 664].map(it => contact_for(closer, "Kiruna", it)?.id else "") == ["a", "a", "b"]
}

test "another station's contact never matches, however near it is" {
  saved = [contact("a", 650), Contact { ..contact("b", 660), station: "Troll" }]
  expect contact_for(saved, "Kiruna", 660)?.id == "a"
  expect contact_for(saved, each("Inuvik", "Kiruna 2"), 660) is none
}

// The form for one contact saves its station untrimmed, but a row's is always trimmed.
test "a station is the same in any case, and with spaces around it" {
  saved = [Contact { ..contact("a", 660), station: each("Tromsø", " TROMSØ ") }]
  expect contact_for(saved, each("tromsø", "TROMSØ"), 660)?.id == "a"
  expect contact_for(saved, "Tromso", 660) is none
}
