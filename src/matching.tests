import ./plan { contact }
import ./rows { Station }

test "a row matches a contact that starts up to ten minutes either side of it" {
  saved = [contact("a", 660)]
  expect contact_for(saved, "Kiruna", each(650, 660, 670))?.id == "a"
  expect contact_for(saved, "Kiruna", each(649, 671)) is none
  expect contact_for([], "Kiruna", 660) is none
}

test "of two contacts it matches the nearer, or on a tie the earlier" {
  saved = [contact("a", 660, minutes: 5), contact("b", 680, minutes: 5)]
  expect contact_for(saved, "Kiruna", 670)?.id == "a"

  closer = [contact("a", 660, minutes: 5), contact("b", 666, minutes: 5)]
  expect [662, 663, 664].map(it => contact_for(closer, "Kiruna", it)?.id else "") == ["a", "a", "b"]
}

test "another station's contact never matches, however near it is" {
  saved = [contact("a", 650), Contact { ..contact("b", 660), station: "Troll" }]
  expect contact_for(saved, "Kiruna", 660)?.id == "a"
  expect contact_for(saved, each("Inuvik", "Kiruna 2"), 660) is none
}

// The form for one contact saves its station untrimmed, but a row's is always trimmed.
test "a station is the same in any case, and with spaces around it" {
  saved = [Contact { ..contact("a", 660), station: each("Tromsø", " TROMSØ ") }]
  expect contact_for(saved, each("tromsø", "TROMSØ"), 660)?.id == "a"
  expect contact_for(saved, "Tromso", 660) is none
}

// A name is made of these, and each has several ways to be written.
type Piece = i | acute_i | a | umlaut_a | cedilla_s | sharp_s | hyphen | space

fn Piece.spellings(self) -> List<Text> {
  match self {
    :i => ["i", "I", "ı", "İ", "I\u{307}"]
    :acute_i => ["í", "Í", "i\u{301}", "ı\u{301}"]
    :a => ["a", "A"]
    :umlaut_a => ["ä", "Ä", "a\u{308}"]
    :cedilla_s => ["ş", "Ş", "S\u{327}"]
    :sharp_s => ["ß", "SS", "ss"]
    :hyphen => ["-"]
    :space => [" ", "  ", "\t", "\u{a0}", "\u{2009}", "\u{202f}", "\u{3000}", " \u{a0}"]
  }
}

type Written { piece: Piece, as_saved: u8, as_pasted: u8 }

fn spelled(piece: Piece, choice: u8) -> Text {
  spellings = piece.spellings()
  copy spellings[Int(choice) % spellings.size]
}

fn is_match(saved: Str, pasted: Str) -> Bool {
  station = Station.of(saved) else panic("the name is short enough")
  contact_for([Contact { ..contact("a", 660), station }], pasted, 660) is not none
}

test "a station is the same however each of its letters and spaces is written" (
  name: [Written; 8],
) {
  saved = name.map(it => spelled(it.piece, it.as_saved)).join("")
  expect is_match("x{saved}", "X{name.map(it => spelled(it.piece, it.as_pasted)).join("")}")
}

test "a station that differs in any other way is another" (one: Written, other: Written) {
  (saved, pasted) = (spelled(one.piece, one.as_saved), spelled(other.piece, other.as_pasted))
  expect is_match("x{saved}y", "x{pasted}y") == (one.piece == other.piece)
  expect not is_match("x{saved}y", "xy")
  expect not is_match("xz{saved}", "xż{saved}")  // Only the dot of an i is ignored.
}
