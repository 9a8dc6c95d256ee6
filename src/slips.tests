import ./plan { contact, picture }
import ./rows { Contact }

// Wheat arrives at 105, which leaves 50 GB of the first contact, and all 100 of the second.
fn slips_from(added: Picture, promised: Minute) -> List<(Fate, Bool)> {
  wheat = picture("wheat", 50, 50, promised: promised)
  current = Plan([wheat], [contact("x", 100), contact("y", 200)], 500)
  found = between(current.queue(), current.with_picture(added).queue(), 0, changed_id: added.id)
  found.map(slip => (slip.becomes, slip.breaks_promise()))
}

test "a newer picture delays nobody" {
  expect slips_from(picture("young", each(50, 51), 400), 105).is_empty()
}

test "a promise is broken only after its minute" {
  expect slips_from(picture("old", 10, 20), 107) == [(:arrives(107), false)]
  expect slips_from(picture("old", 10, 20.1), 107) == [(:arrives(108), true)]
}

test "a picture that's late already is listed only if it gets later" {
  expect slips_from(picture("old", 10, 60), 60) == [(:arrives(201), true)]
  expect slips_from(picture("young", 70, 60), 60).is_empty()
}

test "a picture that's pushed past the last contact misses its promise" {
  expect slips_from(picture("old", 10, 151), 9000) == [(:stranded, true)]
}

test "the picture that's being changed isn't listed" {
  expect slips_from(picture("wheat", 150, 50), 105).is_empty()
}

// Wheat is promised for 60, so it's late whatever these contacts are.
fn wheat_by(contacts: [Contact]) -> List<Turn> {
  Plan([picture("wheat", 50, 50, promised: 60)], contacts, 500).queue()
}

fn changes(before: [Turn], after: [Turn], now: Minute = 0) -> List<(Fate, Fate)> {
  between(before, after, now).map(slip => (slip.was, slip.becomes))
}

test "a picture that's late or stranded already is listed when it's bumped" {
  expect changes(wheat_by([contact("x", 100)]), []) == [(:arrives(105), :bumped)]
  expect changes(wheat_by([]), []) == [(:stranded, :bumped)]
}

test "a picture that loses its room is not recorded from the minute when it's taken" {
  expect changes(wheat_by([]), [], now: 49) == [(:stranded, :bumped)]
  expect changes(wheat_by([]), [], now: 50) == [(:stranded, :not_recorded)]
}

test "a picture that's no worse off isn't listed, though it's still late" {
  expect changes(wheat_by([contact("x", 100)]), wheat_by([contact("x", 99)])).is_empty()
  expect changes(wheat_by([]), wheat_by([contact("x", 100)])).is_empty()
  expect changes(wheat_by([]), wheat_by([])).is_empty()
}
