import ./plan { Plan, contact, picture }

// Wheat arrives at 105, which leaves 50 GB of the first contact, and all 100 of the second.
fn slips_from(added: Picture, promised: Minute) -> List<(Fate, Bool)> {
  wheat = picture("wheat", 50, 50, promised: promised)
  current = Plan([wheat], [contact("x", 100), contact("y", 200)], 500)
  found = between(current.queue(), current.with_picture(added).queue(), changed_id: added.id)
  found.map(slip => (slip.becomes, slip.breaks_promise()))
}

test "a newer picture delays nobody" {
  expect slips_from(picture("young", each(50, 51), 400), 105).is_empty()
}

test "a promise is broken only after its minute" {
  expect slips_from(picture("old", 10, 20), 107) == [(:arrives(107), false)]
  expect slips_from(picture("old", 10, 20.1), 107) == [(:arrives(108), true)]
}

test "a picture that's late already is listed only if it gets later" {
  expect slips_from(picture("old", 10, 60), 60) == [(:arrives(201), true)]
  expect slips_from(picture("young", 70, 60), 60).is_empty()
}

test "a picture that's pushed past the last contact misses its promise" {
  expect slips_from(picture("old", 10, 151), 9000) == [(:stranded, true)]
}

test "the picture that's being changed isn't listed" {
  expect slips_from(picture("wheat", 150, 50), 105).is_empty()
}
