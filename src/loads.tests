import ./plan {
  FewMinutes, Gap, Playback, SmallRate, SmallReport, SmallSize, never_empty, play_out, small_plan,
}

test "a contact's shares are what the recorder sends in it, in order" (
  shots: List<(Gap, SmallSize)>,
  passes: List<(Gap, FewMinutes, SmallRate)>,
  reports: List<SmallReport?>,
) {
  current = small_plan(shots, passes, reports: reports)
  Playback { arrived, sent, .. } = play_out(current)
  for contact in current.contacts {
    shares = shares_of(contact, current, current.queue())
    expect shares.map(it => (it.id, contact.id)) == sent.keys().filter(ids => ids.1 == contact.id)
    for share in shares {
      expect share.amount == sent[(share.id, contact.id)]
      expect share.is_last == (arrived.get(share.id)?.contact == contact)
    }
  }
}

test "every load can be worked out after five years in which the recorder was never empty" {
  current = never_empty()
  queue = current.queue()
  expect current.contacts.all(contact => shares_of(contact, current, queue).size == 5)
}
