// Reading a plan out of the store. Nothing from before a minute when the recorder was empty can
// affect what comes after it. So the store notes such minutes once they've passed, and a plan is
// read from the nearest one, and not from the start of the mission.
part of state

// A plan that gives the same answers as the whole history would, from `first` to `last`, for every
// picture and contact that reaches into that time. With no `last`, it has all of the future too.
fn State.plan_covering(self, first: Minute, last: Minute?) -> Plan {
  earlier = @empty_minutes.all().through(first - max_contact_minutes).reversed().limit(1).keys()
  later =
    last.map(it => @empty_minutes.all().from(it + max_contact_minutes).limit(1).keys()) else []
  (start, end) = (earlier.first() else 0, later.first())

  pictures = @pictures.all_by(it => it.taken).from(start).before(end)
  contacts =
    @contacts.all_by(it => it.ends).from(start).before(end.map(it => it + max_contact_minutes))
  Plan(pictures.values(), contacts.values(), @capacity)
}

fn State.note_empty_minutes(edit self, now: Minute) {
  // If the server's clock has been put back, these minutes are open to change again.
  for minute in @empty_minutes.all().from(now + 1).keys() { @empty_minutes.remove(minute) }

  // Pictures before the latest note have been looked at already.
  latest = @empty_minutes.all().reversed().limit(1).keys().first() else 0
  for minute in @plan_covering(now, none).empty_minutes() {
    if latest < minute <= now { @empty_minutes.put(minute, true) }
  }
}
