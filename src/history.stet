// Reading a plan out of the store. Nothing from before a minute when the recorder was empty can
// affect what comes after it. So the store notes such minutes once they've passed, and a plan is
// read from the nearest one, and not from the start of the mission.
part of state

// A plan that gives the same answers as the whole history would, from `first` to `last`, for every
// picture and contact that reaches into that time. With no `last`, it has all of the future too.
fn State.plan_covering(self, first: Minute, last: Minute?) -> Plan {
  claim if @is_valid() { result.is_sound() }
  claim @is_source_of(result) and result.follows_reports()
  claim if last is none { @is_all_in(result, first) }

  later =
    last.map(it => @empty_minutes.all().from(it + max_contact_minutes).limit(1).keys()) else []
  (start, end) = (@empty_minute_before(first), later.first())
  Plan(@pictures_from(start, end), @contacts_from(start, end), @capacity())
}

fn State.empty_minute_before(self, first: Minute) -> Minute {
  claim result <= max(first, 0)

  @empty_minutes.all().through(first - max_contact_minutes).reversed().limit(1).keys().first()
    else 0
}

fn State.pictures_from(self, start: Minute, end: Minute?) -> List<Picture> {
  claim result.all_distinct(it => it.id)
  claim every it in result {
    it.is_in_plan() and any id: Text { @pictures.row(id) == it }
  }

  claim every id: Text {
    if end is none and @pictures.row(id) is some(it) and it.is_in_plan() and it.taken >= start {
      result.has(it)
    }
  }

  pictures = @pictures.all_by(it => it.in_plan).from(start).before(end).values()
  if Map.of(pictures, it => (it.id, true)).size < pictures.size { found_twice() }
  pictures
}

fn State.contacts_from(self, start: Minute, end: Minute?) -> List<Contact> {
  claim result.all_distinct(it => it.id)
  claim every it in result {
    any id: Text { @contacts.row(id) == it }
  }

  claim every id: Text {
    if end is none and @contacts.row(id) is some(it) and it.starts + it.minutes >= start {
      result.has(it)
    }
  }

  latest = end.map(it => it + max_contact_minutes)
  contacts = @contacts.all_by(it => it.ends).from(start).before(latest).values()
  if Map.of(contacts, it => (it.id, true)).size < contacts.size { found_twice() }
  contacts
}

// A proof isn't told that an index lists each row only once, so that's checked.
fn found_twice() -> never { panic("an index gave the same id twice") }

// All that the plan has is saved, and none of its pictures is saved as out of the plan.
pub spec fn State.is_source_of(self, plan: Plan) -> Bool {
  plan.capacity == @capacity()
    and (every contact in plan.contacts {
      any id: Text { @contacts.row(id) == contact }
    })
    and (every picture in plan.pictures {
      picture.is_in_plan() and any id: Text { @pictures.row(id) == picture }
    })
}

// The plan leaves out nothing from this minute on, apart from pictures that are saved as out of it.
pub spec fn State.is_all_in(self, plan: Plan, first: Minute) -> Bool {
  every id: Text {
    (if @contacts.row(id) is some(it) and it.starts + it.minutes >= max(first, 0) {
      plan.contacts.has(it)
    })
      and (if @pictures.row(id) is some(it) and it.taken >= max(first, 0) and it.is_in_plan() {
        plan.pictures.has(it)
      })
  }
}

fn State.note_empty_minutes(edit self, now: Minute) {
  // If the server's clock has been put back, these minutes are open to change again.
  @forget_empty_minutes_after(now)

  // Pictures before the latest note have been looked at already.
  latest = @empty_minutes.all().reversed().limit(1).keys().first() else 0
  current = @plan_covering(now, none)
  for minute in current.empty_minutes().filter(it => latest < it <= now) {
    // Where a reported contact stops depends on what it sent before the recorder emptied.
    if current.contact_during(minute)?.received is none { @empty_minutes.put(minute, true) }
  }
}

fn State.forget_empty_minutes_after(edit self, last: Minute) {
  for minute in @empty_minutes.all().after(last).keys() { @empty_minutes.remove(minute) }
}
