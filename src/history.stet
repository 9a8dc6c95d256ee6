// Reading a plan out of the store. Nothing from before a minute when the recorder was empty can
// affect what comes after it. So the store notes such minutes once they've passed, and a plan is
// read from the nearest one, and not from the start of the mission.
part of state

// From midnight today, with all of the future. Any change but a report is checked against this. It
// goes back to midnight since a forecast's chart may start earlier in the day.
pub fn State.plan_from_today(self, viewer: Viewer) -> Plan {
  claim @is_source_of(result) and @is_all_in(result, viewer.now)
  claim if @is_valid() { result.is_sound() }

  @plan_from_day_of(viewer, viewer.now)
}

// From the midnight before this minute, with all of the future.
pub fn State.plan_from_day_of(self, _viewer: Viewer, minute: Minute) -> Plan {
  claim @is_source_of(result) and @is_all_in(result, minute)
  claim if @is_valid() { result.is_sound() }

  @plan_covering(utc.start_of(utc.day_of(minute)), none)
}

// For a screen that shows just this time. Don't rely on it for anything earlier or later.
pub fn State.plan_only_between(self, _viewer: Viewer, first: Minute, last: Minute) -> Plan {
  @plan_covering(first, last)
}

// Enough for the loads of the contacts that have ended since `first`. It has no future.
pub fn State.plan_only_until_now(self, viewer: Viewer, first: Minute) -> Plan {
  claim @is_source_of(result) and result.follows_reports()
  claim if @is_valid() { result.is_sound() }

  @read_plan(@empty_minute_before(first), viewer.now)
}

// ## Where a plan starts and ends

// A plan that gives the same answers as the whole history would, from `first` to `last`, for every
// picture and contact that reaches into that time. With no `last`, it has all of the future too.
fn State.plan_covering(self, first: Minute, last: Minute?) -> Plan {
  claim if @is_valid() { result.is_sound() }
  claim @is_source_of(result) and result.follows_reports()
  claim if last is none { @is_all_in(result, first) }

  end = if last is some(minute) { @empty_minute_after(minute) } else { none }
  @read_plan(@empty_minute_before(first), end)
}

// A contact that's under way at `first` may have begun a contact's length earlier. The plan needs
// every picture that it has sent since then, or its load would be wrong.
fn State.empty_minute_before(self, first: Minute) -> Minute {
  claim result <= max(first, 0)

  @empty_minutes.all().through(first - max_contact_minutes).reversed().limit(1).keys().first()
    else 0
}

// In the same way, a contact that's under way at `last` may go on to send pictures from later.
fn State.empty_minute_after(self, last: Minute) -> Minute? {
  @empty_minutes.all().from(last + max_contact_minutes).limit(1).keys().first()
}

// ## Reading the rows

// The recorder has to have been empty at `start`.
fn State.read_plan(self, start: Minute, end: Minute?) -> Plan {
  Plan(@pictures_from(start, end), @contacts_from(start, end), @capacity())
}

fn State.pictures_from(self, start: Minute, end: Minute?) -> List<Picture> {
  claim result.all_distinct(it => it.id)
  claim every it in result {
    it.placement is :in_plan and any id: Text { @pictures.row(id) == it }
  }

  claim every id: Text {
    if end is none
        and @pictures.row(id) is some(it)
        and it.placement is :in_plan
        and it.taken >= start {
      result.has(it)
    }
  }

  pictures = @pictures.all_by(it => it.in_plan).from(start).before(end).values()
  if Map.of(pictures, it => (it.id, true)).size < pictures.size { found_twice() }
  pictures
}

fn State.contacts_from(self, start: Minute, end: Minute?) -> List<Contact> {
  claim result.all_distinct(it => it.id)
  claim every it in result {
    any id: Text { @contacts.row(id) == it }
  }

  claim every id: Text {
    if end is none and @contacts.row(id) is some(it) and it.starts + it.minutes >= start {
      result.has(it)
    }
  }

  // The index is by when each ends, and one that begins just before `end` may be of the longest.
  latest = end.map(it => it + max_contact_minutes)
  contacts = @contacts.all_by(it => it.ends).from(start).before(latest).values()
  if Map.of(contacts, it => (it.id, true)).size < contacts.size { found_twice() }
  contacts
}

// A proof isn't told that an index lists each row only once, so that's checked.
fn found_twice() -> never { panic("an index gave the same id twice") }

// All that the plan has is saved, and none of its pictures is saved as out of the plan.
pub spec fn State.is_source_of(self, plan: Plan) -> Bool {
  plan.capacity == @capacity()
    and (every contact in plan.contacts {
      any id: Text { @contacts.row(id) == contact }
    })
    and (every picture in plan.pictures {
      picture.placement is :in_plan and any id: Text { @pictures.row(id) == picture }
    })
}

// The plan leaves out nothing from this minute on, apart from pictures that are saved as out of it.
pub spec fn State.is_all_in(self, plan: Plan, first: Minute) -> Bool {
  every id: Text {
    (if @contacts.row(id) is some(it) and it.starts + it.minutes >= max(first, 0) {
      plan.contacts.has(it)
    })
      and (if @pictures.row(id) is some(it)
          and it.taken >= max(first, 0)
          and it.placement is :in_plan {
            plan.pictures.has(it)
          })
  }
}

// ## Noting when the recorder was empty

fn State.note_empty_minutes(edit self, now: Minute) {
  // If the server's clock has been put back, these minutes are open to change again.
  @forget_empty_minutes_after(now)

  // Pictures before the latest note have been looked at already.
  latest = @empty_minutes.all().reversed().limit(1).keys().first() else 0
  current = @plan_covering(now, none)
  for minute in current.empty_minutes().filter(it => latest < it <= now) {
    // Where a reported contact stops depends on what it sent before the recorder emptied.
    if current.contact_during(minute)?.received is none { @empty_minutes.put(minute, true) }
  }
}

fn State.forget_empty_minutes_after(edit self, last: Minute) {
  for minute in @empty_minutes.all().after(last).keys() { @empty_minutes.remove(minute) }
}
