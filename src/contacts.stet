// The contacts that the ground coordinator enters.
import calls
import server/backend { Now, Tx, User }
import ../share/sizes { Gigabytes }
import ../share/utc { Minute, UtcTime }
import ./activity { contact_text }
import ./horizon
import ./loads { Load }
import ./rows { Contact, ContactMinutes, Rate, Station, minutes_to_report }
import ./state { State, Viewer }

// A contact as it's typed.
pub data ContactEntry { station: Station, starts: UtcTime, minutes: ContactMinutes, rate: Rate }

pub fn ContactEntry.new(contact: Contact) -> ContactEntry {
  Contact { station, starts, minutes, rate, .. } = contact
  ContactEntry { station, starts: UtcTime { minute: starts }, minutes, rate }
}

// A screen that's out of date can always be told from what it saw. A contact that has a report
// can't be changed or canceled.
pub proof fn seeing_misses_no_change(was: Contact, now: Contact) {
  claim if was.received is none
      and now.received is none
      and ContactEntry(was) == ContactEntry(now) {
    now == Contact { ..was, id: now.id, report_count: now.report_count }
  }
}

pub data Schedule {
  contacts: List<Load>,
  capacity: Gigabytes,
  on_board: Gigabytes,
  may_change: Bool,
}

// This includes a contact that's under way.
export query coming(user: User, db: State, now: Now) -> Schedule {
  viewer = Viewer(user, now)
  current = db.plan_from_today(viewer)
  Schedule {
    contacts: loads.of(current.contacts.filter(it => it.ends() > viewer.now), current, viewer),
    capacity: current.capacity,
    on_board: current.on_board(viewer.now),
    may_change: viewer.runs_the_ground(),
  }
}

// Those that can still be reported, newest first.
export query recent(user: User, db: State, now: Now) -> List<Load> {
  viewer = Viewer(user, now)
  past = db.plan_only_until_now(viewer, viewer.now - minutes_to_report)
  loads.of(past.contacts.filter(it => it.can_be_reported(viewer.now)).reversed(), past, viewer)
}

export query suggested_time(user: User, now: Now) -> UtcTime {
  viewer = Viewer(user, now)
  viewer.check_runs_the_ground()
  horizon.suggestion(none, viewer.now)
}

export mutation add(user: User, edit db: State, edit tx: Tx, entry: ContactEntry) {
  contact = checked(db, Viewer(user, tx.now), tx.new_id(), entry)
  db.add_contact(contact)
  activity.record(edit db, edit tx, "added {contact_text(contact)}")
}

// Returns the contact that this entry describes, if the viewer may put it in the plan.
pub fn checked(db: State, viewer: Viewer, id: Str, entry: ContactEntry) -> Contact {
  claim if succeeds { db.has_time_for(result) }

  viewer.check_runs_the_ground()
  ContactEntry { station, starts, minutes, rate } = entry
  horizon.check_within(starts.minute, viewer.now, "starts")

  contact = Contact { id, station, starts: starts.minute, minutes, rate }
  if db.clashing_contact(viewer, contact) is some(other) { fail overlap_with(other) }
  contact
}

pub fn overlap_with(other: Contact) -> calls.CallError {
  times = "{utc.day_and_clock(other.starts)} to {utc.clock(other.ends())}"
  calls.invalid("That overlaps the {other.station} contact, {times}.", field: "starts")
}
