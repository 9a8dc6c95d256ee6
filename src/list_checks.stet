// Whether a pasted list may go in the plan, and what it would make of each contact.
import calls
import ../share/utc { Minute }
import ./contacts { ContactEntry }
import ./horizon
import ./matching
import ./pasted_rows { Row }
import ./recorder_model { are_apart, share_no_minute }
import ./rows { Contact }
import ./state { State, Viewer }
import ./timetables { Timetable }

// The rows that have been checked so far.
pub type PassList {
  pub readonly contacts: List<Contact> = [],  // one for each row, as the list would leave it
  row_numbers: Map<Text, Int> = Map(),        // by the id of the row's contact
  added: Int = 0,
  updated: Int = 0,
}
  claim @contacts.all_distinct(it => it.id) and every it in @contacts { @row_numbers.has(it.id) }

fn PassList.add(edit self, next: MatchedRow, contact: Contact) {
  proved require not @row_numbers.has(contact.id)

  @contacts.push(contact)
  @row_numbers[contact.id] = next.row.number
  if next.saved is none { @added += 1 } else if next.saved != contact { @updated += 1 }
}

pub fn PassList.changes_nothing(self) -> Bool { @added + @updated == 0 }

pub fn PassList.counts(self) -> Text {
  unchanged = @contacts.size - @added - @updated
  "{@added.with_commas()} added, {@updated.with_commas()} updated, {unchanged.with_commas()} unchanged"
}

// `saved` is the contact that the row matches.
data MatchedRow { row: Row, saved: Contact? }

// Returns the list, if the viewer may put all of it in the plan, and otherwise names its first bad
// row. `new_id` is given the number of each row that has no match.
pub fn checked(db: State, viewer: Viewer, pasted: Str, new_id: fn(Int) -> Text) -> PassList {
  claim if succeeds {
    are_apart(result.contacts) and db.has_time_for_all(result.contacts)
  }

  claim if succeeds {
    result.contacts.all(it => spares_the_past(db, it, viewer.now))
  }

  viewer.check_runs_the_ground()
  saved = db.contacts_since(viewer, viewer.now - matching.max_shift)

  // A row may take the time that a later one frees, so they're all matched before any is checked.
  matched = pasted_rows.rows_in(pasted).map(row => MatchedRow { row, saved: match_of(row, saved) })
  matched_ids = Set.of(matched.filter_map(it => it.saved?.id))
  var list = PassList {}, timetable = Timetable(saved.filter(it => not matched_ids.has(it.id)))
  spec unmatched = timetable.contacts
  for i, next in matched {
    invariant list.contacts.size == i and timetable.contacts == unmatched + list.contacts
    invariant are_apart(list.contacts)
    invariant every it in list.contacts {
      spares_the_past(db, it, viewer.now) and unmatched.all(other => share_no_minute(other, it))
    }

    invariant every done in 0..i {
      if matched[done].saved is some(it) { list.contacts[done].id == it.id }
    }

    number = next.row.number
    id = next.saved?.id else new_id(number)
    contact = list.checked_row(db, viewer, timetable, next, id) catch refusal {
      fail calls.invalid("Row {number}: {refusal.message}", field: "pasted")
    }

    timetable.add(contact)
    list.add(next, contact)
  }

  list
}

// Returns the contact as this row would leave it, if the row may follow those that are in the list.
fn PassList.checked_row(
  self,
  db: State,
  viewer: Viewer,
  timetable: Timetable,
  next: MatchedRow,
  id: Str,
) -> Contact {
  proved require if next.saved is some(it) { it.id == id and db.saved_contact(id) == it }
  claim if succeeds {
    result.id == id
      and not @row_numbers.has(id)
      and timetable.contacts.all(it => share_no_minute(it, result))
      and spares_the_past(db, result, viewer.now)
  }

  if next.saved is none and db.has_contact(viewer, id) { panic("a new contact has a new id") }
  contact = next.as_contact(id)
  horizon.check_within(contact.starts, viewer.now, "starts")
  if @row_numbers.get(id) is some(earlier) {
    fail calls.invalid("That matches the same contact as row {earlier}.")
  }

  if next.saved is some(was) and was != contact { viewer.check_not_begun(was) }
  if timetable.clash_with(contact) is some(other) { fail contacts.overlap_with(other) }
  contact
}

// A contact that's matched keeps its own spelling of the station.
fn MatchedRow.as_contact(self, id: Str) -> Contact {
  ContactEntry { station, starts, minutes, rate } = @row.entry()
  was = @saved else return Contact { id, station, starts: starts.minute, minutes, rate }
  Contact { ..was, starts: starts.minute, minutes, rate }
}

// It's still to come, and so is any contact that it would change, whose station it keeps.
spec fn spares_the_past(db: State, contact: Contact, now: Minute) -> Bool {
  saved = db.saved_contact(contact.id) else return contact.starts > now and contact.received is none
  contact.starts > now
    and contact
      == Contact { ..saved, starts: contact.starts, minutes: contact.minutes, rate: contact.rate }
    and (contact == saved or (saved.starts > now and saved.received is none))
}

// Only the station and the start count, so a row that's refused for the rest still has its match.
fn match_of(row: Row, saved: [Contact]) -> Contact? {
  proved require recorder_model.is_earliest_first(saved)

  (station, starts) = try row.station_and_start()
  matching.contact_for(saved, station, starts)
}
