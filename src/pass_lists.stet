// Adding and updating many contacts at once, from a list that's pasted from a spreadsheet or a pass
// predictor.
import calls
import csv
import server/backend { Tx, User }
import ../share/sizes { Gigabytes }
import ../share/utc { Minute, UtcTime }
import ./activity
import ./contacts { ContactEntry }
import ./ground
import ./horizon
import ./impact { Delay }
import ./matching
import ./plan { Plan }
import ./recorder_model { are_apart, share_no_minute }
import ./rows { Contact, ContactMinutes, Rate, Station }
import ./state { State, Viewer }
import ./timetables { Timetable }

// Returns the counts, as in "1 added, 2 updated, 0 unchanged". If any row is refused, none are
// saved.
export mutation save(
  user: User,
  edit db: State,
  edit tx: Tx,
  accepted: List<Delay>,
  pasted: Text,
) -> Text {
  claim before State.put_contacts(_, put) {
    any Plan.with_contacts(current, tried) returned proposed {
      tried == put
        and State.plan_from_today returned current
        and ground.make_way(proposed: proposed, accepted: accepted) returned _
    }
  }

  viewer = Viewer(user, tx.now)
  list = checked(db, viewer, pasted, _ => tx.new_id())
  if list.added + list.updated == 0 { return list.counts() }

  broken = ground.make_way(
    edit db,
    viewer,
    db.plan_from_today(viewer).with_contacts(list.contacts),
    accepted,
  )
  db.put_contacts(list.contacts)
  activity.record(edit db, edit tx, "pasted a list of contacts: {list.counts()}", broken: broken)
  list.counts()
}

// The rows that have been checked so far.
pub type PassList {
  pub readonly contacts: List<Contact> = [],  // one for each row, as the list would leave it
  row_numbers: Map<Text, Int> = Map(),        // by the id of the row's contact
  added: Int = 0,
  updated: Int = 0,
}
  claim @contacts.all_distinct(it => it.id) and every it in @contacts { @row_numbers.has(it.id) }

fn PassList.counts(self) -> Text {
  unchanged = @contacts.size - @added - @updated
  "{@added.with_commas()} added, {@updated.with_commas()} updated, {unchanged.with_commas()} unchanged"
}

// `saved` is the contact that it matches.
data Row { number: Int, cells: List<Text>, saved: Contact? }

// Returns the list, if the viewer may put all of it in the plan, and otherwise names its first bad
// row. `new_id` is given the number of each row that has no match.
pub fn checked(db: State, viewer: Viewer, pasted: Str, new_id: fn(Int) -> Text) -> PassList {
  claim if succeeds {
    are_apart(result.contacts) and db.has_time_for_all(result.contacts)
  }

  claim if succeeds {
    result.contacts.all(it => spares_the_past(db, it, viewer.now))
  }

  viewer.check_runs_the_ground()
  saved = db.contacts_since(viewer, viewer.now - matching.max_shift)

  // A row may take the time that a later one frees, so they're all matched before any is checked.
  pasted_rows =
    rows_in(pasted).map(((number, cells)) => Row { number, cells, saved: match_of(cells, saved) })
  matched_ids = Set.of(pasted_rows.filter_map(row => row.saved?.id))
  var list = PassList {}, timetable = Timetable(saved.filter(it => not matched_ids.has(it.id)))
  spec unmatched = timetable.contacts
  for i, row in pasted_rows {
    invariant list.contacts.size == i and timetable.contacts == unmatched + list.contacts
    invariant are_apart(list.contacts)
    invariant every it in list.contacts {
      spares_the_past(db, it, viewer.now) and unmatched.all(other => share_no_minute(other, it))
    }

    invariant every done in 0..i {
      if pasted_rows[done].saved is some(it) { list.contacts[done].id == it.id }
    }

    id = row.saved?.id else new_id(row.number)
    list.add(db, viewer, row, id, edit timetable) catch refusal {
      fail calls.invalid("Row {row.number}: {refusal.message}", field: "pasted")
    }
  }

  list
}

fn PassList.add(
  edit self,
  db: State,
  viewer: Viewer,
  row: Row,
  id: Str,
  edit timetable: Timetable,
) {
  proved require if row.saved is some(it) { it.id == id and db.saved_contact(id) == it }
  claim if succeeds {
    @contacts.last() is some(contact)
      and contact.id == id
      and @contacts == old @contacts + [contact]
      and timetable.contacts == (old timetable).contacts + [contact]
      and (old timetable).contacts.all(it => share_no_minute(it, contact))
      and spares_the_past(db, contact, viewer.now)
  }

  if row.saved is none and db.has_contact(viewer, id) { panic("a new contact has a new id") }
  ContactEntry { station, starts, minutes, rate } = entry_in(row.cells)
  horizon.check_within(starts.minute, viewer.now, "starts")
  if @row_numbers.get(id) is some(earlier) {
    fail calls.invalid("That matches the same contact as row {earlier}.")
  }

  was = row.saved else Contact { id, station, starts: starts.minute, minutes, rate }
  contact = Contact { ..was, starts: starts.minute, minutes, rate }
  if contact != was { _ = db.contact_to_change(viewer, id) }
  if timetable.clash_with(contact) is some(other) { fail contacts.overlap_with(other) }

  timetable.add(contact)
  @row_numbers[id] = row.number
  if row.saved is none { @added += 1 } else if contact != was { @updated += 1 }
  @contacts.push(contact)
}

// It's still to come, and so is any contact that it would change, whose station it keeps.
spec fn spares_the_past(db: State, contact: Contact, now: Minute) -> Bool {
  saved = db.saved_contact(contact.id) else return contact.starts > now and contact.received is none
  contact.starts > now
    and contact
      == Contact { ..saved, starts: contact.starts, minutes: contact.minutes, rate: contact.rate }
    and (contact == saved or (saved.starts > now and saved.received is none))
}

// Only the station and the start count, so a row that's refused for the rest still has its match.
fn match_of(cells: [Text], saved: [Contact]) -> Contact? {
  proved require recorder_model.is_earliest_first(saved)

  [station, starts, ..] = cells else return none
  matching.contact_for(saved, station, (try read_start(starts)).minute)
}

// Each row comes with the number that a spreadsheet gives it, which counts blank lines.
fn rows_in(pasted: Str) -> List<(Int, List<Text>)> {
  var reader = csv.reader(pasted.trim_end(), if pasted.has('\t') { '\t' } else { ',' })
  var found = List<(Int, List<Text>)>()
  {
    while reader.next() {
      if reader.row.any(cell => not cell.is_blank()) { found.push((reader.row_number, reader.row)) }
    }
  } catch problem {
    fail calls.invalid("Line {problem.line} can't be read. Check its quotes.", field: "pasted")
  }

  if found.is_empty() {
    fail calls.invalid("Paste at least one contact.", field: "pasted")
  }

  found
}

fn entry_in(cells: [Text]) -> ContactEntry {
  [station, starts, minutes, rate] =
    cells else fail calls.invalid("It needs a station, a start, the minutes and the GB a minute.")
  ContactEntry {
    station: Station.of(station.trim())
      else fail calls.invalid("Name the station in up to 40 characters."),
    starts: read_start(starts) else fail calls.invalid("Write the start like 2027-03-01 14:05."),
    minutes: read_minutes(minutes) else fail calls.invalid("Enter from 1 to 180 minutes."),
    rate: read_rate(rate)
      else fail calls.invalid("Enter from 0.1 to 1,000 GB a minute, to one decimal place."),
  }
}

fn read_start(cell: Str) -> UtcTime? { UtcTime.read(cell.trim().replace(" ", "T")) }
fn read_minutes(cell: Str) -> ContactMinutes? { ContactMinutes.of(try cell.trim().to_int()) }
fn read_rate(cell: Str) -> Rate? { Rate.of(try Gigabytes.read(cell.trim())) }
