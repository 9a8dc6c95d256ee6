// Adding many contacts at once, from a list that's pasted from a spreadsheet or a pass predictor.
import calls
import csv
import server/backend { Tx, User }
import ../share/sizes { Gigabytes }
import ../share/utc { UtcTime }
import ./activity
import ./contacts { ContactEntry }
import ./rows { ContactMinutes, Rate, Station }
import ./state { State, Viewer }

// Returns how many were added. If any row is refused, none are.
export mutation add(user: User, edit db: State, edit tx: Tx, pasted: Text) -> Int {
  viewer = Viewer(user, tx.now)
  viewer.check_runs_the_ground()
  pasted_rows = rows_in(pasted)
  for (number, cells) in pasted_rows {
    invariant db.has_time_for_changes(old db)

    contact = contacts.checked(db, viewer, tx.new_id(), entry_in(cells)) catch refusal {
      fail calls.invalid("Row {number}: {refusal.message}", field: "pasted")
    }

    db.add_contact(contact)
  }

  activity.record(
    edit db,
    edit tx,
    "added a list of {pasted_rows.size.with_noun("contact", "contacts")}",
  )
  pasted_rows.size
}

// Each row comes with the number that a spreadsheet gives it, which counts blank lines.
fn rows_in(pasted: Str) -> List<(Int, List<Text>)> {
  var reader = csv.reader(pasted.trim_end(), if pasted.has('\t') { '\t' } else { ',' })
  var found = List<(Int, List<Text>)>()
  {
    while reader.next() {
      if reader.row.any(cell => not cell.is_blank()) { found.push((reader.row_number, reader.row)) }
    }
  } catch problem {
    fail calls.invalid("Line {problem.line} can't be read. Check its quotes.", field: "pasted")
  }

  if found.is_empty() {
    fail calls.invalid("Paste at least one contact.", field: "pasted")
  }

  found
}

fn entry_in(cells: [Text]) -> ContactEntry {
  [station, starts, minutes, rate] =
    cells else fail calls.invalid("It needs a station, a start, the minutes and the GB a minute.")
  ContactEntry {
    station: Station.of(station.trim())
      else fail calls.invalid("Name the station in up to 40 characters."),
    starts: UtcTime.read(starts.trim().replace(" ", "T"))
      else fail calls.invalid("Write the start like 2027-03-01 14:05."),
    minutes: read_minutes(minutes) else fail calls.invalid("Enter from 1 to 180 minutes."),
    rate: read_rate(rate)
      else fail calls.invalid("Enter from 0.1 to 1,000 GB a minute, to one decimal place."),
  }
}

fn read_minutes(cell: Str) -> ContactMinutes? { ContactMinutes.of(try cell.trim().to_int()) }
fn read_rate(cell: Str) -> Rate? { Rate.of(try Gigabytes.read(cell.trim())) }
