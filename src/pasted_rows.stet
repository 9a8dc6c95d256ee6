// Reading the text of a pasted list, which takes no knowledge of the plan.
import calls
import csv
import fields
import ../share/sizes { Gigabytes }
import ../share/utc { Minute, UtcTime }
import ./contacts { ContactEntry }
import ./rows { ContactMinutes, Rate, Station }

// `number` is the one that a spreadsheet gives it, which counts blank lines.
pub data Row { number: Int, cells: List<Text> }

pub fn rows_in(pasted: Str) -> List<Row> {
  var reader = csv.reader(pasted.trim_end(), if pasted.has('\t') { '\t' } else { ',' })
  var found = List<Row>()
  {
    while reader.next() {
      if reader.row.all(cell => cell.is_blank()) { continue }
      found.push(Row { number: reader.row_number, cells: reader.row })
    }
  } catch problem {
    fail calls.invalid("Line {problem.line} can't be read. Check its quotes.", field: "pasted")
  }

  if found.is_empty() {
    fail calls.invalid("Paste at least one contact.", field: "pasted")
  }

  found
}

// This much may be readable even if `entry` refuses the rest.
pub fn Row.station_and_start(self) -> (Str, Minute)? {
  [station, starts, ..] = @cells else return none
  (station, (try read_start(starts)).minute)
}

pub fn Row.entry(self) -> ContactEntry {
  [station, starts, minutes, rate] =
    @cells else fail calls.invalid("It needs a station, a start, the minutes and the GB a minute.")
  ContactEntry {
    station: Station.of(station.trim()) else fail calls.invalid(bad_station),
    starts: read_start(starts) else fail calls.invalid("Write the start like 2027-03-01 14:05."),
    minutes: read_minutes(minutes) else fail calls.invalid(bad_minutes),
    rate: read_rate(rate) else fail calls.invalid(bad_rate),
  }
}

fn read_start(cell: Str) -> UtcTime? { UtcTime.read(cell.trim().replace(" ", "T")) }
fn read_minutes(cell: Str) -> ContactMinutes? { ContactMinutes.of(try cell.trim().to_int()) }
fn read_rate(cell: Str) -> Rate? { Rate.of(try Gigabytes.read(cell.trim())) }

// A bad cell gets the message that its type has in rows.stet. Code can't name such a message, so
// it's found by having the type refuse a value.
const bad_station = refusal_of<Station>("x".repeat(1000))
const bad_minutes = refusal_of<ContactMinutes>("0")
const bad_rate = "{refusal_of<Rate>("0").cut_last('.').0}, to one decimal place."

data Cell<T> { value: T }

Cell<T: fields.Fields> is fields.Fields

fn refusal_of<T: fields.Fields + Owned>(refused: Str) -> Text {
  found = fields.inspect<Cell<T>>(Map.of([refused], it => (Text("value"), Text(it))))
  "{found.last()?.problem else panic("the type refuses that value")}"
}
