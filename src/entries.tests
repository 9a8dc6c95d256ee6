// The times, contacts and pictures that a scene enters, and the calls that take them. A scene
// starts on Monday 2027-03-01, just after 09:00 UTC.
import calls { ExportCall, Seen }
import time
import server/scenarios { wait }
import ../share/desks { Desk }
import ../share/placements { Placement }
import ../share/utc { Minute, UtcTime }
import ./contacts { ContactEntry }
import ./pictures { PictureEntry, SeenPicture }
import ./rows { ContactMinutes, Rate, Station, Title, Volume }

// ## Times

// A time such as "10:30", on a day in March 2027.
pub fn at(clock: Str, day: Int = 1) -> UtcTime {
  UtcTime.read("2027-03-{day.zero_pad(2)}T{clock}") else panic("that isn't a time")
}

// As in "10:30", or "2 Mar 10:30" after the first day.
pub fn when(minute: Minute) -> Text { utc.seen_from(march(1), minute) }

pub fn march(day: Int) -> time.Date { utc.day_of(at("00:00", day: day).minute) }

pub fn wait_until(clock: Str, day: Int = 1) {
  wait(Moment.from_seconds(at(clock, day: day).minute * 60) - Clock.now())
}

// ## Contacts

// By default, a contact that can send 100 GB.
pub fn pass(
  station: Station,
  clock: Str,
  minutes: ContactMinutes = 10,
  rate: Rate = 10,
  day: Int = 1,
) -> ContactEntry {
  ContactEntry { station, starts: at(clock, day: day), minutes, rate }
}

// The text to paste for these.
pub fn list_of(entries: [ContactEntry]) -> Text {
  entries.map(it => "{it.station}, {it.starts}, {it.minutes}, {it.rate}").join("\n")
}

// ## Pictures

pub fn shot(
  title: Title,
  desk: Desk,
  clock: Str,
  size: Volume,
  promised: Str = "23:00",
) -> PictureEntry {
  PictureEntry { title, desk, taken: at(clock), size, promised: at(promised) }
}

pub fn wheat_of(size: Volume) -> PictureEntry {
  shot("Wheat", :farming, "10:00", size, promised: "12:00")
}

// The planner accepts no harm to another picture, but knows that their own may never arrive.
pub fn adding(entry: PictureEntry) -> ExportCall<Text> { Server.pictures.add([], :stranded, entry) }

pub fn withdrawing(
  id: Str,
  entry: PictureEntry,
  placement: Placement = :in_plan,
) -> ExportCall<()> {
  Server.pictures.withdraw(id, Seen.of(SeenPicture { entry, placement }))
}
