// What the scenes share. A scene starts on Monday 2027-03-01, just after 09:00 UTC.
import server/scenarios { TestClient }
import ../share/desks { Desk }
import ../share/utc { UtcTime }
import ./contacts { ContactEntry }
import ./people { invited }
import ./pictures { PictureEntry }
import ./roles { Role }
import ./rows { ContactMinutes, Rate, Station, Title, Volume }

pub fn member(name: Str, role: Role) -> TestClient { invited(name, role).0 }

// A time such as "10:30", on a day in March 2027.
pub fn at(clock: Str, day: Int = 1) -> UtcTime {
  UtcTime.read("2027-03-{day.zero_pad(2)}T{clock}") else panic("that isn't a time")
}

// By default, a contact that can send 100 GB.
pub fn pass(
  station: Station,
  clock: Str,
  minutes: ContactMinutes = 10,
  rate: Rate = 10,
  day: Int = 1,
) -> ContactEntry {
  ContactEntry { station, starts: at(clock, day: day), minutes, rate }
}

pub fn shot(
  title: Title,
  desk: Desk,
  clock: Str,
  size: Volume,
  promised: Str = "23:00",
) -> PictureEntry {
  PictureEntry { title, desk, taken: at(clock), size, promised: at(promised) }
}
