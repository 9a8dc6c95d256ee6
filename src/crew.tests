// What the scenes share. A scene starts on Monday 2027-03-01, just after 09:00 UTC.
import test_tabs { BrowserTab, css }
import server/scenarios { TestClient }
import ../share/desks { Desk }
import ../share/utc { UtcTime }
import ./contacts { ContactEntry }
import ./people { invited }
import ./pictures { PictureEntry, adding }
import ./roles { Role }
import ./rows { ContactMinutes, Rate, Station, Title, Volume }

pub fn member(name: Str, role: Role) -> TestClient { invited(name, role).0 }

// A time such as "10:30", on a day in March 2027.
pub fn at(clock: Str, day: Int = 1) -> UtcTime {
  UtcTime.read("2027-03-{day.zero_pad(2)}T{clock}") else panic("that isn't a time")
}

// By default, a contact that can send 100 GB.
pub fn pass(
  station: Station,
  clock: Str,
  minutes: ContactMinutes = 10,
  rate: Rate = 10,
  day: Int = 1,
) -> ContactEntry {
  ContactEntry { station, starts: at(clock, day: day), minutes, rate }
}

pub fn shot(
  title: Title,
  desk: Desk,
  clock: Str,
  size: Volume,
  promised: Str = "23:00",
) -> PictureEntry {
  PictureEntry { title, desk, taken: at(clock), size, promised: at(promised) }
}

pub fn wheat_of(size: Volume) -> PictureEntry {
  shot("Wheat", :farming, "10:00", size, promised: "12:00")
}

// Ann plans for farming and Bo for flood, and Gus is the coordinator. The rest are pictures' ids.
pub data SmallDay {
  ann: TestClient,
  bo: TestClient,
  gus: TestClient,
  wheat: Text,
  delta: Text,
  rice: Text,
}

// A day that's small enough to work out by hand:
// - Kiruna, at 11:00, sends all 60 GB of Wheat by 11:06, and then 40 GB of Delta.
// - Troll, at 13:00, sends Delta's other 40 GB by 13:04, which is late.
// - Inuvik, at 23:55, sends 100 GB of Rice, half of it before midnight. That leaves 70.5 GB.
pub fn small_day() -> SmallDay {
  (ann, bo, gus) = (member("ann", :farming), member("bo", :flood), member("gus", :coordinator))
  for entry in [pass("Troll", "13:00"), pass("Kiruna", "11:00"), pass("Inuvik", "23:55")] {
    gus.send(Server.contacts.add(entry))
  }

  wheat = ann.send(adding(wheat_of(60)))
  delta = bo.send(adding(shot("Delta", :flood, "10:30", 80, promised: "11:30")))
  rice = ann.send(adding(shot("Rice", :farming, "22:00", 170.5)))
  SmallDay { ann, bo, gus, wheat, delta, rice }
}

// The text of each row of the table that has this selector.
pub fn rows_of(tab: BrowserTab, selector: Str) -> List<Text> {
  tab.texts(css("{selector} tbody tr"))
}
