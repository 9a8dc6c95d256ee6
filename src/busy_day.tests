// A realistic day, to look at with `stet eval`, as in
// `busy_day().flood.open_tab("/").screenshot("day")`.
import test_tabs
import server/scenarios { TestClient, wait }
import ./contacts
import ./crew { member }
import ./entries { adding, at, pass, shot }
import ./main { play }
import ./pictures { PictureEntry }

pub data Team { farming: TestClient, mapping: TestClient, flood: TestClient, ground: TestClient }

pub fn busy_day() -> Team {
  team = Team {
    farming: member("Amara", :farming),
    mapping: member("Mateo", :mapping),
    flood: member("Priya", :flood),
    ground: member("Gustav", :coordinator),
  }

  for entry in passes() { team.ground.send(Server.contacts.add(entry)) }
  for entry in shots() {
    planner = match entry.desk {
      :farming => team.farming
      :mapping => team.mapping
      :flood => team.flood
    }

    _ = planner.send(adding(entry))
  }

  wait(160m)
  team
}

fn passes() -> List<contacts.ContactEntry> {
  [
    pass("Svalbard", "10:42", minutes: 11, rate: 7.5),
    pass("Kiruna", "12:21", minutes: 9, rate: 7.5),
    pass("Troll", "14:48", minutes: 12, rate: 6),
    pass("Inuvik", "17:15", minutes: 12, rate: 9),
    pass("Svalbard", "18:56", minutes: 10, rate: 7.5),
    pass("Punta Arenas", "21:20", minutes: 11, rate: 6),
    pass("Kiruna", "22:58", minutes: 10, rate: 7.5),
    pass("Svalbard", "01:34", minutes: 12, rate: 7.5, day: 2),
    pass("Troll", "05:40", minutes: 10, rate: 6, day: 2),
  ]
}

fn shots() -> List<PictureEntry> {
  [
    shot("Po Valley rice", :farming, "09:20", 42, promised: "12:00"),
    shot("Lagos shoreline", :mapping, "09:55", 58, promised: "14:00"),
    shot("Danube at Budapest", :flood, "10:15", 36.5, promised: "13:00"),
    shot("Andalusia olives", :farming, "11:25", 48, promised: "16:00"),
    shot("Dakar street grid", :mapping, "12:50", 64, promised: "18:00"),
    shot("Mato Grosso soy", :farming, "13:55", 55, promised: "17:30"),
    shot("Porto Alegre levees", :flood, "14:20", 44, promised: "18:00"),
    shot("Atacama relief", :mapping, "15:40", 52, promised: "22:00"),
    shot("Mississippi delta", :flood, "17:50", 38, promised: "21:45"),
    shot("Central Valley almonds", :farming, "19:30", 46, promised: "23:30"),
    PictureEntry {
      ..shot("Auckland harbor", :mapping, "22:10", 72),
      promised: at("06:00", day: 2),
    },
  ]
}

test "a busy day is fullest just before Troll, and has one late picture" with scenarios, test_tabs {
  play(() => {
    tab = busy_day().flood.open_tab("/")
    expect tab.is_visible("102.5 GB free at 14:20") and tab.is_visible("10 of 11")
  })
}
