// The plans that scenes start from, and the ways to read a plan back.
import calls { Edit, ExportCall, Seen }
import test_tabs { BrowserTab, css }
import server/scenarios { TestClient }
import ../share/sizes { Gigabytes }
import ./activity
import ./contacts { ContactEntry }
import ./crew { member }
import ./deliveries
import ./entries { adding, pass, shot, wait_until, wheat_of, when }
import ./ground { GroundForecast, Proposal, ReportEntry }
import ./impact { Delay }
import ./journeys
import ./pictures { PictureEntry }
import ./rows { Received }

// Gus is the coordinator, and Lee is a lead. `ids` has each contact by its station, and each
// picture by its title.
pub data Scene { gus: TestClient, lee: TestClient, ids: Map<Text, Text> }

pub fn Scene.new(passes: [ContactEntry], shots: [PictureEntry]) -> Scene {
  var scene = Scene { gus: member("gus", :coordinator), lee: member("lee", :lead), ids: Map() }
  for entry in passes {
    scene.gus.send(Server.contacts.add(entry))
    scene.ids[entry.station] = contact_id(scene.gus, entry.station)
  }

  for entry in shots { scene.ids[entry.title] = scene.lee.send(adding(entry)) }

  scene
}

// ## Reporting

// How the log begins a report on the usual Kiruna contact.
pub const kiruna_received = "reported that Kiruna (1 Mar 11:00, 10 min at 10 GB/min) received"

pub fn Scene.foresee(self, station: Str, received: Received) -> GroundForecast {
  @gus.send(Server.ground.forecast(Proposal.report(@ids[station], received)))
    else panic("one was asked for")
}

// The call that a form opened just now would make.
pub fn Scene.reporting(
  self,
  station: Str,
  received: Received?,
  accepted: [Delay] = [],
) -> ExportCall<ReportEntry> {
  saved = @gus.send(Server.ground.reportable(@ids[station])).entry
  Server.ground.report(@ids[station], accepted, Edit.of(saved, ReportEntry { ..saved, received }))
}

// Saves a report, which has to need the tick for each picture that it lists. Returns those. It's
// from Gus unless there's another `reporter`.
pub fn Scene.report(
  self,
  station: Str,
  received: Received,
  reporter: TestClient? = none,
) -> List<Text> {
  (sender, broken) = (reporter else @gus, @foresee(station, received).impact.broken)
  for delay in broken {
    expect sender.send(@reporting(station, received, broken.filter(it => it != delay))) fails e
      and e.message.contains("haven't accepted")
  }

  _ = sender.send(@reporting(station, received, broken))
  told(broken)
}

// ## Reading back

pub fn Scene.status(self, title: Str) -> Text {
  picture = @gus.send(Server.journeys.one(@ids[title])).picture
  arrives = picture.arrives else return Text(picture.standing.label)
  "{picture.stage.label} {when(arrives)}"
}

pub fn Scene.legs(self, title: Str) -> List<(Text, Gigabytes)> {
  @gus.send(Server.journeys.one(@ids[title])).legs.map(leg => (leg.station, leg.amount))
}

pub fn Scene.on_board(self) -> Gigabytes { @gus.send(Server.contacts.coming()).on_board }

pub fn Scene.at_risk(self) -> List<Text> {
  @gus.send(Server.deliveries.at_risk()).map(it => it.title).sorted()
}

// The newest entry, and then the promises that it broke.
pub fn Scene.logged(self) -> List<Text> {
  newest = copy @gus.send(Server.activity.list(none)).happenings[0]
  [newest.summary] + newest.harms.map(harm => harm.text)
}

pub fn contact_id(coordinator: TestClient, station: Str) -> Text {
  listed = coordinator.send(Server.contacts.coming()).contacts
  copy (listed.first_where(it => it.station == station) else panic("it isn't listed")).id
}

pub fn broken_by(coordinator: TestClient, proposal: Proposal) -> List<Delay> {
  copy (coordinator.send(Server.ground.forecast(proposal))
    else panic("one was asked for")).impact.broken
}

// As in "Wheat 13:04" or "Rice bumped".
pub fn told(delays: [Delay]) -> List<Text> {
  delays.map(delay => match delay.becomes {
    :arrives(minute) => "{delay.title} {when(minute)}"
    else => "{delay.title} {delay.becomes.name}"
  })
}

// The text of each row of the table that has this selector.
pub fn rows_of(tab: BrowserTab, selector: Str) -> List<Text> {
  tab.texts(css("{selector} tbody tr"))
}

// ## Plans to start from

pub fn kiruna_and_troll(shots: [PictureEntry] = []) -> Scene {
  Scene([pass("Kiruna", "11:00"), pass("Troll", "13:00")], shots)
}

pub fn one_picture() -> Scene { kiruna_and_troll(shots: [wheat_of(60)]) }

// It's 12:30, and nothing has been reported.
pub fn four_pictures() -> Scene {
  scene = Scene(
    [pass("Kiruna", "11:00", minutes: 20), pass("Troll", "13:00", minutes: 30)],
    [
      wheat_of(200),
      shot("Delta", :flood, "12:00", 150),
      shot("Coast", :mapping, "12:10", 100),
      shot("Rice", :farming, "12:50", 40),
    ],
  )
  wait_until("12:30")
  scene
}

// It's 12:00, and the capacity has just been lowered from 300 GB to 200 GB.
pub fn smaller_recorder() -> Scene {
  scene = Scene(
    [pass("Kiruna", "11:00", minutes: 25), pass("Troll", "13:00", minutes: 25)],
    [
      wheat_of(250),
      shot("Delta", :flood, "12:10", 10),
    ],
  )
  wait_until("12:00")
  _ = scene.gus.send(Server.ground.resize([], Edit.of(300, 200)))
  scene
}

// Ann plans for farming and Bo for flood, and Gus is the coordinator. The rest are pictures' ids.
pub data SmallDay {
  ann: TestClient,
  bo: TestClient,
  gus: TestClient,
  wheat: Text,
  delta: Text,
  rice: Text,
}

// A day that's small enough to work out by hand:
// - Kiruna, at 11:00, sends all 60 GB of Wheat by 11:06, and then 40 GB of Delta.
// - Troll, at 13:00, sends Delta's other 40 GB by 13:04, which is late.
// - Inuvik, at 23:55, sends 100 GB of Rice, half of it before midnight. That leaves 70.5 GB.
pub fn small_day() -> SmallDay {
  gus = Scene([pass("Troll", "13:00"), pass("Kiruna", "11:00"), pass("Inuvik", "23:55")], []).gus
  (ann, bo) = (member("ann", :farming), member("bo", :flood))
  wheat = ann.send(adding(wheat_of(60)))
  delta = bo.send(adding(shot("Delta", :flood, "10:30", 80, promised: "11:30")))
  rice = ann.send(adding(shot("Rice", :farming, "22:00", 170.5)))
  SmallDay { ann, bo, gus, wheat, delta, rice }
}

// Without Kiruna and Troll, 140 GB is still on board at 22:00, so Rice doesn't fit.
pub fn lose_two_stations(coordinator: TestClient) {
  for station in ["Troll", "Kiruna"] {
    id = contact_id(coordinator, station)
    seen = Seen.of(coordinator.send(Server.ground.contact(id)))
    expect coordinator.send(Server.ground.cancel_contact(id, [], seen)) fails e
      and e.message.contains("haven't accepted")
    coordinator.send(Server.ground.cancel_contact(id, broken_by(coordinator, :cancel(id)), seen))
  }
}
