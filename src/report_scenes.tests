// What the tests of reports share.
import calls { Edit, ExportCall }
import time
import server/scenarios { TestClient, wait }
import ../share/sizes { Gigabytes }
import ../share/utc { Minute }
import ./activity
import ./contacts { ContactEntry }
import ./crew { at, member, pass, shot, wheat_of }
import ./deliveries
import ./ground { GroundForecast, Proposal, ReportEntry, contact_id }
import ./impact { Delay }
import ./journeys
import ./pictures { PictureEntry, adding }
import ./rows { Received }

// Gus is the coordinator, and Lee is a lead. `ids` has each contact by its station, and each
// picture by its title.
pub data Scene { gus: TestClient, lee: TestClient, ids: Map<Text, Text> }

pub fn Scene.new(passes: [ContactEntry], shots: [PictureEntry]) -> Scene {
  var scene = Scene { gus: member("gus", :coordinator), lee: member("lee", :lead), ids: Map() }
  for entry in passes {
    scene.gus.send(Server.contacts.add(entry))
    scene.ids[entry.station] = contact_id(scene.gus, entry.station)
  }

  for entry in shots { scene.ids[entry.title] = scene.lee.send(adding(entry)) }

  scene
}

pub fn wait_until(clock: Str, day: Int = 1) {
  wait(Moment.from_seconds(at(clock, day: day).minute * 60) - Clock.now())
}

pub fn Scene.foresee(self, station: Str, received: Received) -> GroundForecast {
  @gus.send(Server.ground.forecast(Proposal.report(@ids[station], received)))
    else panic("one was asked for")
}

// The call that a form opened just now would make.
pub fn Scene.reporting(
  self,
  station: Str,
  received: Received?,
  accepted: [Delay] = [],
) -> ExportCall<ReportEntry> {
  saved = @gus.send(Server.ground.reportable(@ids[station])).entry
  Server.ground.report(@ids[station], accepted, Edit.of(saved, ReportEntry { ..saved, received }))
}

// Saves a report, which has to need the tick for each picture that it lists. Returns those.
pub fn Scene.report(self, station: Str, received: Received) -> List<Text> {
  broken = @foresee(station, received).impact.broken
  for delay in broken {
    expect @gus.send(@reporting(station, received, broken.filter(it => it != delay))) fails e
      and e.message.contains("haven't accepted")
  }

  _ = @gus.send(@reporting(station, received, broken))
  told(broken)
}

pub fn told(delays: [Delay]) -> List<Text> {
  delays.map(delay => match delay.becomes {
    :arrives(minute) => "{delay.title} {when(minute)}"
    else => "{delay.title} {delay.becomes.name}"
  })
}

pub fn when(minute: Minute) -> Text { utc.seen_from(march(1), minute) }

pub fn march(day: Int) -> time.Date { utc.day_of(at("00:00", day: day).minute) }

pub fn Scene.status(self, title: Str) -> Text {
  picture = @gus.send(Server.journeys.one(@ids[title])).picture
  arrives = picture.arrives else return Text(picture.standing.label)
  "{picture.stage.label} {when(arrives)}"
}

pub fn Scene.legs(self, title: Str) -> List<(Text, Gigabytes)> {
  @gus.send(Server.journeys.one(@ids[title])).legs.map(leg => (leg.station, leg.amount))
}

pub fn Scene.on_board(self) -> Gigabytes { @gus.send(Server.contacts.coming()).on_board }

pub fn Scene.at_risk(self) -> List<Text> {
  @gus.send(Server.deliveries.at_risk()).map(it => it.title).sorted()
}

// The newest entry, and then the promises that it broke.
pub fn Scene.logged(self) -> List<Text> {
  newest = copy @gus.send(Server.activity.list(none)).happenings[0]
  [newest.summary] + newest.harms.map(harm => harm.text)
}

pub fn one_picture() -> Scene {
  Scene([pass("Kiruna", "11:00"), pass("Troll", "13:00")], [wheat_of(60)])
}

// It's 12:30, and nothing has been reported.
pub fn four_pictures() -> Scene {
  scene = Scene(
    [pass("Kiruna", "11:00", minutes: 20), pass("Troll", "13:00", minutes: 30)],
    [
      wheat_of(200),
      shot("Delta", :flood, "12:00", 150),
      shot("Coast", :mapping, "12:10", 100),
      shot("Rice", :farming, "12:50", 40),
    ],
  )
  wait_until("12:30")
  scene
}

// It's 12:00, and the capacity has just been lowered from 300 GB to 200 GB.
pub fn smaller_recorder() -> Scene {
  scene = Scene(
    [pass("Kiruna", "11:00", minutes: 25), pass("Troll", "13:00", minutes: 25)],
    [
      wheat_of(250),
      shot("Delta", :flood, "12:10", 10),
    ],
  )
  wait_until("12:00")
  _ = scene.gus.send(Server.ground.resize([], Edit.of(300, 200)))
  scene
}
