import test_tabs { css }
import server/scenarios { TestClient }
import ./contacts
import ./crew { member, signed_in }
import ./entries { adding, pass, shot, wheat_of }
import ./main { play }
import ./scenes { kiruna_and_troll, lose_two_stations, small_day }

with scenarios, test_tabs

test "the log says who did what, and whom it cost" {
  play(() => {
    day = small_day()
    lose_two_stations(day.gus)
    expect day.ann.open_tab("/activity").texts(css(".activity p"))[..7] == [
      "gus canceled Kiruna (1 Mar 11:00, 10 min at 10 GB/min)",
      "“Wheat” became 12 h 1 min late",
      "“Delta” was left with no contact",
      "“Rice” was bumped",
      "gus canceled Troll (1 Mar 13:00, 10 min at 10 GB/min)",
      "“Delta” became 12 h 29 min late",
      "ann added “Rice” (farming, 170.5 GB on 1 Mar 22:00, promised by 23:00)",
    ]
  })
}

test "the log's second page starts where the first ends" {
  play(() => {
    ann = member("ann", :farming)
    tab = ann.open_tab("/activity")
    expect tab.is_visible("Nobody has changed the plan yet.")
    for number in 1..=42 { _ = ann.send(adding(shot("{number}", :farming, "10:00", 1))) }
    tab.reload()
    tab.click("Older changes")
    expect tab.texts(css(".activity p")).map(line => Text(line.cut('(').0))
      == ["ann added “2” ", "ann added “1” "]
  })
}

// ## A promise that's broken by changing the picture itself

// Kiruna brings Wheat down at 11:06, and Troll has nothing to send. Returns Wheat's id.
fn plan_wheat() -> Text {
  _ = kiruna_and_troll()
  member("ann", :farming).send(adding(wheat_of(60)))
}

// Saves these times with no tick, and returns the newest entry's author and broken promises.
fn logged_for(planner: TestClient, id: Str, taken: Str, promised: Str) -> List<Text> {
  tab = planner.open_tab("/pictures/{id}/change")
  tab.type("Taken at (UTC)", "2027-03-01T{taken}")
  tab.type("Promised by (UTC)", "2027-03-01T{promised}")
  tab.click("Save")
  expect tab.address() == "/pictures/{id}"
  tab.click("Activity")
  tab.texts(css(".activity li:first-child :is(strong, .danger)"))
}

test "whoever moves a picture so that it misses its promise, or by more, is named for that" {
  play(() => {
    (wheat, cy) = (plan_wheat(), member("cy", :farming))
    expect logged_for(cy, wheat, "11:30", "12:00") == ["cy", "“Wheat” became 1 h 6 min late"]
    expect logged_for(cy, wheat, "11:40", "12:00") == ["cy"]
    expect logged_for(cy, wheat, "13:30", "14:00") == ["cy", "“Wheat” was left with no contact"]
    expect logged_for(cy, wheat, "13:40", "13:50") == ["cy"]
    expect logged_for(cy, wheat, "11:30", "11:31") == ["cy"]
  })
}

test "so is whoever changes only its promise" {
  play(() => {
    (wheat, lee) = (plan_wheat(), signed_in("lee"))
    expect logged_for(lee, wheat, "10:00", "11:00") == ["lee", "“Wheat” became 6 min late"]
    expect logged_for(lee, wheat, "10:00", "11:03") == ["lee"]
    expect logged_for(lee, wheat, "10:00", "11:02") == ["lee", "“Wheat” became 4 min late"]
  })
}

test "the picture itself is listed first, under its new name" {
  play(() => {
    day = small_day()
    tab = day.bo.open_tab("/pictures/{day.delta}/change")
    tab.type("Name", "Levee")
    tab.type("Taken at (UTC)", "2027-03-01T09:30")
    tab.type("Size (GB)", "140")
    tab.type("Promised by (UTC)", "2027-03-01T11:00")
    tab.click("I accept this, in my name")
    tab.click("Save")
    tab.click("Activity")
    expect tab.texts(css(".activity .danger"))
      == ["“Levee” became 2 h 4 min late", "“Wheat” became 1 h 10 min late"]
  })
}

test "a bumped picture that's planned again isn't listed, though it has no contact" {
  play(() => {
    day = small_day()
    lose_two_stations(day.gus)
    day.gus.send(Server.contacts.add(pass("Kiruna", "11:00")))
    expect logged_for(day.ann, day.rice, "22:00", "23:00") == ["ann"]
  })
}
