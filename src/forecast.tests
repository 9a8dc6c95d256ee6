// A planner at the form for a new picture. scenes.tests describes the day that they're adding to.
import test_tabs { BrowserTab, css }
import server/scenarios { TestClient, becomes_true, wait }
import ./contacts
import ./crew { member }
import ./days
import ./entries { adding, pass, shot, wheat_of }
import ./journeys
import ./main { play }
import ./scenes { kiruna_and_troll, rows_of, small_day }

with scenarios, test_tabs

fn filled_in(planner: TestClient, clock: Str, size: Str) -> BrowserTab {
  tab = planner.open_tab("/")
  tab.click("Add a picture")
  tab.type("Name", "Levee")
  tab.type("Taken at (UTC)", "2027-03-01T{clock}")
  tab.type("Size (GB)", size)
  tab.type("Promised by (UTC)", "2027-03-01T11:01")
  tab
}

test "a planner sees whose pictures would be late, and has to accept that" {
  play(() => {
    tab = filled_in(small_day().bo, "09:30", "45")
    expect tab.texts(css(".verdict > *")) == [
      "On the ground 1 Mar 11:05, via Kiruna",
      "That's 4 min later than you're promising.",
      "It fits. From then on, the recorder always has at least 115 GB free.",
    ]

    expect tab.texts(css(".broken li")) == [
      "Wheat Farming · ann 11:06 → 13:01 1 h 1 min late for 12:00",
      "Delta Flood · bo 13:04 → 13:09 1 h 39 min late for 11:30",
    ]

    tab.click("Add to the plan")
    expect tab.address().starts_with("/pictures/new")
    tab.click("Promise an hour after it arrives")
    tab.click("I accept this, in my name")
    tab.click("Add to the plan")
    expect rows_of(tab, ".pictures")[..2] == [
      "Levee bo · Planned Flood 09:30 45 GB 11:05 via Kiruna 12:05 1 h to spare",
      "Wheat ann · Planned Farming 10:00 60 GB 13:01 via Troll 12:00 1 h 1 min late",
    ]

    tab.click("Activity")
    expect tab.texts(css(".activity .danger"))
      == ["“Wheat” became 1 h 1 min late", "“Delta” became 1 h 39 min late"]
  })
}

test "a delay that keeps its promise is listed apart" {
  play(() => {
    tab = filled_in(small_day().bo, "09:30", "40")
    tab.click("1 picture would come later, but still on time")
    expect tab.texts(css(".harmless li")) == ["Wheat Farming · ann 11:06 → 11:10 Promised by 12:00"]
  })
}

test "a colleague's save takes the tick away" {
  play(() => {
    day = small_day()
    tab = filled_in(day.bo, "09:30", "45")
    tab.click("I accept this, in my name")
    _ = day.ann.send(adding(shot("Oats", :farming, "12:00", 10, promised: "13:06")))
    expect becomes_true(5s, () => tab.is_visible("3 pictures would miss their promises"))
    expect not tab.is_checked("I accept this, in my name")
  })
}

test "of two planners who both see room, the second is told why there's none" {
  play(() => {
    first = filled_in(member("ann", :farming), "10:00", "200")
    second = filled_in(member("bo", :flood), "09:30", "150")
    second.set_network(:late_request(2s))
    second.click("Add to the plan")
    first.click("Add to the plan")

    reason =
      "That would overfill the recorder by 50 GB on 1 Mar 10:00. Up to 100 GB would fit at 09:30."
    expect becomes_true(10s, () => second.texts(css(".form-error")) == [reason])
    expect becomes_true(10s, () => second.texts(css(".forecast .alert")) == [reason])
    expect second.value("Size (GB)") == "150" and second.is_disabled("Add to the plan")
  })
}

test "a colleague's save can't make a planner's own picture late unseen" {
  play(() => {
    day = small_day()
    tab = filled_in(day.bo, "12:30", "10")
    tab.type("Promised by (UTC)", "2027-03-01T14:00")
    expect tab.is_visible("On the ground 1 Mar 13:05, via Troll")

    // Oats takes the rest of Troll while Bo's save is on its way.
    tab.set_network(:late_request(2s))
    tab.click("Add to the plan")
    _ = day.ann.send(adding(shot("Oats", :farming, "12:00", 60)))
    wait(10s)
    expect day.bo.send(Server.days.one(none)).pictures.all(it => it.title != "Levee")
    expect tab.has_text(css(".form-error"), "This picture would miss its promise")
    expect tab.is_visible("That's 9 h 56 min later than you're promising.")

    tab.set_network(:ok)
    tab.click("Add to the plan")
    expect rows_of(tab, ".pictures")[3].ends_with("23:56 via Inuvik 14:00 9 h 56 min late")
  })
}

test "a colleague's save can't make a picture late unseen while it's being changed" {
  play(() => {
    _ = kiruna_and_troll()
    (ann, bo) = (member("ann", :farming), member("bo", :flood))
    wheat = ann.send(adding(wheat_of(40)))
    tab = ann.open_tab("/pictures/{wheat}/change")
    tab.type("Size (GB)", "60")
    expect tab.is_visible("On the ground 1 Mar 11:06, via Kiruna")

    // Levee takes half of Kiruna while Ann's save is on its way.
    tab.set_network(:late_request(2s))
    tab.click("Save")
    _ = bo.send(adding(shot("Levee", :flood, "09:30", 50)))
    wait(10s)
    expect ann.send(Server.journeys.one(wheat)).picture.size == 40
    expect tab.has_text(css(".form-error"), "This picture would miss its promise")
    expect tab.is_visible("On the ground 1 Mar 13:01, via Troll")

    tab.set_network(:ok)
    tab.click("Save")
    expect tab.is_visible("60 GB") and tab.is_visible("1 h 1 min late")
  })
}

test "a picture is added once, whatever the network does" {
  play(() => {
    bo = member("bo", :flood)
    tab = filled_in(bo, "09:30", "10")
    tab.set_network(each(:lost_request(1), :lost_reply(1), :repeat(5s)))
    tab.click("Add to the plan")
    wait(45s)
    expect bo.send(Server.days.one(none)).pictures.size == 1
      and tab.address() == "/?date=2027-03-01"
  })
}

test "the form starts empty for the next picture" {
  play(() => {
    tab = filled_in(member("bo", :flood), "09:30", "10")
    tab.click("Add to the plan")
    tab.click("Add a picture")
    expect tab.value("Name") == "" and tab.value("Size (GB)") == ""
  })
}

test "a time that passes while the form is open is refused" {
  play(() => {
    tab = filled_in(member("bo", :flood), "09:01", "10")
    wait(1m)
    tab.click("Add to the plan")
    expect tab.texts(css(".field-error")) == ["That time has passed. It's now 1 Mar 09:01 UTC."]
  })
}

test "someone with no desk isn't offered the form" {
  play(() => {
    tab = member("gus", each(:observer, :coordinator)).open_tab("/")
    expect not tab.is_visible("Add a picture")
    tab.visit("/pictures/new")
    expect tab.is_visible("Only a desk's planners can plan pictures.")
  })
}

// ## Pictures that have no contact yet

const all_clear = "Nothing else in the plan would be made late."

// Opens the list of them, which has to be of just one.
fn the_one_waiting(tab: BrowserTab) -> List<Text> {
  expect not tab.is_visible(all_clear)
  tab.click("1 picture with no contact yet would wait longer, and may turn out late")
  tab.texts(css(".waiting li"))
}

test "a planner is told of a waiting picture that theirs goes ahead of, and needs no tick" {
  play(() => {
    _ = member("ann", :farming).send(adding(wheat_of(60)))
    tab = filled_in(member("bo", :flood), "10:30", "100")
    expect tab.is_visible(all_clear) and tab.count(css(".waiting")) == 0

    tab.type("Taken at (UTC)", "2027-03-01T09:30")
    expect the_one_waiting(tab)
      == ["Wheat Farming · ann Would wait for 100 GB more Promised by 12:00"]
    tab.click("Add to the plan")
    tab.click("Activity")
    expect tab.texts(css(".activity p")).map(line => Text(line.cut('(').0))
      == ["bo added “Levee” ", "ann added “Wheat” "]
  })
}

test "a waiting picture is only held up by what no contact sends, whoever causes that" {
  play(() => {
    gus = member("gus", :coordinator)
    gus.send(Server.contacts.add(pass("Kiruna", "09:40", rate: 7)))
    _ = member("ann", :farming).send(adding(wheat_of(60)))
    tab = filled_in(member("bo", :flood), "09:30", "100")
    expect the_one_waiting(tab)
      == ["Wheat Farming · ann Would wait for 30 GB more Promised by 12:00"]

    tab.type("Size (GB)", "70")
    expect tab.is_visible(all_clear) and tab.count(css(".waiting")) == 0
    tab.click("Add to the plan")

    ground_tab = gus.open_tab("/contacts")
    ground_tab.click("Cancel Kiruna, 1 Mar 09:40")
    expect the_one_waiting(ground_tab)
      == ["Wheat Farming · ann Would wait for 70 GB more Promised by 12:00"]
    expect ground_tab.texts(css(".broken li"))
      == ["Levee Flood · bo 09:50 → No contact Promised by 11:01"]
    ground_tab.click("I accept this, in my name")
    ground_tab.click("Cancel the contact")
    ground_tab.click("Activity")
    expect ground_tab.texts(css(".activity .danger")) == ["“Levee” was left with no contact"]
  })
}
