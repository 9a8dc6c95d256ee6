import calls { Edit }
import test_tabs { css }
import server/scenarios { TestClient, wait }
import ./contacts
import ./crew { member }
import ./entries { adding, at, pass, shot, wheat_of, withdrawing }
import ./main { play }
import ./pictures
import ./plan {
  FewMinutes, Gap, SmallRate, SmallReport, SmallSize, never_empty, play_out, small_plan,
}
import ./scenes { Scene, lose_two_stations, rows_of, small_day }

with scenarios, test_tabs

test "a picture's page shows each contact that carries part of it" {
  play(() => {
    day = small_day()
    tab = day.ann.open_tab("/")
    tab.click("Delta")
    expect tab.texts(css(".stats dd")) == [
      "80 GB", "1 Mar 10:30", "Planned", "1 Mar 13:04", "via Troll", "1 Mar 11:30",
      "1 h 34 min late",
    ]
    expect tab.texts(css(".steps li")) == [
      "Taken, behind 60 GB of older pictures 1 Mar 10:30",
      "Kiruna receives 40 GB 1 Mar 11:00 to 11:10",
      "Troll receives 40 GB 1 Mar 13:00 to 13:10",
      "All of it is down 1 Mar 13:04",
    ]

    tab.visit("/pictures/{day.rice}")
    expect tab.has_text(css(".steps"), "70.5 GB waits on board")
  })
}

test "a planner changes a picture, which doesn't compete with its own old self" {
  play(() => {
    day = small_day()
    tab = day.ann.open_tab("/pictures/{day.rice}")
    tab.click("Change")
    expect tab.value("Taken at (UTC)") == "2027-03-01T22:00"
    tab.type("Size (GB)", "300")
    expect tab.has_text(css(".verdict"), "at least 0 GB free")
    tab.click("Save")
    expect tab.texts(css(".stats dd"))[0] == "300 GB"
  })
}

test "a picture that a lead moves keeps its planner and its place in a tie, but not its desk" {
  play(() => {
    (ann, bo, lee) = (member("ann", :farming), member("bo", :flood), member("lee", :lead))
    lee.send(Server.contacts.add(pass("Kiruna", "11:00")))
    wheat = ann.send(adding(shot("Wheat", :farming, "10:30", 60, promised: "12:00")))
    _ = bo.send(adding(shot("Delta", :flood, "10:00", 30, promised: "12:00")))
    expect rows_of(lee.open_tab("/"), ".pictures") == [
      "Delta bo · Planned Flood 10:00 30 GB 11:03 via Kiruna 12:00 57 min to spare",
      "Wheat ann · Planned Farming 10:30 60 GB 11:09 via Kiruna 12:00 51 min to spare",
    ]

    tab = lee.open_tab("/pictures/{wheat}/change")
    tab.type("Desk", "Flood")
    tab.type("Taken at (UTC)", "2027-03-01T10:00")
    tab.click("Save")
    tab.click("See its day")
    expect rows_of(tab, ".pictures") == [
      "Wheat ann · Planned Flood 10:00 60 GB 11:06 via Kiruna 12:00 54 min to spare",
      "Delta bo · Planned Flood 10:00 30 GB 11:09 via Kiruna 12:00 51 min to spare",
    ]
    expect bo.open_tab("/pictures/{wheat}").is_visible("Change")
    expect not ann.open_tab("/pictures/{wheat}").is_visible("Change")
  })
}

test "a change is held to the same limits as a new picture" {
  play(() => {
    day = small_day()
    saved = day.ann.send(Server.journeys.one(day.wheat)).entry
    (huge, larger) = (PictureEntry { ..saved, size: 220.1 }, PictureEntry { ..saved, size: 61 })
    expect day.ann.send(Server.pictures.change(day.wheat, [], none, Edit.of(saved, huge))) fails e
      and e.message.contains("overfill the recorder by 0.1 GB")
    expect day.ann.send(Server.pictures.change(day.wheat, [], none, Edit.of(saved, larger))) fails e
      and e.message.starts_with("“Delta” would miss its promise")
  })
}

test "withdrawing a picture brings the ones behind it down sooner" {
  play(() => {
    day = small_day()
    tab = day.ann.open_tab("/pictures/{day.wheat}")
    tab.click("Withdraw")
    tab.click("Withdraw it")
    expect rows_of(tab, ".pictures")[0]
      == "Delta bo · Planned Flood 10:30 80 GB 11:08 via Kiruna 11:30 22 min to spare"
  })
}

test "a picture can't be changed by another desk, or once it has been taken" {
  play(() => {
    (day, is_taken) = (small_day(), each(true, false))
    if is_taken { wait(1h) }
    (planner, reason) = if is_taken {
      (day.ann, "already been taken")
    } else {
      (day.bo, "Only the farming desk")
    }

    tab = planner.open_tab("/pictures/{day.wheat}")
    expect not tab.is_visible("Change") and not tab.is_visible("Withdraw")
    saved = planner.send(Server.journeys.one(day.wheat)).entry
    moved = Edit.of(saved, PictureEntry { ..saved, desk: :flood, taken: at("11:45") })
    expect planner.send(Server.pictures.change(day.wheat, [], none, moved)) fails e
      and e.message.contains(reason)
    expect planner.send(withdrawing(day.wheat, saved)) fails e and e.message.contains(reason)
  })
}

test "a picture that's taken while its form is open gets no forecast of being moved" {
  play(() => {
    day = small_day()
    wait(59m)
    tab = day.ann.open_tab("/pictures/{day.wheat}/change")
    wait(1m)
    tab.type("Taken at (UTC)", "2027-03-01T11:30")
    expect tab.texts(css(".forecast p")) == ["That picture has already been taken."]
  })
}

test "a screen that's out of date can't undo a change, or withdraw what it hasn't seen" {
  play(() => {
    day = small_day()
    seen = day.ann.send(Server.journeys.one(day.wheat)).entry
    (barley, oats) =
      (PictureEntry { ..seen, title: "Barley" }, PictureEntry { ..seen, title: "Oats" })
    _ = day.ann.send(Server.pictures.change(day.wheat, [], none, Edit.of(seen, barley)))
    expect day.ann.send(Server.pictures.change(day.wheat, [], none, Edit.of(seen, oats))) fails e
      and e.code == "changed_elsewhere"
    expect day.ann.send(withdrawing(day.wheat, seen)) fails e and e.code == "changed_elsewhere"
  })
}

test "clearing away a bumped picture doesn't withdraw it once a colleague has planned it again" {
  play(() => {
    (day, cy) = (small_day(), member("cy", :farming))
    lose_two_stations(day.gus)
    day.gus.send(Server.contacts.add(pass("Kiruna", "11:00")))
    tab = day.ann.open_tab("/pictures/{day.rice}")
    tab.click("Withdraw")

    rice = cy.send(Server.journeys.one(day.rice)).entry
    _ = cy.send(Server.pictures.change(day.rice, [], :stranded, Edit.of(rice, rice)))
    wait(1s)
    tab.click("Withdraw it")
    expect cy.send(Server.journeys.one(day.rice)).picture.stage is :planned

    tab.click("Withdraw")
    tab.click("Withdraw it")
    expect cy.send(Server.journeys.one(day.rice)) fails e and e.kind is :not_found
  })
}

test "a picture's legs are what the recorder sends of it, in order" (
  shots: List<(Gap, SmallSize)>,
  passes: List<(Gap, FewMinutes, SmallRate)>,
  reports: List<SmallReport?>,
) {
  current = small_plan(shots, passes, reports: reports)
  sent = play_out(current).sent
  legs = current.queue()
    .flat_map(turn => legs_of(turn, current).map(leg => ((turn.picture.id, leg.id), leg.amount)))
  expect legs == sent.keys().map(ids => (ids, sent[ids]))
}

test "legs can be worked out after five years in which the recorder was never empty" {
  current = never_empty()
  expect legs_of(current.turn_of("100000"), current).map(leg => leg.id) == ["20000"]
}

// ## Skipping history

// Whether the chart on this picture's page has a band for each of these, and no other.
fn has_bands(viewer: TestClient, id: Str, titles: [Str]) -> Bool {
  tab = viewer.open_tab("/pictures/{id}")
  tab.count(css(".chart polygon")) == titles.size
    and titles.all(title => tab.count(css(".chart polygon[data-tip^={title}]")) == 1)
}

test "a past picture's chart has one that was taken after the recorder had emptied" {
  play(() => {
    (ann, gus) = (member("ann", :farming), member("gus", :coordinator))
    gus.send(Server.contacts.add(pass("Kiruna", "11:00")))
    wheat = ann.send(adding(wheat_of(60)))
    _ = ann.send(adding(shot("Rice", :farming, "15:00", 50)))
    wait(24h)
    gus.send(Server.contacts.add(pass("Troll", "13:00", day: 2)))
    expect has_bands(ann, wheat, ["Wheat", "Rice"])
  })
}

// Wheat's chart runs from 12:00 to 12:00 two days later, and each picture finds the recorder empty.
test "a past picture's chart is whole from its first minute to its last" {
  play(() => {
    lee = Scene([pass("Kiruna", "12:00"), pass("Troll", "13:00", day: 2)], []).lee
    (taken, promised) = (at("11:59", day: 3), at("23:00", day: 3))
    _ = lee.send(adding(shot("Oats", :farming, "12:00", 1)))
    _ = lee.send(adding(shot("Barley", :farming, "12:05", 1)))
    wheat = lee.send(adding(shot("Wheat", :farming, "17:59", 60)))
    _ = lee.send(adding(PictureEntry { ..wheat_of(1), title: "Rice", taken, promised }))
    wait(72h)
    lee.send(Server.contacts.add(pass("Troll", "13:00", day: 4)))
    expect has_bands(lee, wheat, ["Oats", "Barley", "Wheat", "Rice"])
  })
}
