// Reporting what a contact received. newer_reports.tests has the form that a colleague overtakes.
import test_tabs { css }
import server/scenarios { kill, start, wait }
import ./crew { member }
import ./days
import ./entries { adding, at, march, pass, shot, wait_until, wheat_of, when, withdrawing }
import ./main { play }
import ./pictures { PictureEntry }
import ./journeys
import ./scenes {
  Scene, four_pictures, kiruna_received, one_picture, rows_of, smaller_recorder, told,
}

with scenarios

test "what a contact didn't send stays on board" {
  play(() => {
    scene = one_picture()
    wait_until("11:30")
    expect scene.foresee("Kiruna", 25).impact.broken[0].was == :arrives(at("11:06").minute)
    expect scene.report("Kiruna", 25) == ["Wheat 13:04"]
    expect scene.on_board() == 35 and scene.status("Wheat") == "On board 13:04"
    expect scene.at_risk() == ["Wheat"]
    expect scene.legs("Wheat") == [("Kiruna", 25), ("Troll", 35)]
    expect scene.logged() == ["{kiruna_received} 25 GB", "“Wheat” became 1 h 4 min late"]
  })
}

test "a report that's 0.1 GB short makes a picture late, and one of all of it needs no tick" {
  play(() => {
    scene = one_picture()
    wait_until("11:30")
    if each(true, false) {
      expect scene.report("Kiruna", 59.9) == ["Wheat 13:01"]
    } else {
      expect scene.report("Kiruna", 60) == [] and scene.status("Wheat") == "Delivered 11:06"
      expect scene.logged() == ["{kiruna_received} 60 GB"]
    }
  })
}

test "a contact is reported from its end until exactly seven days later" {
  play(() => {
    scene = one_picture()
    wait_until("11:09")
    none_yet = ReportEntry { received: none, count: 0 }
    whole = Edit.of(none_yet, ReportEntry { ..none_yet, received: 100 })
    expect scene.gus.send(Server.ground.report(scene.ids["Kiruna"], [], whole)) fails e
      and e.message == "That contact hasn't ended yet."
    wait_until("11:10")
    _ = scene.gus.send(Server.ground.report(scene.ids["Kiruna"], [], whole))

    wait_until("11:10", day: 8)
    _ = scene.lee.send(scene.reporting("Kiruna", 90))
    expect scene.logged() == ["{kiruna_received} 90 GB, in place of 100 GB"]
    too_late = scene.reporting("Kiruna", 80)
    wait_until("11:11", day: 8)
    expect scene.gus.send(too_late) fails e and e.message.contains("more than seven days ago")
  })
}

test "a report is the coordinator's, of what could be sent, and unlocks nothing else" {
  play(() => {
    (scene, others) = (one_picture(), [member("ann", :farming), member("oz", :observer)])
    wait_until("11:30")
    id = scene.ids["Kiruna"]
    expect scene.gus.send(scene.reporting("Kiruna", 100.1)) fails e
      and e.message == "That contact could send no more than 100 GB."
    expect scene.gus.send(scene.reporting("Kiruna", none)) fails e and e.kind is :invalid
    for other in others {
      expect other.send(scene.reporting("Kiruna", 60)) fails e and e.kind is :forbidden
      expect other.send(Server.ground.reportable(id)) fails e and e.kind is :forbidden
      expect other.send(Server.ground.forecast(Proposal.report(id, 60))) fails e
        and e.kind is :forbidden
    }

    _ = scene.report("Kiruna", 60)
    saved = pass("Kiruna", "11:00")
    moved = Edit.of(saved, pass("Kiruna", "12:00"))
    expect scene.gus.send(Server.ground.change_contact(id, [], moved)) fails e
      and e.message.contains("already begun")
    expect scene.gus.send(Server.ground.cancel_contact(id, [], Seen.of(saved))) fails e
      and e.message.contains("already begun")
  })
}

test "what finds no room is not recorded if its time has passed, or else bumped" {
  play(() => {
    scene = four_pictures()
    expect scene.status("Coast") == "On board 13:25"
    expect told(scene.foresee("Kiruna", 0).impact.still_on_time) == ["Coast 13:30"]
    expect scene.report("Kiruna", 0) == ["Wheat 13:20", "Delta not_recorded", "Rice bumped"]
    expect scene.on_board() == 300 and scene.at_risk() == ["Delta", "Rice", "Wheat"]
    expect scene.status("Delta") == "Not recorded" and scene.status("Rice") == "Bumped"
    expect scene.logged()[1..]
      == ["“Wheat” became 1 h 20 min late", "“Delta” was not recorded", "“Rice” was bumped"]
  })
}

test "a correction puts back what wasn't recorded, but not what was bumped" {
  play(() => {
    scene = four_pictures()
    _ = scene.report("Kiruna", 0)
    expect told(scene.foresee("Kiruna", 50).put_back) == ["Delta 13:30"]
    expect scene.report("Kiruna", 50) == ["Coast not_recorded"]
    expect scene.status("Wheat") == "On board 13:15" and scene.status("Delta") == "On board 13:30"
    expect scene.logged()[0].ends_with("50 GB, in place of 0 GB, which put back “Delta”")

    expect scene.report("Kiruna", 200) == []
    expect ["Wheat", "Delta", "Coast", "Rice"].map(title => scene.status(title))
      == ["Delivered 11:20", "On board 13:15", "On board 13:25", "Bumped"]
  })
}

test "a picture that its desk has withdrawn or planned again isn't put back" {
  play(() => {
    (scene, coast) = (four_pictures(), shot("Coast", :mapping, "12:10", 100))
    _ = scene.report("Kiruna", 0)
    _ = scene.report("Kiruna", 50)
    (id, mapper, is_withdrawn) = (scene.ids["Coast"], member("cy", :mapping), each(true, false))
    if is_withdrawn {
      mapper.send(withdrawing(id, coast, placement: :not_recorded))
    } else {
      moved = Edit.of(coast, shot("Coast", :mapping, "15:00", 100))
      _ = mapper.send(Server.pictures.change(id, [], :stranded, moved))
    }

    expect scene.foresee("Kiruna", 200).put_back == [] and scene.report("Kiruna", 200) == []
    expect scene.gus.send(Server.days.one(none)).pictures.map(it => when(it.taken))
      == if is_withdrawn { ["10:00", "12:00"] } else { ["10:00", "12:00", "15:00"] }
  })
}

test "a withdrawal is sent with two flags, which have to be those of the picture's placement" {
  play(() => {
    scene = four_pictures()
    _ = scene.report("Kiruna", 0)
    oats = scene.lee.send(adding(shot("Oats", :farming, "15:00", 1)))
    (id, own_flags) = each(
      (oats, (false, false)),
      (scene.ids["Rice"], (true, false)),
      (scene.ids["Delta"], (true, true)),
    )
    entry = scene.lee.post_call(Server.journeys.one(id)).json_at("entry")
    all_flags = [(false, false), (false, true), (true, false), (true, true)]
    for (is_bumped, is_unrecorded) in all_flags.sorted_by(it => it == own_flags) {
      seen = "\{\"entry\":{entry},\"is_bumped\":{is_bumped},\"is_unrecorded\":{is_unrecorded}}"
      reply = scene.lee.with_header("idempotency-key", "{is_bumped}-{is_unrecorded}")
        .post("/_calls/pictures/withdraw", "\{\"id\":\"{id}\",\"seen\":{seen}}")
      expect if (is_bumped, is_unrecorded) == own_flags {
        reply.status() < 300
      } else {
        reply.contains("changed_elsewhere")
      }
    }
  })
}

test "a report reaches through later reports, and days when the recorder seemed empty" {
  play(() => {
    (taken, promised) = (at("10:00", day: 2), at("12:00", day: 2))
    rice = PictureEntry { title: "Rice", desk: :farming, taken, size: 50, promised }
    scene = Scene([pass("Kiruna", "11:00"), pass("Troll", "11:00", day: 2)], [wheat_of(60), rice])
    wait_until("09:00", day: 4)
    scene.gus.send(Server.contacts.add(pass("Inuvik", "13:00", day: 4)))
    expect scene.report("Troll", 80) == [] and scene.status("Rice") == "Delivered 2 Mar 11:05"
    expect scene.gus.send(Server.days.one(march(2))).contacts[0].sends == 50

    expect scene.report("Kiruna", 0) == ["Wheat 2 Mar 11:06", "Rice 4 Mar 13:03"]
    if each(true, false) {
      kill()
      start([])
    }

    expect scene.status("Wheat") == "Delivered 2 Mar 11:06"
    expect scene.status("Rice") == "On board 4 Mar 13:03"
    expect scene.gus.send(Server.days.one(march(2))).contacts[0].sends == 80
    third = scene.gus.send(Server.days.one(march(3)))
    expect third.chart.bands.map(band => band.edges.map(it => it.top)) == [[30, 30]]

    oats = PictureEntry { ..rice, taken: at("10:00", day: 4), promised: at("23:00", day: 4) }
    expect scene.lee.send(adding(PictureEntry { ..oats, size: 270.1 })) fails e
      and e.message.contains("overfill the recorder by 0.1 GB")
    _ = scene.lee.send(adding(PictureEntry { ..oats, size: 270 }))
  })
}

test "a contact uses up none of its report while it has nothing to send" {
  play(() => {
    scene =
      Scene([pass("Kiruna", "11:00")], [shot("Wheat", :farming, "11:04", 60, promised: "12:00")])
    wait_until("11:30")
    expect scene.report("Kiruna", 25) == ["Wheat stranded"]
    expect scene.legs("Wheat") == [("Kiruna", 25)] and scene.on_board() == 35
    edges = copy scene.gus.send(Server.days.one(none)).chart.bands[0].edges
    expect edges.map(it => (when(it.minute), it.top))[..3]
      == [("11:04", 60), ("11:06", 40), ("11:07", 35)]
  })
}

test "a report is refused if the recorder would hold more now than it can" {
  play(() => {
    scene = smaller_recorder()
    wait_until("12:30")
    before = scene.gus.send(Server.days.one(none))
    refusal = "The recorder would hold 200.1 GB now, which is more than its 200 GB. Raise its capacity first."
    expect scene.foresee("Kiruna", 49.9) fails e and e.message == refusal
    expect scene.gus.send(scene.reporting("Kiruna", 49.9)) fails e and e.message == refusal
    expect scene.gus.send(Server.days.one(none)) == before
    if each(true, false) {
      expect scene.report("Kiruna", 50) == ["Wheat 13:20", "Delta not_recorded"]
    } else {
      _ = scene.gus.send(Server.ground.resize([], Edit.of(200, 400)))
      expect scene.report("Kiruna", 49.9) == ["Wheat 13:21", "Delta not_recorded"]
    }
  })
}

test "saving the same amount again does nothing" {
  play(() => {
    scene = one_picture()
    wait_until("11:30")
    _ = scene.report("Kiruna", 25)
    before = scene.gus.send(Server.activity.list(none))
    expect scene.lee.send(scene.reporting("Kiruna", 25)) == ReportEntry { received: 25, count: 1 }
    expect scene.gus.send(Server.activity.list(none)) == before
  })
}

test "a report is stopped by anyone else's, even if the amount is back to what it was" {
  play(() => {
    scene = one_picture()
    wait_until("11:30")
    _ = scene.report("Kiruna", 60)
    stale = scene.reporting("Kiruna", 70)
    _ = scene.lee.send(scene.reporting("Kiruna", 80))
    _ = scene.lee.send(scene.reporting("Kiruna", 60))
    expect scene.gus.send(stale) fails e
      and e.message == "Someone else has just reported on that contact."
  })
}

test "a tick for a bump doesn't cover the picture once its time has passed" {
  play(() => {
    scene = four_pictures()
    stale = scene.reporting("Kiruna", 0, scene.foresee("Kiruna", 0).impact.broken)
    wait_until("12:50")
    expect scene.gus.send(stale) fails e and e.message.starts_with("“Rice” would miss")
  })
}

// ## Through the page

test "the coordinator reports, having seen whom that makes late" with test_tabs {
  play(() => {
    scene = one_picture()
    wait_until("11:30")
    tab = scene.gus.open_tab("/contacts")
    tab.click("Report on Kiruna, 1 Mar 11:00")
    tab.type("Received (GB)", "25")
    expect tab.texts(css(".broken li"))
      == ["Wheat Farming · lee 11:06 → 13:04 1 h 4 min late for 12:00"]
    tab.click("Save")
    expect scene.on_board() == 0

    tab.click("I accept this, in my name")
    tab.click("Save")
    expect tab.has_text(css("hgroup"), "now holds 35 GB of its 300 GB")
    expect rows_of(tab, ".recent") == [
      "Kiruna Received 25 GB 1 Mar 11:00 to 11:10 10 min at 10 GB/min 25 GB of 100 GB None Report",
    ]
    tab.visit("/")
    expect rows_of(tab, ".contacts")[0].starts_with("Kiruna Received 25 GB")
    tab.click("Report on Kiruna, 1 Mar 11:00")
    expect tab.value("Received (GB)") == "25.0"
  })
}

test "the form refuses an amount that the contact can't have received" with test_tabs {
  play(() => {
    scene = one_picture()
    wait_until("11:30")
    tab = scene.gus.open_tab("/contacts/{scene.ids["Kiruna"]}/report")
    (typed, reason) =
      each(("-1", "Enter 0 GB or more."), ("100.1", "could send no more than 100 GB."))
    tab.type("Received (GB)", typed)
    tab.click("Save")
    expect tab.has_text(css(".card"), reason) and scene.logged()[0].starts_with("added")
  })
}

test "a planner or an observer sees a week of contacts, newest first, but can't report"
    with test_tabs {
  play(() => {
    (scene, other) = (one_picture(), member("ann", each(:farming, :observer)))
    wait_until("11:09")
    expect other.send(Server.contacts.recent()).is_empty()
    wait_until("11:10", day: 8)
    _ = scene.report("Kiruna", 0)
    tab = other.open_tab("/contacts")
    expect rows_of(tab, ".recent").map(row => Text(row.cut_text(" 1 Mar").0))
      == ["Troll", "Kiruna Failed"]
    expect tab.count(css("main a")) == 0
    tab.visit("/?date=2027-03-01")
    expect tab.is_visible("Failed") and tab.count(css(".contacts a")) == 0
    tab.close()

    wait_until("11:11", day: 8)
    expect scene.gus.send(Server.contacts.recent()).map(it => it.station) == ["Troll"]
    expect scene.gus.send(Server.days.one(march(1))).contacts.map(it => it.may_report)
      == [false, true]
  })
}

test "the form names a picture that's put back, and the one that loses its room" with test_tabs {
  play(() => {
    scene = four_pictures()
    _ = scene.report("Kiruna", 0)
    tab = scene.gus.open_tab("/contacts/{scene.ids["Kiruna"]}/report")
    tab.type("Received (GB)", "50")
    expect tab.texts(css(".put-back li"))
      == ["Delta Flood · lee Not recorded → 13:30 Promised by 23:00"]
    expect tab.texts(css(".broken li"))
      == ["Coast Mapping · lee 13:30 → Not recorded Promised by 23:00"]
    tab.click("I accept this, in my name")
    tab.click("Save")

    tab.visit("/at-risk")
    expect tab.texts(css(".pictures .badge")) == ["Not recorded", "Bumped", "1 h 15 min late"]
    tab.click("Coast")
    expect tab.has_text(css(".alert"), "Not recorded: going by") and not tab.is_visible("Bumped")
  })
}

// It's 12:30, and Kiruna has just been reported as failed, so Wheat still fills the recorder.
fn full_recorder() -> Scene {
  scene = Scene(
    [pass("Kiruna", "11:00", minutes: 30), pass("Troll", "13:00", minutes: 30)],
    [
      wheat_of(300),
      shot("Delta", :flood, "12:00", 100),
      shot("Coast", :mapping, "12:10", 50),
      shot("Rice", :farming, "12:50", 40),
    ],
  )
  wait_until("12:30")
  expect scene.report("Kiruna", 0)
    == ["Wheat 13:30", "Delta not_recorded", "Coast not_recorded", "Rice bumped"]
  scene
}

test "after a restart, a correction puts two pictures back with no tick" with test_tabs {
  play(() => {
    scene = full_recorder()
    kill()
    start([])
    titles = ["Wheat", "Delta", "Coast", "Rice"]
    expect titles.map(title => scene.status(title))
      == ["On board 13:30", "Not recorded", "Not recorded", "Bumped"]

    tab = scene.gus.open_tab("/contacts/{scene.ids["Kiruna"]}/report")
    tab.type("Received (GB)", "150")
    expect tab.is_visible("2 pictures would be put back")
      and tab.texts(css(".put-back li")) == [
        "Delta Flood · lee Not recorded → 13:25 Promised by 23:00",
        "Coast Mapping · lee Not recorded → 13:30 Promised by 23:00",
      ]
    expect not tab.is_visible("I accept this, in my name")
    tab.click("Save")
    expect scene.logged()[0].ends_with("150 GB, in place of 0 GB, which put back “Delta”, “Coast”")
    expect titles.map(title => scene.status(title))
      == ["On board 13:15", "On board 13:25", "On board 13:30", "Bumped"]
  })
}

test "a desk withdraws what wasn't recorded, or plans it again, from its page" with test_tabs {
  play(() => {
    scene = full_recorder()
    coast = member("cy", :mapping).open_tab("/pictures/{scene.ids["Coast"]}")
    coast.click("Withdraw")
    coast.click("Withdraw it")
    expect scene.status("Coast") fails e and e.kind is :not_found

    delta = member("bo", :flood).open_tab("/pictures/{scene.ids["Delta"]}")
    delta.click("Plan it again")
    delta.click("Save")
    expect delta.texts(css(".field-error")) == ["That time has passed. It's now 1 Mar 12:30 UTC."]
    delta.type("Taken at (UTC)", "2027-03-01T13:10")
    delta.click("Save")
    expect scene.status("Delta") == "No contact yet"

    expect scene.foresee("Kiruna", 300).put_back == [] and scene.report("Kiruna", 300) == []
    expect scene.logged()[0].ends_with("300 GB, in place of 0 GB")
    expect scene.status("Delta") == "Planned 13:20"
  })
}

test "a picture that's saved while a report is on its way stops the report" with test_tabs {
  play(() => {
    (scene, bo) = (one_picture(), member("bo", :flood))
    wait_until("11:30")
    tab = scene.gus.open_tab("/contacts/{scene.ids["Kiruna"]}/report")
    tab.type("Received (GB)", "25")
    tab.click("I accept this, in my name")
    tab.set_network(:late_request(2s))
    tab.click("Save")
    _ = bo.send(adding(shot("Delta", :flood, "12:00", 70, promised: "14:00")))
    wait(10s)
    expect tab.has_text(css(".form-error"), "“Delta” would miss its promise")
    expect tab.texts(css(".broken li"))[1]
      == "Delta Flood · bo 13:07 → No contact Promised by 14:00"
    expect not tab.is_checked("I accept this, in my name")
    expect scene.on_board() == 0 and scene.logged()[0].starts_with("added “Delta”")
  })
}

test "a chart marks and explains a contact only if its report held data back" with test_tabs {
  play(() => {
    (scene, is_short) = (one_picture(), each(true, false))
    wait_until("11:30")
    _ = scene.report("Kiruna", if is_short { 59.9 } else { 60 })
    tab = scene.gus.open_tab("/")
    expect tab.texts(css(".pass.held")) == if is_short { ["Kiruna"] } else { [] }
    expect tab.has_text(css("figcaption"), "Contact that held data back") == is_short
  })
}

test "a report that's saved by raising the capacity may leave an earlier minute overfilled"
    with test_tabs {
  play(() => {
    scene = smaller_recorder()
    wait_until("12:30")
    _ = scene.gus.send(Server.ground.resize([], Edit.of(200, 400)))
    _ = scene.report("Kiruna", 50)
    expect scene.gus.open_tab("/").count(css(".overfull")) == 0
    _ = scene.report("Kiruna", 49.9)

    // That's from 12:00 to 12:30, above 200 GB.
    expect scene.lee.open_tab("/").attribute(css(".overfull"), "style")
      == "left: 50%; width: 2.08333%; bottom: 50%;"
  })
}
