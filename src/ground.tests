import test_tabs { css }
import server/scenarios { wait }
import ./entries { at, pass }
import ./journeys
import ./main { play }
import ./pictures { PictureEntry }
import ./scenes { broken_by, contact_id, lose_two_stations, rows_of, small_day }

with scenarios

test "losing contacts bumps a picture, which its desk can plan again even after its time" {
  play(() => {
    day = small_day()
    lose_two_stations(day.gus)
    standings = [day.wheat[..], day.delta[..], day.rice[..]].map(
      id => day.ann.send(Server.journeys.one(id)).picture.standing
    )
    expect standings == [:late, :no_contact, :bumped]

    wait(14h)
    saved = day.ann.send(Server.journeys.one(day.rice)).entry
    expect day.ann.send(
      Server.pictures.change(day.rice, [], :stranded, Edit.of(saved, saved))
    ) fails e and e.message.starts_with("That time has passed.")
    moved = PictureEntry { ..saved, taken: at("01:00", day: 2), promised: at("09:00", day: 2) }
    _ = day.ann.send(Server.pictures.change(day.rice, [], :stranded, Edit.of(saved, moved)))
    expect day.ann.send(Server.journeys.one(day.rice)).picture.standing is :no_contact
  })
}

test "a contact can't be changed by a planner, or once it has begun" {
  play(() => {
    (day, has_begun) = (small_day(), each(true, false))
    (id, saved) = (contact_id(day.gus, "Kiruna"), pass("Kiruna", "11:00"))
    if has_begun { wait(2h) }
    (caller, reason) = if has_begun {
      (day.gus, "already begun")
    } else {
      (day.ann, "Only the ground coordinator")
    }

    moved = Edit.of(saved, pass("Kiruna", "11:30"))
    expect caller.send(Server.ground.change_contact(id, [], moved)) fails e
      and e.message.contains(reason)
    expect caller.send(Server.ground.cancel_contact(id, [], Seen.of(saved))) fails e
      and e.message.contains(reason)
  })
}

test "the recorder can shrink to what it holds now, though it held more earlier" {
  play(() => {
    day = small_day()
    expect day.ann.send(Server.ground.resize([], Edit.of(300, 400))) fails e
      and e.kind is :forbidden

    wait(3h)
    expect day.gus.send(Server.ground.resize([], Edit.of(300, 39.9))) fails e
      and e.message == "The recorder holds 40 GB now, so it can't be smaller than that."
    broken = broken_by(day.gus, :resize(40))
    expect broken.map(delay => (delay.id[..], delay.becomes)) == [(day.rice, :bumped)]
    expect day.gus.send(Server.ground.resize(broken, Edit.of(300, 40))) == 40
  })
}

// ## Through the page

test "the coordinator shortens a contact, having seen whom that makes late" with test_tabs {
  play(() => {
    tab = small_day().gus.open_tab("/contacts")
    tab.click("Change Kiruna, 1 Mar 11:00")
    tab.type("Minutes", "5")
    expect tab.texts(css(".broken li")) == [
      "Wheat Farming · ann 11:06 → 13:01 1 h 1 min late for 12:00",
      "Delta Flood · bo 13:04 → 13:09 1 h 39 min late for 11:30",
    ]

    tab.click("I accept this, in my name")
    tab.click("Save")
    expect rows_of(tab, ".contacts")[1].ends_with("90 GB of 100 GB Wheat, Delta")
  })
}

test "the coordinator cancels a contact" with test_tabs {
  play(() => {
    tab = small_day().gus.open_tab("/contacts")
    tab.click("Cancel Troll, 1 Mar 13:00")
    expect tab.texts(css(".broken li"))
      == ["Delta Flood · bo 13:04 → 23:59 12 h 29 min late for 11:30"]
    tab.click("I accept this, in my name")
    tab.click("Cancel the contact")
    expect rows_of(tab, ".contacts").map(row => Text(row.cut(' ').0)) == ["Kiruna", "Inuvik"]
  })
}

test "the coordinator shrinks the recorder, having seen what that bumps" with test_tabs {
  play(() => {
    tab = small_day().gus.open_tab("/contacts")
    tab.click("Set capacity")
    tab.type("Capacity (GB)", "140")
    expect tab.texts(css(".broken li")) == ["Rice Farming · ann Bumped Promised by 23:00"]
    tab.click("I accept this, in my name")
    tab.click("Save")
    expect tab.has_text(css("hgroup"), "0 GB of its 140 GB")
  })
}

test "a planner is offered none of the coordinator's forms" with test_tabs {
  play(() => {
    tab = small_day().ann.open_tab("/contacts")
    expect tab.count(css("main a")) == 0
    tab.visit(each("/contacts/new", "/contacts/capacity"))
    expect tab.is_visible("Only the ground coordinator can change the contacts or the recorder.")
  })
}
