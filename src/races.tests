// Two people save at the same moment, each having seen the plan without the other's
// change. pictures.tests has the race for the last room.
import calls { Edit, Seen }
import tasks
import server/scenarios { Call }
import ./contacts
import ./crew { member }
import ./days
import ./deliveries
import ./entries { adding, list_of, pass, shot, wait_until }
import ./ground
import ./main { play }
import ./pass_lists
import ./scenes { Scene, broken_by, contact_id, kiruna_and_troll, one_picture }

with scenarios

// Either call would be accepted alone. Whichever comes second has to be refused, for its reason.
fn expect_one_to_win(saves: [Call; 2], reasons: [Str; 2]) {
  replies = tasks.map_index(2, i => saves[i].send())
  expect replies.count(reply => reply.status() < 300) == 1
  for i, reply in replies { expect reply.status() < 300 or reply.contains(reasons[i]) }
}

test "two planners can't make a colleague late between them" {
  play(() => {
    (ann, bo, cy) = (member("ann", :farming), member("bo", :flood), member("cy", :mapping))
    member("gus", :coordinator).send(Server.contacts.add(pass("Kiruna", "11:00")))
    _ = ann.send(adding(shot("Wheat", :farming, "10:30", 50, promised: "11:07")))
    saves = [
      bo.new_call(adding(shot("Delta", :flood, "10:00", 20))),
      cy.new_call(adding(shot("Coast", :mapping, "10:10", 20))),
    ]

    simulate(only: [], () => expect_one_to_win(saves, [
      "would miss its promise",
      "would miss its promise",
    ]))
    expect ann.send(Server.deliveries.at_risk()).is_empty()
  })
}

test "a picture that's added as the recorder shrinks is never bumped unseen" {
  play(() => {
    (ann, gus) = (member("ann", :farming), member("gus", :coordinator))
    saves = [
      ann.new_call(adding(shot("Wheat", :farming, "10:00", 200))),
      gus.new_call(Server.ground.resize([], Edit.of(300, 100))),
    ]

    simulate(only: [], () => expect_one_to_win(saves, ["overfill", "haven't accepted"]))
    outcome = (ann.send(Server.days.one(none)).taken, gus.send(Server.ground.capacity()))
    expect outcome == (200, 300) or outcome == (0, 100)
  })
}

test "a picture that's added as its contact is canceled never strands a colleague's" {
  play(() => {
    (ann, bo, gus) = (member("ann", :farming), member("bo", :flood), kiruna_and_troll().gus)
    _ = ann.send(adding(shot("Wheat", :farming, "10:30", 100)))
    saves = [
      bo.new_call(adding(shot("Delta", :flood, "10:00", 100))),
      gus.new_call(
        Server.ground.cancel_contact(contact_id(gus, "Troll"), [], Seen.of(pass("Troll", "13:00")))
      ),
    ]

    simulate(only: [], () => expect_one_to_win(saves, [
      "would miss its promise",
      "would miss its promise",
    ]))
    expect ann.send(Server.deliveries.at_risk()).is_empty()
  })
}

test "two coordinators can't both have the same minute" {
  play(() => {
    (gus, hal) = (member("gus", :coordinator), member("hal", :coordinator))
    saves = [
      gus.new_call(Server.contacts.add(pass("Kiruna", "11:00"))),
      hal.new_call(Server.contacts.add(pass("Troll", "11:09"))),
    ]

    simulate(only: [], () => expect_one_to_win(saves, [
      "overlaps the Troll",
      "overlaps the Kiruna",
    ]))
    expect gus.send(Server.contacts.coming()).contacts.size == 1
  })
}

test "a picture that's added as a list shifts its contact never makes a colleague late" {
  play(() => {
    scene =
      Scene([pass("Kiruna", "11:00")], [shot("Wheat", :farming, "10:30", 50, promised: "11:07")])
    saves = [
      scene.lee.new_call(adding(shot("Delta", :flood, "10:00", 20))),
      scene.gus.new_call(Server.pass_lists.save([], list_of([pass("Kiruna", "11:02")]))),
    ]

    simulate(only: [], () => expect_one_to_win(saves, [
      "would miss its promise",
      "would miss its promise",
    ]))
    expect scene.at_risk().is_empty()
  })
}

test "a list that two people paste together is saved once" {
  play(() => {
    scene = Scene([pass("Kiruna", "11:00")], [])
    pasting = Server.pass_lists.save([], list_of([pass("Kiruna", "11:02"), pass("Troll", "13:00")]))
    saves = [scene.gus.new_call(pasting), scene.lee.new_call(pasting)]
    simulate(only: [], () => {
      replies = tasks.map_index(2, i => saves[i].send())
      expect replies.count(reply => reply.contains("1 added, 1 updated, 0 unchanged")) == 1
      expect replies.count(reply => reply.contains("0 added, 0 updated, 2 unchanged")) == 1
    })
  })
}

test "of two reports on one contact, only the first is saved" {
  play(() => {
    scene = one_picture()
    wait_until("11:30")
    saves = [
      scene.gus.new_call(scene.reporting("Kiruna", 60)),
      scene.lee.new_call(scene.reporting("Kiruna", 70)),
    ]

    simulate(only: [], () => expect_one_to_win(saves, ["Someone else", "Someone else"]))
  })
}

test "a picture can't take room that a report is taking away" {
  play(() => {
    scene = one_picture()
    wait_until("11:30")
    broken = broken_by(scene.gus, :report(scene.ids["Kiruna"], 25))
    saves = [
      scene.lee.new_call(adding(shot("Delta", :flood, "12:00", 265.1))),
      scene.gus.new_call(scene.reporting("Kiruna", 25, broken)),
    ]

    simulate(only: [], () => expect_one_to_win(saves, ["overfill", "haven't accepted"]))
  })
}
