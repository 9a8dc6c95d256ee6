import calls { Edit, Seen }
import server/access_test { Customer }
import server/scenarios { TestClient, anonymous, wait }
import server/two_worlds
import ../share/utc { UtcTime }
import ./crew { invited, joined, signed_in }
import ./entries { adding, pass, shot, withdrawing }
import ./ground { Proposal, ReportEntry }
import ./main { play }
import ./people
import ./pictures { Sketch }
import ./contacts { ContactEntry }
import ./days
import ./pass_lists
import ./scenes { contact_id }

// This finds each export by itself, and fails if someone with no role can see or change anything.
test "each route keeps users apart" with scenarios {
  set_time_limit(5m)
  access_test.run(play, set_up_users, [
    :shared("/_calls/account/join"),
    :shared("/_calls/reset/*"),
  ])
}

// This plays a scene twice, changing only a secret, and fails if any route then sends an outsider
// something different.
test "only a lead can tell what a member's email address is" with scenarios {
  set_time_limit(5m)
  two_worlds.run(play, worlds => {
    (admin, (bo, _)) = (signed_in("admin"), invited("bo"))
    _ = worlds.secretly_either(
      owner: admin,
      outsiders: [copy bo, anonymous()],
      () => admin.post_call(Server.people.invite("Ann", "ann@example.com", :observer)),
      () => admin.post_call(Server.people.invite("Ann", "amy@example.com", :observer)),
    )

    probe(bo, "ann@example.com")
  })
}

test "someone with no role can't tell what's planned" with scenarios {
  set_time_limit(5m)
  two_worlds.run(play, worlds => {
    ((ann, _), mal) = (invited("ann", :flood), joined("mal"))
    _ = worlds.secretly_either(
      owner: ann,
      outsiders: [copy mal, anonymous()],
      () => ann.post_call(adding(shot("Delta", :flood, "10:00", 10))),
      () => ann.post_call(adding(shot("Levee", :flood, "11:00", 300))),
    )

    probe(mal, ann.send(Server.days.one(none)).pictures[0].id)
  })
}

test "someone with no role can't tell when a contact is" with scenarios {
  set_time_limit(5m)
  two_worlds.run(play, worlds => {
    ((gus, _), mal) = (invited("gus", :coordinator), joined("mal"))
    _ = worlds.secretly_either(
      owner: gus,
      outsiders: [copy mal, anonymous()],
      () => gus.post_call(Server.contacts.add(pass("Kiruna", "12:00"))),
      () => gus.post_call(Server.contacts.add(pass("Troll", "15:00"))),
    )

    probe(mal, gus.send(Server.contacts.coming()).contacts[0].id)
  })
}

// Has this outsider and a visitor make the calls whose arguments two_worlds can't make up. A
// refusal could tell them what's planned around noon, or what the row with this id is.
fn probe(outsider: TestClient, id: Str) {
  (picture, contact) = (shot("Probe", :flood, "12:00", 10), pass("Probe", "12:05"))
  sketch = Sketch { desk: picture.desk, taken: picture.taken, size: picture.size }
  unreported = ReportEntry { received: none, count: 0 }
  failed = ReportEntry { ..unreported, received: 0 }
  for caller in [copy outsider, anonymous()] {
    _ = caller.post_call(Server.pictures.forecast(none, sketch))
    _ = caller.post_call(Server.pictures.forecast(id, sketch))
    _ = caller.post_call(adding(picture))
    _ = caller.post_call(Server.pictures.change(id, [], none, Edit.of(picture, picture)))
    _ = caller.post_call(withdrawing(id, picture))
    _ = caller.post_call(Server.contacts.add(contact))
    _ = caller.post_call(Server.pass_lists.save([], "Probe, 2027-03-01 12:05, 8, 4"))
    _ = caller.post_call(Server.ground.forecast(Proposal.paste("Probe, 2027-03-01 12:05, 8, 4")))
    _ = caller.post_call(Server.ground.forecast(Proposal.resize(20)))
    _ = caller.post_call(Server.ground.change_contact(id, [], Edit.of(contact, contact)))
    _ = caller.post_call(Server.ground.cancel_contact(id, [], Seen.of(contact)))
    _ = caller.post_call(Server.ground.resize([], Edit.of(300, 20)))
    _ = caller.post_call(Server.ground.forecast(Proposal.report(id, 20)))
    _ = caller.post_call(Server.ground.report(id, [], Edit.of(unreported, failed)))
  }
}

// What an observer may use comes after `except`, so that an export that's added later is refused
// too.
const not_for_observers = """
  /_calls/contacts/* /_calls/ground/* /_calls/pass_lists/* /_calls/people/* /_calls/pictures/*
  except /_calls/contacts/coming /_calls/contacts/recent /_calls/pictures/forecast
  """

// This is called for each of two users, on one server. They have joined and have no role, so they
// should get nothing but their own account.
fn set_up_users(name: Str) -> Customer {
  (user, signed_out, lead) = (joined(name), joined("old-{name}"), signed_in("admin"))
  expect signed_out.post("/_calls/sign_out", "").status() == 204
  (coordinator, _) = invited("ground-{name}", :coordinator)
  (observer, _) = invited("watching-{name}", :observer)
  (leaver, leaver_id) = invited("left-{name}", :lead)

  // These calls show the test what each export accepts.
  clock = if name == "avocet" { "12:00" } else { "13:00" }
  lead.send(Server.contacts.add(pass("Kiruna", clock)))
  _ = lead.send(Server.pass_lists.save([], "Troll, 2027-03-02 {clock}, 8, 4"))
  _ = lead.send(Server.ground.forecast(Proposal.resize(200)))
  _ = lead.send(Server.ground.forecast(Proposal.put(none, pass("Inuvik", "15:00"))))
  _ = lead.send(Server.ground.forecast(Proposal.cancel(contact_id(lead, "Kiruna"))))
  _ = lead.send(adding(shot("Wheat", :farming, "10:00", 1)))
  oats = shot("Oats", :farming, "10:00", 1)
  lead.send(withdrawing(lead.send(adding(oats)), oats))
  soon = UtcTime { minute: utc.minute_of(Clock.now()) + 2 }
  lead.send(Server.contacts.add(ContactEntry {
    station: "Brief",
    starts: soon,
    minutes: 1,
    rate: 1,
  }))

  brief = contact_id(lead, "Brief")
  wait(3m)
  _ = lead.send(Server.ground.forecast(Proposal.report(brief, 0)))
  saved = lead.send(Server.ground.reportable(brief)).entry
  _ = lead.send(Server.ground.report(brief, [], Edit.of(saved, ReportEntry {
    ..saved,
    received: 0,
  })))

  Customer {
    people: [user],
    staff: [copy lead],
    staff_only: [
      "/_calls/people/*", "/_calls/contacts/*", "/_calls/activity/*", "/_calls/days/*",
      "/_calls/pass_lists/*", "/_calls/deliveries/*", "/_calls/ground/*", "/_calls/journeys/*",
      "/_calls/pictures/*",
    ],
    refused: [
      (signed_out, "/_calls/account/me"),
      (coordinator, "/_calls/people/*"),
      (observer, not_for_observers),
    ],
    leavers: [(leaver, lead.new_call(Server.people.set_disabled(leaver_id, true)))],
  }
}
