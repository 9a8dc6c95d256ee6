import test_tabs { css }
import server/scenarios { anonymous }
import ./crew { at, member, pass }
import ./main { play }

with scenarios

test "only the coordinator or a lead adds a contact" {
  play(() => {
    adding = Server.contacts.add(pass("Kiruna", "10:00"))
    expect anonymous().send(adding) fails e and e.kind is :signed_out
    expect member("ann", each(:waiting, :observer, :flood)).send(adding) fails e
      and e.kind is :forbidden
    member("gus", :coordinator).send(adding)
  })
}

test "contacts may touch, but not overlap" {
  play(() => {
    gus = member("gus", :coordinator)
    gus.send(Server.contacts.add(pass("Kiruna", "10:00")))
    for clock in ["09:51", "10:00", "10:09"] {
      expect gus.send(Server.contacts.add(pass("Troll", clock))) fails e
        and e.message == "That overlaps the Kiruna contact, 1 Mar 10:00 to 10:10."
    }

    for clock in ["09:50", "10:10"] { gus.send(Server.contacts.add(pass("Troll", clock))) }
  })
}

test "a contact can't start in the past, or years ahead" {
  play(() => {
    gus = member("gus", :coordinator)
    expect gus.send(Server.contacts.add(pass("Kiruna", "09:00"))) fails e
      and e.message == "That time has passed. It's now 1 Mar 09:00 UTC."

    starts = UtcTime.read("9999-12-31T23:59") else panic("that's a time")
    expect gus.send(Server.contacts.add(ContactEntry { ..pass("Kiruna", "10:00"), starts })) fails e
      and e.message == "The plan only goes 90 days ahead."
  })
}

test "the coordinator enters a contact, and it's listed in order of time" with test_tabs {
  play(() => {
    gus = member("gus", :coordinator)
    gus.send(Server.contacts.add(pass("Troll", "12:00")))
    tab = gus.open_tab("/contacts")
    tab.type("Ground station", "Kiruna")
    tab.type("Starts (UTC)", "2027-03-01T10:00")
    tab.type("Minutes", "8")
    tab.type("GB a minute", "4.5")
    tab.click("Add contact")
    expect tab.texts(css("tbody td"))
      == ["Kiruna", "1 Mar 10:00", "36.0", "Troll", "1 Mar 12:00", "100.0"]
  })
}
