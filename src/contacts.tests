import test_tabs { css }
import server/scenarios { anonymous, wait }
import ./crew { member }
import ./entries { pass }
import ./main { play }
import ./scenes { rows_of, small_day }

with scenarios

test "only the coordinator or a lead adds a contact" {
  play(() => {
    adding = Server.contacts.add(pass("Kiruna", "10:00"))
    expect anonymous().send(adding) fails e and e.kind is :signed_out
    expect member("ann", each(:waiting, :observer, :flood)).send(adding) fails e
      and e.kind is :forbidden
    member("gus", :coordinator).send(adding)
  })
}

test "contacts may touch, but not overlap" {
  play(() => {
    gus = member("gus", :coordinator)
    gus.send(Server.contacts.add(pass("Kiruna", "10:00")))
    for clock in ["09:51", "10:00", "10:09"] {
      expect gus.send(Server.contacts.add(pass("Troll", clock))) fails e
        and e.message == "That overlaps the Kiruna contact, 1 Mar 10:00 to 10:10."
    }

    for clock in ["09:50", "10:10"] { gus.send(Server.contacts.add(pass("Troll", clock))) }
  })
}

test "a contact can't start in the past, or years ahead" {
  play(() => {
    gus = member("gus", :coordinator)
    expect gus.send(Server.contacts.add(pass("Kiruna", "09:00"))) fails e
      and e.message == "That time has passed. It's now 1 Mar 09:00 UTC."

    starts = UtcTime.read("9999-12-31T23:59") else panic("that's a time")
    expect gus.send(Server.contacts.add(ContactEntry { ..pass("Kiruna", "10:00"), starts })) fails e
      and e.message == "The plan only goes 90 days ahead."
  })
}

test "the coordinator enters a contact, and it's listed in order of time" with test_tabs {
  play(() => {
    gus = member("gus", :coordinator)
    gus.send(Server.contacts.add(pass("Troll", "12:00")))
    tab = gus.open_tab("/contacts")
    tab.click("Add a contact")
    tab.type("Ground station", "Kiruna")
    tab.type("Starts (UTC)", "2027-03-01T10:00")
    tab.type("Minutes", "8")
    tab.type("GB a minute", "4.5")
    tab.click("Add to the plan")
    expect rows_of(tab, ".contacts") == [
      "Kiruna 1 Mar 10:00 to 10:08 8 min at 4.5 GB/min 0 GB of 36 GB None",
      "Troll 1 Mar 12:00 to 12:10 10 min at 10 GB/min 0 GB of 100 GB None",
    ]
  })
}

test "each contact shows what it sends, and only the pictures that it finishes" with test_tabs {
  play(() => {
    tab = small_day().ann.open_tab("/")
    expect rows_of(tab, ".contacts") == [
      "Kiruna 11:00 to 11:10 10 min at 10 GB/min 100 GB of 100 GB Wheat",
      "Troll 13:00 to 13:10 10 min at 10 GB/min 40 GB of 100 GB Delta",
      "Inuvik 23:55 to 00:05 10 min at 10 GB/min 100 GB of 100 GB None",
    ]

    expect tab.attribute(css("[data-tip='60 GB of Wheat']"), "style") == "width: 60%;"
  })
}

test "a contact that's under way is listed, but has no buttons" with test_tabs {
  play(() => {
    gus = small_day().gus
    wait(242m)
    tab = gus.open_tab("/contacts")
    expect rows_of(tab, ".contacts").map(row => Text(row.cut(' ').0)) == ["Troll", "Inuvik"]
    expect tab.has_text(css("hgroup"), "now holds 20 GB of its 300 GB")
    expect tab.is_visible("Change Inuvik, 1 Mar 23:55")
      and not tab.is_visible("Change Troll, 1 Mar 13:00")
  })
}
