import test_tabs
import server/scenarios
import ./contacts { ContactEntry }
import ./crew { member }
import ./entries { adding, pass, wheat_of }
import ./main { play }
import ./pictures { PictureEntry }

with scenarios

fn on_30_may(clock: Str) -> UtcTime {
  UtcTime.read("2027-05-30T{clock}") else panic("that isn't a time")
}

test "a promise or a contact may be 90 days ahead, but not a minute more" {
  play(() => {
    (lee, refusal) = (member("lee", :lead), "The plan only goes 90 days ahead.")
    wheat = PictureEntry { ..wheat_of(60), promised: on_30_may("09:01") }
    kiruna = ContactEntry { ..pass("Kiruna", "11:00"), starts: on_30_may("09:01") }
    expect lee.send(adding(wheat)) fails e and e.message == refusal
    expect lee.send(Server.contacts.add(kiruna)) fails e and e.message == refusal

    _ = lee.send(adding(PictureEntry { ..wheat, promised: on_30_may("09:00") }))
    lee.send(Server.contacts.add(ContactEntry { ..kiruna, starts: on_30_may("09:00") }))
  })
}

test "a picture that's added from a later day's plan starts at noon on that day" with test_tabs {
  play(() => {
    tab = member("ann", :farming).open_tab("/?date=2027-03-05")
    tab.click("Add a picture")
    expect tab.value("Taken at (UTC)") == "2027-03-05T12:00"
  })
}
