// A form that suggests a time is typed in, left, and come back to.
import test_tabs { BrowserTab, css }
import server/scenarios { TestClient }
import ./contacts
import ./crew { at, member }
import ./days
import ./main { play }
import ./report_scenes { wait_until, when }

with scenarios, test_tabs

// At 09:58, a planner fills in a picture but for its time, and goes to look at the contacts.
fn leave_oats(planner: TestClient) -> BrowserTab {
  wait_until("09:58")
  tab = planner.open_tab("/")
  tab.click("Add a picture")
  expect tab.value("Taken at (UTC)") == "2027-03-01T11:00"
  tab.type("Name", "Oats")
  tab.type("Size (GB)", "5")
  tab.type("Promised by (UTC)", "2027-03-01T23:00")
  tab.click("Contacts")
  tab
}

test "a picture comes back with the time that it showed, and the next one suggests afresh" {
  play(() => {
    ann = member("ann", :farming)
    tab = leave_oats(ann)
    wait_until("10:01")
    tab.back()
    expect tab.value("Name") == "Oats" and tab.value("Taken at (UTC)") == "2027-03-01T11:00"
    tab.click("Add to the plan")
    expect ann.send(Server.days.one(none)).pictures.map(it => when(it.taken)) == ["11:00"]

    tab.click("Add a picture")
    expect tab.value("Name") == "" and tab.value("Taken at (UTC)") == "2027-03-01T12:00"
  })
}

test "a picture that comes back after its time is refused" {
  play(() => {
    ann = member("ann", :farming)
    tab = leave_oats(ann)
    wait_until("11:05")
    tab.back()
    expect tab.value("Name") == "Oats" and tab.value("Taken at (UTC)") == "2027-03-01T11:00"
    tab.click("Add to the plan")
    expect tab.texts(css(".field-error")) == ["That time has passed. It's now 1 Mar 11:05 UTC."]
    expect ann.send(Server.days.one(none)).pictures.is_empty()
  })
}

test "a contact comes back from a reload with its time, whether that was suggested or typed" {
  play(() => {
    gus = member("gus", :coordinator)
    wait_until("09:58")
    (tab, clock) = (gus.open_tab("/contacts/new"), each("11:00", "15:00"))
    tab.type("Ground station", "Svalbard")
    if clock != "11:00" { tab.type("Starts (UTC)", "{at(clock)}") }
    tab.type("Minutes", "10")
    tab.type("GB a minute", "10")
    wait_until("10:01")
    tab.reload()
    expect tab.value("Starts (UTC)") == "{at(clock)}"
    tab.click("Add to the plan")
    expect gus.send(Server.contacts.coming()).contacts.map(it => "{it.station} {when(it.starts)}")
      == ["Svalbard {clock}"]
  })
}
