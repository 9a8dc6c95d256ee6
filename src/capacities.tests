// A capacity holds from the minute when it's set.
import calls { Edit }
import test_tabs { BrowserTab, css }
import server/scenarios { TestClient, kill, start, wait }
import ./contacts
import ./crew { member }
import ./entries { adding, pass, shot, wheat_of }
import ./ground
import ./main { play }
import ./rows { Volume }

with scenarios, test_tabs

// The recorder holds 250 GB from 10:00, and is empty by 11:25. Returns Wheat's id.
fn plan_wheat(lead: TestClient) -> Text {
  lead.send(Server.contacts.add(pass("Kiruna", "11:00", minutes: 25)))
  lead.send(adding(wheat_of(250)))
}

fn set_capacity(gus: TestClient, capacity: Volume) {
  _ = gus.send(Server.ground.resize([], Edit.of(gus.send(Server.ground.capacity()), capacity)))
}

fn full_lines(tab: BrowserTab) -> List<Text> { tab.texts(css(".chart .full")) }

fn expect_300_all_day(gus: TestClient) {
  tab = gus.open_tab("/?date=2027-03-01")
  expect tab.is_visible("50 GB free at 10:00")
  expect full_lines(tab) == ["300 GB Full"] and tab.count(css(".overfull")) == 0
  tab.close()
}

test "a past day keeps the capacity that it had" {
  play(() => {
    gus = member("gus", :coordinator)
    _ = plan_wheat(member("lee", :lead))
    wait(24h)
    for capacity in [Volume(200), 400] {
      set_capacity(gus, capacity)
      expect_300_all_day(gus)
    }

    kill()
    start([])
    expect_300_all_day(gus)
  })
}

test "Full steps at the minute when the capacity was set" {
  play(() => {
    lee = member("lee", :lead)
    wheat = plan_wheat(lee)
    wait(3h)
    set_capacity(member("gus", :coordinator), 200)
    tab = lee.open_tab("/")
    expect tab.is_visible("50 GB free at 10:00")

    // The day's chart starts at midnight, and Wheat's at 06:00.
    for (address, noon) in [("/", 50), ("/pictures/{wheat}", 25)] {
      tab.visit(address)
      expect full_lines(tab) == ["300 GB Full", "200 GB Full"] and tab.count(css(".overfull")) == 0
      expect tab.attribute(css(".full", text: "300 GB Full"), "style")
        == "left: 0%; width: {noon}%; bottom: 100%;"
      expect tab.attribute(css(".full", text: "200 GB Full"), "style")
        == "left: {noon}%; width: {100 - noon}%; bottom: 66.6667%;"
      expect tab.attribute(css(".riser"), "style")
        == "left: {noon}%; bottom: 66.6667%; height: 33.3333%;"
    }

    expect lee.send(adding(shot("Rice", :farming, "13:00", 200.1))) fails e
      and e.message.contains("overfill the recorder by 0.1 GB")
    _ = lee.send(adding(shot("Rice", :farming, "13:00", 200)))
  })
}

test "the coordinator's form shows a new capacity from now on, and not before" {
  play(() => {
    lee = member("lee", :lead)
    _ = plan_wheat(lee)
    wait(150m)
    tab = lee.open_tab("/contacts/capacity")
    tab.type("Capacity (GB)", "200")
    expect full_lines(tab) == ["300 GB Full", "200 GB Full"] and tab.count(css(".overfull")) == 0
  })
}

test "a picture that's too large is drawn as overfilling only the capacity of its own time" {
  play(() => {
    lee = member("lee", :lead)
    _ = plan_wheat(lee)
    wait(150m)
    set_capacity(lee, 200)
    tab = lee.open_tab("/pictures/new")
    tab.type("Taken at (UTC)", "2027-03-01T11:45")
    tab.type("Size (GB)", "200")
    expect tab.count(css(".chart polygon")) == 2 and tab.count(css(".overfull")) == 0

    // The chart starts at 06:00, and the capacity was set at 11:30.
    tab.type("Size (GB)", "200.1")
    expect tab.attribute(css(".overfull"), "style")
      == "left: 22.9167%; width: 77.0833%; bottom: 66.6667%;"
  })
}

test "Now covers no other label, just after the capacity is lowered" {
  play(() => {
    lee = member("lee", :lead)
    _ = plan_wheat(lee)
    wait(3h)
    set_capacity(lee, 200)
    tab = lee.open_tab("/")
    tab.resize(each(1280, 390), 800)
    expect full_lines(tab) == ["300 GB Full", "200 GB Full"]
    now = tab.bounding_box(css(".now span"))
    expect tab.bounding_boxes(css(".full > *, .tick")).all(label => not label.overlaps(now))
  })
}
