// The example in README.md. If either changes, change the other.
import test_tabs { BrowserTab, css }
import server/scenarios { wait }
import ../share/utc { minutes_per_day }
import ./crew { signed_in }
import ./main { play }

fn start_picture(tab: BrowserTab, name: Str, desk: Str, taken: Str, size: Str, promised: Str) {
  tab.click("Add a picture")
  tab.type("Name", name)
  tab.type("Desk", desk)
  tab.type("Taken at (UTC)", taken)
  tab.type("Size (GB)", size)
  tab.type("Promised by (UTC)", promised)
}

test "the example shows its figures, whenever it's tried" with scenarios, test_tabs {
  play(() => {
    wait(each(0m, 890m, 100h))  // The second of these is ten minutes before midnight.
    later = utc.minute_of(Clock.now()) + minutes_per_day
    (tomorrow, day) = (utc.day_of(later), utc.day_name(later))
    tab = signed_in("admin").open_tab("/")

    tab.click("Contacts")
    for (station, clock) in [("Kiruna", "11:00"), ("Troll", "13:00")] {
      tab.click("Add a contact")
      tab.type("Ground station", station)
      tab.type("Starts (UTC)", "{tomorrow}T{clock}")
      tab.type("Minutes", "10")
      tab.type("GB a minute", "10")
      tab.click("Add to the plan")
    }

    tab.click("Plan")
    tab.click("Next day")
    start_picture(tab, "Wheat", "Farming", "{tomorrow}T10:00", "60", "{tomorrow}T12:00")
    expect tab.is_visible("On the ground {day} 11:06, via Kiruna")
    tab.click("Add to the plan")
    expect tab.is_visible("54 min to spare")

    start_picture(tab, "Delta", "Flood", "{tomorrow}T09:30", "50", "{tomorrow}T12:00")
    expect tab.is_visible("On the ground {day} 11:05, via Kiruna")
    expect tab.is_visible("1 picture would miss its promise")
    expect tab.texts(css(".broken li"))
      == ["Wheat Farming · Admin 11:06 → 13:01 1 h 1 min late for 12:00"]

    tab.type("Size (GB)", "40")
    expect tab.is_visible("On the ground {day} 11:04, via Kiruna")
    expect tab.is_visible("Nothing else in the plan would be made late.")
    tab.type("Size (GB)", "50")
    tab.click("I accept this, in my name")
    tab.click("Add to the plan")
    tab.click(css("nav [href='/at-risk']"))
    expect tab.texts(css(".pictures .row-link")) == ["Wheat"]
    tab.click("Activity")
    expect tab.texts(css(".activity li:first-child :is(strong, .danger)"))
      == ["Admin", "“Wheat” became 1 h 1 min late"]
  })
}
