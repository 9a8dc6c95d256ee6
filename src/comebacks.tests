// A form that suggests a time is typed in, left, and come back to.
import test_tabs { BrowserTab, css }
import server/scenarios { TestClient, wait }
import ../share/utc { UtcTime }
import ./contacts
import ./crew { member, signed_in }
import ./days
import ./entries { at, wait_until, when }
import ./main { play }
import ./scenes { one_picture }

with scenarios, test_tabs

// At 09:58, a planner fills in a picture but for its time, and goes to look at the contacts.
fn leave_oats(planner: TestClient) -> BrowserTab {
  wait_until("09:58")
  tab = planner.open_tab("/")
  tab.click("Add a picture")
  expect tab.value("Taken at (UTC)") == "2027-03-01T11:00"
  tab.type("Name", "Oats")
  tab.type("Size (GB)", "5")
  tab.type("Promised by (UTC)", "2027-03-01T23:00")
  tab.click("Contacts")
  tab
}

test "a picture comes back with the time that it showed, and the next one suggests afresh" {
  play(() => {
    ann = member("ann", :farming)
    tab = leave_oats(ann)
    wait_until("10:01")
    tab.back()
    expect tab.value("Name") == "Oats" and tab.value("Taken at (UTC)") == "2027-03-01T11:00"
    tab.click("Add to the plan")
    expect ann.send(Server.days.one(none)).pictures.map(it => when(it.taken)) == ["11:00"]

    if each(true, false) { tab.click("Add a picture") } else { tab.back() }
    expect tab.value("Name") == "" and tab.value("Taken at (UTC)") == "2027-03-01T12:00"
  })
}

test "a picture that comes back after its time is refused" {
  play(() => {
    ann = member("ann", :farming)
    tab = leave_oats(ann)
    wait_until("11:05")
    tab.back()
    expect tab.value("Name") == "Oats" and tab.value("Taken at (UTC)") == "2027-03-01T11:00"
    tab.click("Add to the plan")
    expect tab.texts(css(".field-error")) == ["That time has passed. It's now 1 Mar 11:05 UTC."]
    expect ann.send(Server.days.one(none)).pictures.is_empty()
  })
}

test "a contact comes back from a reload with its time, whether that was suggested or typed" {
  play(() => {
    gus = member("gus", :coordinator)
    wait_until("09:58")
    (tab, clock) = (gus.open_tab("/contacts/new"), each("11:00", "15:00"))
    tab.type("Ground station", "Svalbard")
    if clock != "11:00" { tab.type("Starts (UTC)", "{at(clock)}") }
    tab.type("Minutes", "10")
    tab.type("GB a minute", "10")
    wait_until("10:01")
    tab.reload()
    expect tab.value("Starts (UTC)") == "{at(clock)}"
    tab.click("Add to the plan")
    expect gus.send(Server.contacts.coming()).contacts.map(it => "{it.station} {when(it.starts)}")
      == ["Svalbard {clock}"]

    tab.click("Add a contact")
    expect tab.value("Starts (UTC)") == "2027-03-01T12:00"
  })
}

test "if the device has lost a form's time, what was typed is quoted and not put beside another" {
  play(() => {
    tab = leave_oats(member("ann", :farming))
    tab.store(:session, "suggested time at /pictures/new?date=2027-03-01", none)
    tab.store(:local, "suggested time at /pictures/new?date=2027-03-01", none)
    wait_until("10:05")
    tab.back()
    expect tab.value("Name") == "" and tab.value("Taken at (UTC)") == "2027-03-01T12:00"
    expect tab.has_text(css("#notices"), "You had typed: “Oats")
  })
}

test "an empty form keeps the keyboard as the hour turns" {
  play(() => {
    ann = member("ann", :farming)
    wait_until("09:59")
    tab = ann.open_tab("/pictures/new")
    wait_until("10:01")
    expect tab.value("Taken at (UTC)") == "2027-03-01T12:00" and tab.is_focused("Name")
    tab.press("o")
    expect tab.value("Name") == "o"
  })
}

test "canceling a form leads to its own screen" {
  play(() => {
    scene = one_picture()
    wheat = "/pictures/{scene.ids["Wheat"]}"
    for (form, button, screen) in [
      ("/pictures/new", "Cancel", "/"),
      ("{wheat}/change", "Cancel", wheat),
      ("/contacts/new", "Go back", "/contacts"),
      ("/contacts/capacity", "Go back", "/contacts"),
    ] {
      tab = scene.lee.open_tab(form)
      tab.click(button)
      expect tab.address() == screen
    }
  })
}

// ## Any way of leaving, at any time

// Each form that suggests a time.
table Form | address: Str    | name: Str        | time: Str        | cancel: Str | query: Str {
  picture  | "/pictures/new" | "Name"           | "Taken at (UTC)" | "Cancel"    | "choices"
  contact  | "/contacts/new" | "Ground station" | "Starts (UTC)"   | "Go back"   | "suggested_time"
}

type Typing = nothing | name | time_and_name | name_and_erase_it

type Trip =
  | stay
  | back
  | slow_back
  | back_after_reload
  | reload
  | second_tab
  | closed_tab
  | new_visit
  | cancel

// Back shows a screen's last results for five minutes, and after that it waits for new ones.
table Pause | length: Duration {
  moment    | 5s
  minutes   | 3m
  hour      | 1h
}

type Round { typing: Typing, trip: Trip, pause: Pause }

test "a form that has what was typed has the time that it showed, and an empty one suggests afresh" (
  form: Form,
  rounds: [Round; 5],
) {
  set_time_limit(5m)
  play_rounds(form, rounds)
}

test "each way of leaving a form keeps to that, as the hour turns and once it has" {
  set_time_limit(5m)
  round = Round { typing: :name, trip: Trip.all[each(0..Trip.all.size)], pause: :minutes }
  play_rounds(each(:picture, :contact), [round, round])
}

fn play_rounds(form: Form, rounds: [Round]) {
  play(() => {
    lead = signed_in("admin")
    wait_until("09:58")
    var tab = lead.open_tab(form.address), is_typed_in = false
    for round in rounds {
      if round.typing is :time_and_name { tab.type(form.time, "2027-03-02T15:00") }
      if round.typing is not :nothing { tab.type(form.name, "Oats") }
      if round.typing is :name_and_erase_it { tab.type(form.name, "") }
      (name, time) = (tab.value(form.name), tab.value(form.time))
      tab = after_trip(lead, tab, form, round)

      expect tab.value(form.name) == if round.trip is :new_visit | :cancel { "" } else { name }
      is_typed_in = if round.trip is :stay {
        is_typed_in or round.typing is not :nothing
      } else {
        round.trip is not :new_visit | :cancel and (name != "" or time == "2027-03-02T15:00")
      }

      hour_after_next = UtcTime { minute: (Clock.now().seconds() / 3600 + 2) * 60 }
      expect tab.value(form.time) == if is_typed_in { time } else { "{hour_after_next}" }
    }
  })
}

// Returns the tab that has the form afterward.
fn after_trip(user: TestClient, tab: BrowserTab, form: Form, round: Round) -> BrowserTab {
  // In Chromium, typing takes a moment to be stored, and a click just after Back may be dropped.
  wait(2s)
  match round.trip {
    :back | :slow_back | :back_after_reload | :new_visit => tab.click("Activity")
    :cancel => tab.click(form.cancel)
    :closed_tab => tab.close()
    :stay | :reload | :second_tab => {}
  }

  // A hidden tab doesn't poll, which makes an hour quick to simulate.
  if round.trip is not :closed_tab { tab.hide() }
  wait(round.pause.length)
  if round.trip is not :closed_tab { tab.show() }

  match round.trip {
    :stay => {}
    :back | :cancel => tab.back()
    :slow_back => {
      tab.set_network(:late_reply(3s), only: form.query)
      tab.back()
      wait(5s)
    }
    :back_after_reload => {
      tab.reload()
      tab.back()
    }
    :reload => tab.reload()
    :new_visit => tab.visit(form.address)
    :closed_tab => return user.open_tab(form.address)
    :second_tab => {
      other = user.open_tab(form.address)
      other.type(form.name, "Rye")
      other.click(form.cancel)
      other.close()
      tab.reload()
    }
  }

  tab
}
