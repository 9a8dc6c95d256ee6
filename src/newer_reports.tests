// Someone else reports on a contact while its form is open.
import test_tabs { BrowserTab, css }
import server/scenarios { wait }
import ../share/sizes { Gigabytes }
import ./entries { pass, wait_until, wheat_of }
import ./main { play }
import ./ground
import ./scenes { Scene, kiruna_received, one_picture }

with scenarios, test_tabs

fn open_form(scene: Scene) -> BrowserTab {
  scene.gus.open_tab("/contacts/{scene.ids["Kiruna"]}/report")
}

test "a report that's made before anything is typed stops the save, until it's chosen to be replaced" {
  play(() => {
    scene = one_picture()
    wait_until("11:30")
    tab = open_form(scene)
    _ = scene.report("Kiruna", 25, reporter: scene.lee)
    wait(5s)
    tab.type("Received (GB)", "60")
    tab.click("Save")
    expect scene.logged()[0] == "{kiruna_received} 25 GB"
      and scene.status("Wheat") == "On board 13:04"
    expect tab.has_text(css(".newer"), "There's a newer report, of 25 GB.")

    tab.click("Replace it")
    tab.click("Save")
    expect scene.logged() == ["{kiruna_received} 60 GB, in place of 25 GB"]
    expect scene.status("Wheat") == "Delivered 11:06" and tab.address() == "/contacts"
    expect not tab.is_visible(css("#notices"))
  })
}

test "so do two that leave the amount as it was, but not on a form that's opened after them" {
  play(() => {
    scene = one_picture()
    wait_until("11:30")
    _ = scene.report("Kiruna", 60, reporter: scene.lee)
    tab = open_form(scene)
    _ = scene.report("Kiruna", 80, reporter: scene.lee)
    _ = scene.report("Kiruna", 60, reporter: scene.lee)
    wait(5s)
    tab.type("Received (GB)", "70")
    tab.click("Save")
    expect scene.logged() == ["{kiruna_received} 60 GB, in place of 80 GB"]
    expect tab.has_text(css(".newer"), "There's a newer report, of 60 GB.")

    later = open_form(scene)
    later.type("Received (GB)", "70")
    later.click("Save")
    expect scene.logged() == ["{kiruna_received} 70 GB, in place of 60 GB"]
  })
}

test "the amount that the form opened with can replace a newer one, with nothing typed" {
  play(() => {
    scene = Scene([pass("Kiruna", "11:00")], [wheat_of(60)])
    wait_until("11:30")
    _ = scene.report("Kiruna", 60)
    tab = open_form(scene)
    _ = scene.report("Kiruna", 80, reporter: scene.lee)
    wait(5s)
    expect tab.value("Received (GB)") == "60.0"
    expect tab.has_text(css(".newer"), "There's a newer report, of 80 GB.")

    tab.click("Replace it")
    tab.click("Save")
    expect scene.logged() == ["{kiruna_received} 60 GB, in place of 80 GB"]
  })
}

test "the choice to replace a report doesn't cover the next one" {
  play(() => {
    scene = one_picture()
    wait_until("11:30")
    tab = open_form(scene)
    tab.type("Received (GB)", "70")
    for amount in [80, 90] {
      _ = scene.report("Kiruna", Gigabytes.units(amount * 10), reporter: scene.lee)
      wait(5s)
      tab.click("Save")
      expect scene.logged()[0].starts_with("{kiruna_received} {amount} GB")
      expect tab.has_text(css(".newer"), "of {amount} GB") and not tab.is_checked("Replace it")
      tab.click("Replace it")
    }

    tab.click("Save")
    expect scene.logged() == ["{kiruna_received} 70 GB, in place of 90 GB"]
  })
}

test "someone's own report isn't called a newer one, while the next screen is on its way" {
  play(() => {
    scene = one_picture()
    wait_until("11:30")
    tab = open_form(scene)
    tab.type("Received (GB)", "70")
    tab.set_network(:late_reply(3s), only: "coming")
    tab.click("Save")
    expect tab.is_visible("Received (GB)") and scene.logged() == ["{kiruna_received} 70 GB"]
    expect not tab.is_visible(css(".newer"))
  })
}

// ## Any steps, in any order

// None of these makes Wheat late, so none needs a tick for that.
type Amount = Int where 60 <= it <= 62

type Step =
  | enter(Amount)
  | save
  | tick
  | report(Amount)
  | report_and_undo
  | report_unheard(Amount)  // It's made while a save is on its way.
  | report_while_away(Amount)
  | reload

// `is_told` says that they've chosen to replace any report that's newer than the form.
type Trial { scene: Scene, tab: BrowserTab, standing: Amount = 60, is_told: Bool = true }

test "a save replaces a report just if that's older than the form, or was chosen to be replaced" (
  steps: [Step; 8],
) {
  set_time_limit(5m)
  play(() => {
    scene = one_picture()
    wait_until("11:30")
    _ = scene.report("Kiruna", 60, reporter: scene.lee)
    var trial = Trial { scene, tab: open_form(scene) }
    for step in steps { trial.take_step(step) }
    trial.take_step(:enter(61))
    trial.take_step(:save)
  })
}

fn Trial.take_step(edit self, step: Step) {
  wait(2s)
  match step {
    :enter(amount) => @tab.type("Received (GB)", "{amount}")
    :save => @save(none)
    :tick => if not @is_told {
      expect @tab.has_text(css(".newer"), "There's a newer report, of {@standing} GB.")
      @tab.click("Replace it")
      @is_told = true
    }
    :report(amount) => @hear(amount)
    :report_and_undo => for amount in [if @standing == 60 { 61 } else { 60 }, @standing] {
      @hear(amount)
    }
    :report_unheard(amount) => @save(amount)
    :report_while_away(amount) => {
      @tab.click("Activity")
      @hear(amount)
      @tab.back()
      @note_if_new()
    }
    :reload => {
      @tab.reload()
      @note_if_new()
    }
  }
}

fn Trial.hear(edit self, amount: Amount) {
  _ = @scene.report("Kiruna", Gigabytes.units(amount * 10), reporter: @scene.lee)
  if amount != @standing { (@standing, @is_told) = (amount, false) }
}

// A form that comes back with what was typed is the same form. One that shows the saved amount,
// which is "60.0" and never "60", has been opened afresh.
fn Trial.note_if_new(edit self) {
  if @tab.value("Received (GB)") == "{@standing}.0" { @is_told = true }
}

fn Trial.save(edit self, overtaking: Amount?) {
  typed = Gigabytes.read(@tab.value("Received (GB)")) else panic("it's never blank")
  if overtaking is not none { @tab.set_network(:late_request(2s), optional: true) }
  @tab.click("Save")
  if overtaking is some(amount) { @hear(amount) }
  wait(5s)
  @tab.set_network(:ok)

  if @is_told {
    @standing = Amount.of(typed.units / 10) else panic("it's one of the amounts")
  }

  saved = @scene.gus.send(Server.ground.reportable(@scene.ids["Kiruna"])).entry
  expect saved.received == Gigabytes.units(@standing * 10)
  expect (@tab.address() == "/contacts") == @is_told
  if @is_told { @tab.click("Report on Kiruna, 1 Mar 11:00") }
}
