// Someone else reports on a contact while its form is open.
import test_tabs { BrowserTab, css }
import server/scenarios { wait }
import ./main { play }
import ./report_scenes { Scene, one_picture, wait_until }
import ./rows { Received }

with scenarios, test_tabs

const kiruna = "reported that Kiruna (1 Mar 11:00, 10 min at 10 GB/min) received"

fn open_form(scene: Scene) -> BrowserTab {
  scene.gus.open_tab("/contacts/{scene.ids["Kiruna"]}/report")
}

fn lead_reports(scene: Scene, received: Received) {
  broken = scene.foresee("Kiruna", received).impact.broken
  _ = scene.lee.send(scene.reporting("Kiruna", received, broken))
}

test "a report that's made before anything is typed stops the save, until it's chosen to be replaced" {
  play(() => {
    scene = one_picture()
    wait_until("11:30")
    tab = open_form(scene)
    lead_reports(scene, 25)
    wait(5s)
    tab.type("Received (GB)", "60")
    tab.click("Save")
    expect scene.logged()[0] == "{kiruna} 25 GB" and scene.status("Wheat") == "On board 13:04"
    expect tab.has_text(css(".newer"), "There's a newer report, of 25 GB.")

    tab.click("Replace it")
    tab.click("Save")
    expect scene.logged() == ["{kiruna} 60 GB, in place of 25 GB"]
    expect scene.status("Wheat") == "Delivered 11:06" and tab.address() == "/contacts"
  })
}

test "so do two that leave the amount as it was, but not on a form that's opened after them" {
  play(() => {
    scene = one_picture()
    wait_until("11:30")
    lead_reports(scene, 60)
    tab = open_form(scene)
    lead_reports(scene, 80)
    lead_reports(scene, 60)
    wait(5s)
    tab.type("Received (GB)", "70")
    tab.click("Save")
    expect scene.logged() == ["{kiruna} 60 GB, in place of 80 GB"]
    expect tab.has_text(css(".newer"), "There's a newer report, of 60 GB.")

    later = open_form(scene)
    later.type("Received (GB)", "70")
    later.click("Save")
    expect scene.logged() == ["{kiruna} 70 GB, in place of 60 GB"]
  })
}
