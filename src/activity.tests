import test_tabs { css }
import server/scenarios
import ./crew { member, shot, small_day }
import ./ground { lose_two_stations }
import ./main { play }
import ./pictures { adding }

with scenarios, test_tabs

test "the log says who did what, and whom it cost" {
  play(() => {
    day = small_day()
    lose_two_stations(day.gus)
    expect day.ann.open_tab("/activity").texts(css(".activity p"))[..7] == [
      "gus canceled Kiruna (1 Mar 11:00, 10 min at 10 GB/min)",
      "“Wheat” became 12 h 1 min late",
      "“Delta” was left with no contact",
      "“Rice” was bumped",
      "gus canceled Troll (1 Mar 13:00, 10 min at 10 GB/min)",
      "“Delta” became 12 h 29 min late",
      "ann added “Rice” (farming, 170.5 GB on 1 Mar 22:00, promised by 23:00)",
    ]
  })
}

test "the log's second page starts where the first ends" {
  play(() => {
    ann = member("ann", :farming)
    tab = ann.open_tab("/activity")
    expect tab.is_visible("Nobody has changed the plan yet.")
    for number in 1..=42 { _ = ann.send(adding(shot("{number}", :farming, "10:00", 1))) }
    tab.reload()
    tab.click("Older changes")
    expect tab.texts(css(".activity p")).map(line => Text(line.cut('(').0))
      == ["ann added “2” ", "ann added “1” "]
  })
}
