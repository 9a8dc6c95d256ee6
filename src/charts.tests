import test_tabs { css }
import server/scenarios
import ./main { play }
import ./rows { Contact }
import ./plan { FewMinutes, Gap, SmallRate, SmallReport, SmallSize, play_out, small_plan }
import ./scenes { small_day }

// How thick a band is drawn in this minute, in tenths of a gigabyte.
fn thickness(band: Band, minute: Minute) -> Int {
  left = band.edges.last_where(it => it.minute <= minute) else return 0
  right = band.edges.first_where(it => it.minute >= minute) else return 0
  (was, will_be) = ((left.top - left.bottom).units, (right.top - right.bottom).units)
  if left == right { return was }
  was + (will_be - was) * (minute - left.minute) / (right.minute - left.minute)
}

test "the bands add up to what's on board in every minute" (
  shots: List<(Gap, SmallSize)>,
  passes: List<(Gap, FewMinutes, SmallRate)>,
  reports: List<SmallReport?>,
  start: Gap,
) {
  current = small_plan(shots, passes, reports: reports)
  chart = Chart(current, Capacities { first: 20 }, start, start + 60, 0)
  for minute in start..start + 60 {
    expect chart.bands.sum(band => thickness(band, minute)) == current.on_board(minute).units
  }
}

fn total_sent(current: Plan, id: Str) -> Gigabytes {
  sent = play_out(current).sent
  sent.keys().filter(ids => ids.1 == id).sum(ids => sent[ids])
}

test "a contact is marked just if it would have sent more without its report" (
  shots: List<(Gap, SmallSize)>,
  passes: List<(Gap, FewMinutes, SmallRate)>,
  reports: List<SmallReport?>,
) {
  current = small_plan(shots, passes, reports: reports)
  for i, pass in Chart(current, Capacities { first: 20 }, 0, 60, 0).passes {
    unreported = current.with_contact(Contact { ..current.contacts[i], received: none })
    expect pass.holds_data_back == (total_sent(current, pass.id) < total_sent(unreported, pass.id))
  }
}

test "the chart draws each picture, each contact and the capacity" with scenarios, test_tabs {
  play(() => {
    tab = small_day().ann.open_tab("/")
    expect tab.count(css(".chart polygon")) == 3

    // Each point is a minute of the day and a number of gigabytes: along Delta's top, and back.
    expect tab.attribute(css("polygon.desk-flood"), "points")
      == "630,140.0 660,140.0 665,90.0 666,80.0 670,40.0 780,40.0 783,10.0 784,0.0 "
        + "784,0.0 783,0.0 780,0.0 670,0.0 666,0.0 665,10.0 660,60.0 630,60.0"
    expect tab.texts(css(".chart .station")) == ["Kiruna", "Troll", "Inuvik"]
    expect tab.attribute(css(".pass", text: "Kiruna"), "style")?.contains("left: 45.83") == true
    expect tab.attribute(css(".now"), "style") == "left: 37.5%;"
    expect tab.texts(css(".chart .level")) == ["0 GB", "75 GB", "150 GB", "225 GB", "300 GB Full"]
    expect tab.texts(css(".chart .tick"))[..3] == ["1 Mar", "03:00", "06:00"]
  })
}
