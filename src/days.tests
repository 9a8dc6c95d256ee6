import test_tabs { BrowserTab, css }
import server/scenarios { becomes_true, wait }
import ./crew { member }
import ./entries { adding, at, pass, shot }
import ./main { play }
import ./pictures { PictureEntry }
import ./contacts
import ./scenes { rows_of, small_day }

with scenarios, test_tabs

test "a day shows its totals, and which contact finishes each picture" {
  play(() => {
    tab = small_day().ann.open_tab("/")
    expect tab.texts(css(".stats dd")) == [
      "170.5 GB", "129.5 GB free at 22:00", "310.5 GB", "3 new pictures",
      "190 GB", "120.5 GB left at midnight", "1 of 3", "1 late, 1 with no contact",
    ]

    expect rows_of(tab, ".pictures") == [
      "Wheat ann · Planned Farming 10:00 60 GB 11:06 via Kiruna 12:00 54 min to spare",
      "Delta bo · Planned Flood 10:30 80 GB 13:04 via Troll 11:30 1 h 34 min late",
      "Rice ann · Planned Farming 22:00 170.5 GB – 23:00 No contact yet",
    ]
  })
}

test "what's still on board at midnight carries over to the next day" {
  play(() => {
    tab = small_day().ann.open_tab("/")
    tab.click("Next day")
    expect tab.texts(css(".stats dd")) == [
      "120.5 GB", "179.5 GB free at 00:00", "0 GB", "0 new pictures",
      "50 GB", "70.5 GB left at midnight", "0 of 1", "0 late, 1 with no contact",
    ]

    expect rows_of(tab, ".pictures")
      == ["Rice ann · Planned Farming 1 Mar 22:00 170.5 GB – 1 Mar 23:00 No contact yet"]
  })
}

test "a picture that's partly sent isn't shown as delivered" {
  play(() => {
    ann = small_day().ann
    wait(3h)
    shown = rows_of(ann.open_tab("/"), ".pictures")
    expect shown[0].contains("Delivered")
      and shown[1].contains("On board")
      and shown[2].contains("Planned")
  })
}

test "searching for a number doesn't find the rows that don't show it" {
  play(() => {
    ann = small_day().ann
    _ = ann.send(adding(shot("Field 300", :farming, "14:00", 1)))
    expect found_by(ann.open_tab("/"), "300").map(row => Text(row.cut(' ').0)) == ["Field"]
  })
}

test "a search finds only rows that show it, and every row that shows a name" {
  set_time_limit(2m)
  play(() => {
    tab = small_day().ann.open_tab(each("/", "/at-risk"))
    all_rows = found_by(tab, "")
    for number in 0..100 {
      expect found_by(tab, "{number}").all(row => row.contains("{number}"))
    }

    for name in ["Wheat", "Rice", "ann", "bo", "Farming", "Flood", "Kiruna", "Troll"] {
      expect found_by(tab, name) == all_rows.filter(row => row.split(' ').list().has(name))
    }
  })
}

fn found_by(tab: BrowserTab, search: Str) -> List<Text> {
  tab.type("Search", search)
  wait(1s)
  tab.texts(css(".pictures tbody tr:has(.row-link)"))
}

test "a day with no pictures says so, however far off it is" {
  play(() => {
    tab = member("ann", :observer).open_tab("/")
    tab.type("Day", each("2027-03-09", "0001-01-01", "9999-12-31"))
    expect tab.is_visible("No pictures are planned for this day.") and tab.is_visible("0 of 0")
  })
}

test "a colleague's picture appears without a reload" {
  play(() => {
    tab = member("ann", :observer).open_tab("/")
    _ = member("bo", :flood).send(adding(shot("Delta", :flood, "10:00", 10)))
    expect becomes_true(5s, () => tab.is_visible("Delta"))
  })
}

test "a past day still reads the same after later changes" {
  play(() => {
    day = small_day()
    before = day.ann.send(Server.days.one(none))
    wait(16h)
    day.gus.send(Server.contacts.add(pass("Troll", "03:00", day: 2)))
    after = day.ann.send(Server.days.one(before.date))
    expect after.chart.bands == before.chart.bands and after.sent == 190
  })
}

test "a picture at midnight belongs to the day that's starting" {
  play(() => {
    ann = member("ann", :farming)
    (taken, promised) = (at("00:00", day: 2), at("09:00", day: 2))
    _ = ann.send(adding(PictureEntry { title: "Wheat", desk: :farming, taken, size: 7, promised }))
    expect ann.send(Server.days.one(none)).pictures.is_empty()
    expect ann.send(Server.days.one(utc.day_of(taken.minute))).taken == 7
  })
}
