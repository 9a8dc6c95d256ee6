import test_tabs { css }
import server/scenarios { wait }
import ./main { play }
import ./plan { contact, picture }
import ./scenes { lose_two_stations, small_day }

with scenarios, test_tabs

test "a picture is at risk until it's down, and a planner's count is their own desk's" {
  play(() => {
    day = small_day()
    (tab, ground_tab) = (day.bo.open_tab("/at-risk"), day.gus.open_tab("/"))
    expect tab.texts(css(".pictures .row-link")) == ["Delta", "Rice"]
    expect tab.texts(css("nav .badge")) == ["1"] and ground_tab.texts(css("nav .badge")) == ["2"]
    tab.close()
    ground_tab.close()

    wait(244m)
    later = day.bo.open_tab("/at-risk")
    expect later.texts(css(".pictures .row-link")) == ["Rice"]
      and later.count(css("nav .badge")) == 0
  })
}

test "a desk finds its bumped picture, and plans it again at a size that fits" {
  play(() => {
    day = small_day()
    lose_two_stations(day.gus)
    tab = day.ann.open_tab("/at-risk")
    expect tab.texts(css(".pictures .badge")) == ["Bumped", "12 h 1 min late", "No contact yet"]
    tab.click("Rice")
    tab.click("Plan it again")
    expect tab.has_text(css(".forecast"), "Up to 160 GB would fit at 22:00.")
    tab.type("Size (GB)", "160")
    tab.click("Save")
    expect tab.is_visible("No contact yet") and not tab.is_visible("Bumped")
  })
}

test "a picture's stage and standing turn at the very minute" {
  (wheat, kiruna) = (picture("wheat", 10, 1, promised: 101), contact("x", 100))
  (prompt, slow) =
    (Arrival { minute: 101, contact: kiruna }, Arrival { minute: 102, contact: kiruna })
  expect [9, 10, 100, 101].map(now => stage_of(wheat, prompt, now))
    == [:planned, :on_board, :on_board, :delivered]
  expect standing_of(wheat, prompt) is :on_time and standing_of(wheat, slow) is :late
}

test "a picture that's not recorded is out of the plan, but isn't called bumped" {
  wheat = Picture { ..picture("wheat", 10, 1), placement: :not_recorded }
  expect stage_of(wheat, none, 100) is :unplanned and standing_of(wheat, none) is :not_recorded
}

test "the count is beside At risk on a phone too" {
  play(() => {
    small_day().bo.open_tab("/").close()
    tab = test_tabs.open_blank_tab(browser: "bo")
    tab.add_touch_screen()
    tab.resize(390, 800)
    tab.visit("/")
    (count, link) =
      (tab.bounding_box(css("nav .badge")), tab.bounding_box(css("nav [href='/at-risk']")))
    expect tab.texts(css("nav .badge")) == ["1"]
      and count.overlaps(link)
      and count.y + count.height <= 800.0
  })
}
