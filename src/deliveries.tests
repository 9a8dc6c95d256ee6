import test_tabs { css }
import server/scenarios { wait }
import ./crew { small_day }
import ./ground { lose_two_stations }
import ./main { play }

with scenarios, test_tabs

test "a picture is at risk until it's down, and a planner's count is their own desk's" {
  play(() => {
    day = small_day()
    (tab, ground_tab) = (day.bo.open_tab("/at-risk"), day.gus.open_tab("/"))
    expect tab.texts(css(".pictures .row-link")) == ["Delta", "Rice"]
    expect tab.texts(css("nav .badge")) == ["1"] and ground_tab.texts(css("nav .badge")) == ["2"]
    tab.close()
    ground_tab.close()

    wait(244m)
    later = day.bo.open_tab("/at-risk")
    expect later.texts(css(".pictures .row-link")) == ["Rice"]
      and later.count(css("nav .badge")) == 0
  })
}

test "a desk finds its bumped picture, and plans it again at a size that fits" {
  play(() => {
    day = small_day()
    lose_two_stations(day.gus)
    tab = day.ann.open_tab("/at-risk")
    expect tab.texts(css(".pictures .badge")) == ["Bumped", "12 h 1 min late", "No contact yet"]
    tab.click("Rice")
    tab.click("Plan it again")
    expect tab.has_text(css(".forecast"), "Up to 160 GB would fit at 22:00.")
    tab.type("Size (GB)", "160")
    tab.click("Save")
    expect tab.is_visible("No contact yet") and not tab.is_visible("Bumped")
  })
}
