// A table of contacts lists them all, or leads to the rest.
import test_tabs { BrowserTab, css }
import server/scenarios { TestClient }
import ../share/utc
import ./crew { member }
import ./entries { at, wait_until }
import ./main { play }
import ./pass_lists
import ./scenes { rows_of }

with scenarios, test_tabs

// As in "D1-0", "D1-1" and so on.
fn stations(day: Int, count: Size) -> List<Text> { List.filled_by(count, i => "D{day}-{i}") }

// There's one every half hour from 10:00.
fn add_contacts(gus: TestClient, day: Int, count: Size) {
  for i, station in stations(day, count) {
    clock = "{10 + i / 2}:{(i % 2 * 30).zero_pad(2)}"
    _ = gus.send(Server.pass_lists.save([], "{station}, 2027-03-0{day} {clock}, 10, 10"))
  }
}

// The stations in the table, on each page from its first.
fn reachable(tab: BrowserTab, selector: Str = ".contacts", label: Str = "contacts") -> List<Text> {
  previous = css("[aria-label='Pages of {label}'] [aria-label='Previous page']")
  next = css("[aria-label='Pages of {label}'] [aria-label='Next page']")
  while tab.is_visible(previous) and tab.is_enabled(previous) { tab.click(previous) }

  var found = List<Text>()
  loop {
    found.extend(rows_of(tab, selector).map(row => Text(row.cut(' ').0)))
    if not (tab.is_visible(next) and tab.is_enabled(next)) { return found }
    tab.click(next)
  }
}

test "ten rows a page leads to all of the next day's fifteen" {
  play(() => {
    gus = member("gus", :coordinator)
    add_contacts(gus, 1, 26)
    add_contacts(gus, 2, 15)
    tab = gus.open_tab("/")
    tab.type("Rows per page", "10")
    tab.click("Next day")
    expect reachable(tab) == stations(2, 15) and tab.is_visible("11–15 of 15")
  })
}

test "the contacts to come can all be reached, once the first of 26 has ended" {
  play(() => {
    gus = member("gus", :coordinator)
    add_contacts(gus, 1, 26)
    wait_until("10:08")
    tab = gus.open_tab("/contacts")
    tab.type("Rows per page", "10")
    wait_until("10:12")
    expect reachable(tab) == stations(1, 26)[1..]
  })
}

type Listing = day | coming | recent

// Each look leaves the table on its last page, which the next size may not have.
test "every table leads to all of its contacts as it shrinks, at any size of page" {
  set_time_limit(5m)
  play(() => {
    (gus, listing) = (member("gus", :coordinator), each(Listing.day, :coming, :recent))
    sizes: List<Size> = [26, 25, 20, 11, 10, 1]
    add_contacts(gus, 1, 27)
    if listing is :day {
      for i, size in sizes { add_contacts(gus, 2 + i, size) }
    }

    if listing is :recent { wait_until("09:00", day: 8) }
    tab = gus.open_tab(if listing is :day { "/" } else { "/contacts" })
    tab.type("Rows per page", each("10", "25", "50"))

    for i, size in sizes {
      // By this time of day, all but that many of the first day's contacts have ended.
      (clock, left) =
        (utc.clock(at("10:12").minute + 30 * (26 - size)), stations(1, 27)[27 - size..])
      match listing {
        :day => {
          tab.click("Next day")
          expect reachable(tab) == stations(2 + i, size)
        }
        :coming => {
          look_away_until(tab, clock, 1)
          expect reachable(tab) == left
        }
        :recent => {
          look_away_until(tab, clock, 8)
          expect reachable(tab, selector: ".recent", label: "recent contacts") == left.reversed()
        }
      }
    }
  })
}

// A hidden tab doesn't poll, which makes a long wait quick to simulate.
fn look_away_until(tab: BrowserTab, clock: Str, day: Int) {
  tab.hide()
  wait_until(clock, day: day)
  tab.show()
}
