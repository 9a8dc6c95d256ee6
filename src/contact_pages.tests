// A table of contacts lists them all, or leads to the rest.
import test_tabs { BrowserTab, css }
import server/scenarios { TestClient }
import ./crew { member, rows_of }
import ./main { play }
import ./pass_lists
import ./report_scenes { wait_until }

with scenarios, test_tabs

// As in "D1-0", "D1-1" and so on.
fn stations(day: Int, count: Size) -> List<Text> { List.filled_by(count, i => "D{day}-{i}") }

// There's one every half hour from 10:00.
fn add_contacts(gus: TestClient, day: Int, count: Size) {
  for i, station in stations(day, count) {
    clock = "{10 + i / 2}:{(i % 2 * 30).zero_pad(2)}"
    _ = gus.send(Server.pass_lists.save([], "{station}, 2027-03-0{day} {clock}, 10, 10"))
  }
}

// The stations in the table, on each page from its first.
fn reachable(tab: BrowserTab, selector: Str = ".contacts", label: Str = "contacts") -> List<Text> {
  previous = css("[aria-label='Pages of {label}'] [aria-label='Previous page']")
  next = css("[aria-label='Pages of {label}'] [aria-label='Next page']")
  while tab.is_visible(previous) and tab.is_enabled(previous) { tab.click(previous) }

  var found = List<Text>()
  loop {
    found.extend(rows_of(tab, selector).map(row => Text(row.cut(' ').0)))
    if not (tab.is_visible(next) and tab.is_enabled(next)) { return found }
    tab.click(next)
  }
}

test "ten rows a page leads to all of the next day's fifteen" {
  play(() => {
    gus = member("gus", :coordinator)
    add_contacts(gus, 1, 26)
    add_contacts(gus, 2, 15)
    tab = gus.open_tab("/")
    tab.type("Rows per page", "10")
    tab.click("Next day")
    expect reachable(tab) == stations(2, 15) and tab.is_visible("11–15 of 15")
  })
}

test "the contacts to come can all be reached, once the first of 26 has ended" {
  play(() => {
    gus = member("gus", :coordinator)
    add_contacts(gus, 1, 26)
    wait_until("10:08")
    tab = gus.open_tab("/contacts")
    tab.type("Rows per page", "10")
    wait_until("10:12")
    expect reachable(tab) == stations(1, 26)[1..]
  })
}
