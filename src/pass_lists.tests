import test_tabs { css }
import server/scenarios
import ./crew { member, rows_of }
import ./main { play }

with scenarios, test_tabs

test "the coordinator pastes a list, with commas or from a spreadsheet" {
  play(() => {
    tab = member("gus", :coordinator).open_tab("/contacts")
    tab.click("Paste a list")
    pasted = "Troll, 2027-03-02 01:00, 12, 6\nKiruna, 2027-03-01T10:00, 8, 4.5\n"
    tab.type("Rows of contacts", pasted.replace(",", each(",", "\t")))
    tab.click("Add them all")
    expect rows_of(tab, ".contacts") == [
      "Kiruna 1 Mar 10:00 to 10:08 8 min at 4.5 GB/min 0 GB of 36 GB None",
      "Troll 2 Mar 01:00 to 01:12 12 min at 6 GB/min 0 GB of 72 GB None",
    ]
  })
}

test "one bad row is named, and nothing is added" {
  play(() => {
    gus = member("gus", :coordinator)
    mistakes = [
      ("Troll, 2027-03-01 10:07, 8, 4", "That overlaps the Kiruna contact"),
      ("Troll, 2027-03-01 08:00, 8, 4", "That time has passed"),
      ("Troll, tomorrow, 8, 4", "Write the start like"),
      ("Troll, 2027-03-01 12:00, 0, 4", "Enter from 1 to 180"),
      ("Troll, 2027-03-01 12:00, 8, 4.25", "Enter from 0.1"),
      (" , 2027-03-01 12:00, 8, 4", "Name the station"),
      ("Troll, 2027-03-01 12:00, 8", "It needs a station"),
    ]

    for (row, reason) in mistakes {
      expect gus.send(Server.pass_lists.add("Kiruna, 2027-03-01 10:00, 8, 4\n{row}")) fails e
        and e.message.starts_with("Row 2: {reason}")
    }

    expect gus.send(Server.pass_lists.add(each(" ", "\"Troll"))) fails e and e.kind is :invalid
    expect gus.send(Server.contacts.coming()).contacts.is_empty()
  })
}

test "a blank line between two days counts toward a bad row's number" {
  play(() => {
    pasted = "Kiruna, 2027-03-01 10:00, 8, 4\n\nKiruna, 2027-03-02 10:00, 8, 4\nTroll, noon, 8, 4"
    expect member("gus", :coordinator).send(Server.pass_lists.add(pasted)) fails e
      and e.message == "Row 4: Write the start like 2027-03-01 14:05."
  })
}

test "rows with nothing in them are skipped, but counted" {
  expect rows_in("\n \na,b\n,\nc\n  ") == [(3, ["a", "b"]), (5, ["c"])]
  expect rows_in("\t\r\n\ta,b\r\n") == [(2, ["", "a,b"])]
  expect rows_in("\n\n\"a") fails e and e.message.starts_with("Line 3 ")
}

test "a planner can't paste contacts" {
  play(() => {
    pasting = Server.pass_lists.add("Kiruna, 2027-03-01 10:00, 8, 4")
    expect member("ann", :farming).send(pasting) fails e and e.kind is :forbidden
  })
}
