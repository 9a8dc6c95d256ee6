import random
import test_tabs { css }
import server/scenarios { kill, start, wait }
import ../share/utc { UtcTime }
import ./contacts { ContactEntry }
import ./crew { member }
import ./entries { at, list_of, pass, shot, wait_until, wheat_of, when }
import ./ground { Proposal }
import ./main { play }
import ./plain_mission { Mission }
import ./rows { Contact, Station }
import ./scenes { Scene, broken_by, contact_id, rows_of, small_day, told }

with scenarios, test_tabs

fn paste(scene: Scene, entries: [ContactEntry]) -> Text {
  scene.gus.send(Server.pass_lists.save([], list_of(entries)))
}

// Returns why the list is refused, which has to leave the contacts and the log as they were.
fn refusal_of(scene: Scene, pasted: Str) -> Text {
  before = (scene.gus.send(Server.contacts.coming()), log_of(scene))
  _ = scene.gus.send(Server.pass_lists.save([], pasted)) catch refusal {
    expect (scene.gus.send(Server.contacts.coming()), log_of(scene)) == before
    return refusal.message
  }

  "It was saved."
}

fn schedule(scene: Scene) -> List<Text> {
  scene.gus.send(Server.contacts.coming()).contacts.map(it => "{it.station} {when(it.starts)}")
}

fn log_of(scene: Scene) -> List<Text> {
  scene.gus.send(Server.activity.list(none)).happenings.map(it => it.summary)
}

test "the coordinator pastes a list, with commas or from a spreadsheet" {
  play(() => {
    tab = member("gus", :coordinator).open_tab("/contacts")
    tab.click("Paste a list")
    pasted = "Troll, 2027-03-02 01:00, 12, 6\nKiruna, 2027-03-01T10:00, 8, 4.5\n"
    tab.type("Rows of contacts", pasted.replace(",", each(",", "\t")))
    tab.click("Save them all")
    expect rows_of(tab, ".contacts") == [
      "Kiruna 1 Mar 10:00 to 10:08 8 min at 4.5 GB/min 0 GB of 36 GB None",
      "Troll 2 Mar 01:00 to 01:12 12 min at 6 GB/min 0 GB of 72 GB None",
    ]
  })
}

test "a station may have a comma, if it's quoted or the list has tabs, and seconds are dropped" {
  play(() => {
    scene = Scene([], [])
    quoted = `"Kiruna, Sweden", 2027-03-01 11:00:45, 10, 10`
    expect scene.gus.send(Server.pass_lists.save([], quoted)) == "1 added, 0 updated, 0 unchanged"
    expect schedule(scene) == ["Kiruna, Sweden 11:00"]

    tabbed = "Kiruna, Sweden\t2027-03-01 11:00:05\t10\t10"
    expect scene.gus.send(Server.pass_lists.save([], tabbed)) == "0 added, 0 updated, 1 unchanged"
  })
}

test "a row may have the longest station, the most minutes and the highest rate, but no more" {
  play(() => {
    (scene, station) = (Scene([], []), "a".repeat(40))
    expect refusal_of(scene, "{station}a, 2027-03-01 13:00, 180, 1000")
      == "Row 1: Name the station in up to 40 characters."
    expect refusal_of(scene, "{station}, 2027-03-01 13:00, 180, 1000.1")
      == "Row 1: Enter from 0.1 to 1,000 GB a minute, to one decimal place."
    _ = scene.gus.send(Server.pass_lists.save([], "{station}, 2027-03-01 13:00, 180, 1000"))
    expect schedule(scene) == ["{station} 13:00"]
  })
}

test "one bad row is named, and nothing is added" {
  play(() => {
    gus = member("gus", :coordinator)
    mistakes = [
      ("Troll, 2027-03-01 10:07, 8, 4", "That overlaps the Kiruna contact"),
      ("Troll, 2027-03-01 08:00, 8, 4", "That time has passed"),
      ("Troll, tomorrow, 8, 4", "Write the start like"),
      ("Troll, 2027-03-01 12:00, 0, 4", "Enter from 1 to 180"),
      ("Troll, 2027-03-01 12:00, 8, 4.25", "Enter from 0.1"),
      (" , 2027-03-01 12:00, 8, 4", "Name the station"),
      ("Troll, 2027-03-01 12:00, 8", "It needs a station"),
    ]

    for (row, reason) in mistakes {
      expect gus.send(Server.pass_lists.save([], "Kiruna, 2027-03-01 10:00, 8, 4\n{row}")) fails e
        and e.message.starts_with("Row 2: {reason}")
    }

    expect gus.send(Server.pass_lists.save([], each(" ", "\"Troll"))) fails e and e.kind is :invalid
    expect gus.send(Server.contacts.coming()).contacts.is_empty()
  })
}

test "a blank line between two days counts toward a bad row's number" {
  play(() => {
    pasted = "Kiruna, 2027-03-01 10:00, 8, 4\n\nKiruna, 2027-03-02 10:00, 8, 4\nTroll, noon, 8, 4"
    expect member("gus", :coordinator).send(Server.pass_lists.save([], pasted)) fails e
      and e.message == "Row 4: Write the start like 2027-03-01 14:05."
  })
}

test "a planner can't paste contacts" {
  play(() => {
    pasting = Server.pass_lists.save([], "Kiruna, 2027-03-01 10:00, 8, 4")
    ann = member("ann", :farming)
    expect ann.send(pasting) fails e and e.kind is :forbidden
    expect ann.send(
      Server.ground.forecast(Proposal.paste("Kiruna, 2027-03-01 10:00, 8, 4"))
    ) fails e and e.kind is :forbidden
  })
}

// ## Updating the contacts that shifted

test "a list adds, updates and leaves unchanged, and pasting it again changes nothing" {
  play(() => {
    saved = [pass("Kiruna", "11:00"), pass("Troll", "13:00"), pass("Inuvik", "15:00")]
    scene = Scene(saved, [wheat_of(60)])
    (tab, earlier) = (scene.gus.open_tab("/contacts"), log_of(scene))
    pasted = """
      KIRUNA, 2027-03-01 11:02, 12, 7.5
      Troll, 2027-03-01 13:00, 10, 10
      Svalbard, 2027-03-01 17:00, 10, 10
      """

    for message in ["1 added, 1 updated, 1 unchanged.", "0 added, 0 updated, 3 unchanged."] {
      tab.click("Paste a list")
      expect tab.has_text(css("form"), "same station and starts within 10 minutes")
      tab.type("Rows of contacts", pasted)
      tab.click("Save them all")
      expect tab.is_visible(message)
      expect rows_of(tab, ".contacts") == [
        "Kiruna 1 Mar 11:02 to 11:14 12 min at 7.5 GB/min 60 GB of 90 GB Wheat",
        "Troll 1 Mar 13:00 to 13:10 10 min at 10 GB/min 0 GB of 100 GB None",
        "Inuvik 1 Mar 15:00 to 15:10 10 min at 10 GB/min 0 GB of 100 GB None",
        "Svalbard 1 Mar 17:00 to 17:10 10 min at 10 GB/min 0 GB of 100 GB None",
      ]

      expect scene.status("Wheat") == "Planned 11:10"
      expect log_of(scene)
        == ["pasted a list of contacts: 1 added, 1 updated, 1 unchanged"] + earlier
    }
  })
}

test "a row within ten minutes moves its contact, and one further off adds another" {
  play(() => {
    scene = Scene([pass("Kiruna", "11:00")], [])
    (clock, moves) = each(("10:50", true), ("11:10", true), ("10:49", false), ("11:11", false))
    counts = paste(scene, [pass("Kiruna", clock)])
    if moves {
      expect counts == "0 added, 1 updated, 0 unchanged" and schedule(scene) == ["Kiruna {clock}"]
      expect contact_id(scene.gus, "Kiruna") == scene.ids["Kiruna"]
    } else {
      expect counts == "1 added, 0 updated, 0 unchanged"
      expect schedule(scene) == ["Kiruna {clock}", "Kiruna 11:00"].sorted()
    }
  })
}

test "a row that differs only in its minutes, or only in its rate, updates its contact" {
  play(() => {
    scene = Scene([pass("Kiruna", "11:00")], [])
    entry = each(pass("Kiruna", "11:00", minutes: 9), pass("Kiruna", "11:00", rate: 9.9))
    expect paste(scene, [entry]) == "0 added, 1 updated, 0 unchanged"
    expect scene.gus.send(Server.ground.contact(scene.ids["Kiruna"])) == entry
  })
}

test "a row can't overlap a contact that no row matches" {
  play(() => {
    scene = Scene([pass("Kiruna", "11:00")], [])
    entry = each(pass("Kiruna", "10:49", minutes: 12), pass("Troll", "11:02"))
    expect refusal_of(scene, list_of([entry]))
      == "Row 1: That overlaps the Kiruna contact, 1 Mar 11:00 to 11:10."
  })
}

test "a row between two contacts moves the nearer, or on a tie the earlier" {
  play(() => {
    scene = Scene([pass("Kiruna", "11:00", minutes: 5), pass("Kiruna", "11:20", minutes: 5)], [])
    (clock, other) = each(("11:10", "11:20"), ("11:11", "11:00"))
    expect paste(scene, [pass("Kiruna", clock, minutes: 5)]) == "0 added, 1 updated, 0 unchanged"
    expect schedule(scene) == ["Kiruna {clock}", "Kiruna {other}"].sorted()
  })
}

fn back_to_back() -> Scene { Scene([pass("Kiruna", "11:00"), pass("Troll", "11:10")], []) }

test "contacts that run back to back shift together, in either order" {
  play(() => {
    (scene, kiruna, troll) = (back_to_back(), pass("Kiruna", "11:03"), pass("Troll", "11:13"))
    expect refusal_of(scene, list_of([kiruna]))
      == "Row 1: That overlaps the Troll contact, 1 Mar 11:10 to 11:20."
    expect paste(scene, each([kiruna, troll], [troll, kiruna])) == "0 added, 2 updated, 0 unchanged"
    expect schedule(scene) == ["Kiruna 11:03", "Troll 11:13"]
  })
}

test "of two rows that overlap the second is named, even if it's unchanged" {
  play(() => {
    expect refusal_of(back_to_back(), list_of([pass("KIRUNA", "11:03"), pass("Troll", "11:10")]))
      == "Row 2: That overlaps the Kiruna contact, 1 Mar 11:03 to 11:13."
  })
}

test "a row that overlaps both a saved contact and an earlier row is told of whichever is first" {
  play(() => {
    scene = Scene([pass("Kiruna", "11:00")], [])
    (clock, first) = each(("10:45", "Troll contact, 1 Mar 10:45"), ("11:15", "Kiruna contact"))
    pasted = list_of([pass("Troll", clock), pass("Inuvik", "10:50", minutes: 30)])
    expect refusal_of(scene, pasted).starts_with("Row 2: That overlaps the {first}")
  })
}

test "the first bad row is named, and not one that takes the time that a bad row would free" {
  play(() => {
    (scene, shifted) = (back_to_back(), "Kiruna, 2027-03-01 11:03, 10, 10")
    expect refusal_of(scene, "{shifted}\nTroll, 2027-03-01 11:13, 181, 10")
      == "Row 2: Enter from 1 to 180 minutes."
    expect refusal_of(scene, "{shifted}\nInuvik, 2027-03-01 15:00, 181, 10")
      == "Row 1: That overlaps the Troll contact, 1 Mar 11:10 to 11:20."
  })
}

test "two rows can't match the same contact, and never match each other" {
  play(() => {
    entries = [pass("Kiruna", "10:55", minutes: 5), pass("Kiruna", "11:05", minutes: 5)]
    if each(true, false) {
      expect refusal_of(Scene([pass("Kiruna", "11:00")], []), list_of(entries))
        == "Row 2: That matches the same contact as row 1."
    } else {
      scene = Scene([], [])
      expect paste(scene, entries) == "2 added, 0 updated, 0 unchanged"
      expect paste(scene, entries) == "0 added, 0 updated, 2 unchanged"
      expect schedule(scene) == ["Kiruna 10:55", "Kiruna 11:05"]
    }
  })
}

test "a contact moves across midnight, unless a later row is refused" {
  play(() => {
    (scene, entry) = (Scene([pass("Troll", "23:58")], []), pass("Troll", "00:03", day: 2))
    expect refusal_of(scene, "{list_of([entry])}\n\nKiruna, 2027-03-02 11:00, 181, 10")
      == "Row 3: Enter from 1 to 180 minutes."
    expect paste(scene, [entry]) == "0 added, 1 updated, 0 unchanged"
    expect schedule(scene) == ["Troll 2 Mar 00:03"]
  })
}

test "a list can't move a contact that has begun or ended, or move one into the past" {
  play(() => {
    scene = Scene([pass("Troll", "23:55", minutes: 3), pass("Kiruna", "00:05", day: 2)], [])
    wait_until("23:55")
    for delay in [0m, 6m] {
      wait(delay)
      expect refusal_of(scene, list_of([pass("Troll", "00:02", minutes: 3, day: 2)]))
        == "Row 1: That contact has already begun."
      for entry in [pass("Troll", "23:55", minutes: 3), pass("Kiruna", "23:55")] {
        expect refusal_of(scene, list_of([entry])).starts_with("Row 1: That time has passed.")
      }
    }
  })
}

test "a crash leaves a list saved whole, with its log entry, or not at all" {
  play(() => {
    scene = back_to_back()
    pasted = list_of([pass("Kiruna", "20:00"), pass("Kiruna", "11:03"), pass("Troll", "11:13")])
    (before, entries) = (schedule(scene), log_of(scene).size)
    reply = simulate(() => scene.gus.post_call(Server.pass_lists.save([], pasted)))
    kill()
    start([])
    if reply.end is :status(200) or log_of(scene).size > entries {
      expect schedule(scene) == ["Kiruna 11:03", "Troll 11:13", "Kiruna 20:00"]
      expect log_of(scene).size == entries + 1
    } else {
      expect schedule(scene) == before
    }
  })
}

fn orbits_from(clock: Str) -> List<ContactEntry> {
  first = pass("Svalbard", clock)
  List.filled_by(1335, i => ContactEntry {
    ..first,
    starts: UtcTime { minute: first.starts.minute + 96 * i },
  })
}

test "a list shifts 89 days of contacts, which read the same after a restart" {
  set_time_limit(2m)
  play(() => {
    scene = Scene([], [])
    expect paste(scene, orbits_from("10:00")) == "1,335 added, 0 updated, 0 unchanged"
    expect paste(scene, orbits_from("10:01")) == "0 added, 1,335 updated, 0 unchanged"
    shifted = scene.gus.send(Server.contacts.coming()).contacts
    expect shifted.map(it => it.starts) == orbits_from("10:01").map(it => it.starts.minute)
    kill()
    start([])
    expect scene.gus.send(Server.contacts.coming()).contacts == shifted
  })
}

test "a row updates its contact whichever i it has, and whatever spaces" {
  play(() => {
    saved = [
      pass("Şanlıurfa", "11:00", minutes: 5),
      pass("İzmir", "12:00", minutes: 5),
      pass("Punta Arenas", "13:00", minutes: 5),
      pass("Punta Arenas", "15:00", minutes: 5),
      pass("Tromsø", "19:00", minutes: 5),
    ]
    shifted = [
      pass("ŞANLIURFA", "11:06", minutes: 5),
      pass("izmir", "12:06", minutes: 5),
      pass("Punta\u{a0}Arenas", "13:06", minutes: 5),
      pass("Punta  Arenas", "15:06", minutes: 5),
      pass("TROMSØ", "19:06", minutes: 5),
    ]
    scene = Scene(saved, [])
    expect paste(scene, shifted) == "0 added, 5 updated, 0 unchanged"
    expect schedule(scene) == [
      "Şanlıurfa 11:06", "İzmir 12:06", "Punta Arenas 13:06", "Punta Arenas 15:06", "Tromsø 19:06",
    ]
    expect paste(scene, shifted) == "0 added, 0 updated, 5 unchanged"

    others = [pass("PuntaArenas", "13:12", minutes: 5), pass("Tromso", "19:12", minutes: 5)]
    expect paste(scene, others) == "2 added, 0 updated, 0 unchanged"
  })
}

// mission.tests gives each contact a station of its own. Here a few stations share two hours.
test "crowded lists are matched as in the plain mission, and are safe to paste twice" (seed: u32) {
  set_time_limit(5m)
  play(() => {
    scene = Scene([], [])
    var model = Mission { now: at("09:00").minute, capacities: [] }, dice = random.new(seed)
    stations: List<Station> = ["Kiruna", "KIRUNA", "KİRUNA", "kıruna", "Troll 1", "Troll \u{a0}1"]
    for step in 0..40 {
      model.now += 1
      wait(1m)
      listed = List.filled_by(1 + dice.below(3), i => Contact {
        id: "{step}.{i}",
        station: stations[dice.below(stations.size)],
        starts: model.now + dice.below(80),
        minutes: [1, 2, 5][dice.below(3)],
        rate: 10,
      })

      entries = listed.map(it => ContactEntry(it))
      if model.refusal_of(listed) is some(why) {
        expect refusal_of(scene, list_of(entries)).starts_with(why)
        continue
      }

      expect paste(scene, entries) == model.counts_for(listed)
      logged = log_of(scene)
      expect paste(scene, entries) == "0 added, 0 updated, {listed.size} unchanged"
      expect log_of(scene) == logged

      model = model.after_pasting(listed)
      shown = scene.gus.send(Server.contacts.coming()).contacts
      coming = model.contacts.filter(it => it.ends() > model.now).sorted_by(it => it.starts)
      expect shown.map(it => (it.station, it.starts, it.minutes))
        == coming.map(it => (Text(it.station), it.starts, Int(it.minutes)))
    }
  })
}

// ## What a list does to the pictures

test "a list that makes a picture late is shown, needs the tick, and is logged" {
  play(() => {
    gus = small_day().gus
    tab = gus.open_tab("/contacts/paste")
    tab.type("Rows of contacts", list_of([pass("Troll", "13:02"), pass("Kiruna", "11:01")]))
    if each(false, true) { tab.reload() }
    expect tab.texts(css(".broken li"))
      == ["Delta Flood · bo 13:04 → 13:06 1 h 36 min late for 11:30"]
    expect tab.has_text(css(".harmless"), "1 picture would come later, but still on time")
    tab.click("Save them all")
    expect tab.address() == "/contacts/paste"

    tab.click("I accept this, in my name")
    tab.click("Save them all")
    expect tab.is_visible("0 added, 2 updated, 0 unchanged.")
    logged = gus.send(Server.activity.list(none)).happenings[0]
    expect logged.actor == "gus"
      and logged.harms.map(it => it.text) == ["“Delta” became 1 h 36 min late"]
  })
}

test "the forecast names a bad row, and what was pasted stays to be mended" {
  play(() => {
    (tab, pasted) =
      (back_to_back().gus.open_tab("/contacts/paste"), list_of([pass("Kiruna", "11:03")]))
    tab.type("Rows of contacts", pasted)
    refusal = "Row 1: That overlaps the Troll contact, 1 Mar 11:10 to 11:20."
    expect tab.texts(css(".forecast .alert")) == [refusal]
    tab.click("Save them all")
    expect tab.texts(css(".field-error")) == [refusal] and tab.value("Rows of contacts") == pasted

    tab.type("Rows of contacts", "{pasted}\n{list_of([pass("Troll", "11:13")])}")
    expect tab.is_visible("Nothing else in the plan would be made late.")
    tab.click("Save them all")
    expect tab.is_visible("0 added, 2 updated, 0 unchanged.")
  })
}

test "a shift that leaves a picture no room bumps it, once that has been accepted" {
  play(() => {
    shots = [wheat_of(250), shot("Delta", :flood, "11:10", 200)]
    scene = Scene([pass("Kiruna", "11:00", rate: 50)], shots)
    pasted = list_of([pass("Kiruna", "11:08", rate: 50)])
    broken = broken_by(scene.gus, :paste(pasted))
    expect told(broken) == ["Delta bumped"]
    expect refusal_of(scene, pasted).starts_with("“Delta” would miss its promise")

    expect scene.gus.send(Server.pass_lists.save(broken, pasted))
      == "0 added, 1 updated, 0 unchanged"
    expect scene.status("Wheat") == "Planned 11:13" and scene.status("Delta") == "Bumped"
    expect scene.logged()[1..] == ["“Delta” was bumped"]
  })
}

test "a list needs no tick if one row makes up for what another loses" {
  play(() => {
    scene = Scene([pass("Kiruna", "11:54")], [wheat_of(60)])
    (later, extra) = (pass("Kiruna", "11:55"), pass("Troll", "11:00", minutes: 1))
    expect told(broken_by(scene.gus, :paste(list_of([later])))) == ["Wheat 12:01"]
    expect paste(scene, [later, extra]) == "1 added, 1 updated, 0 unchanged"
    expect scene.status("Wheat") == "Planned 12:00"
  })
}

test "a list's forecast says who would wait longer for a contact, which needs no tick" {
  play(() => {
    scene = Scene([pass("Kiruna", "11:00")], [wheat_of(150)])
    tab = scene.gus.open_tab("/contacts/paste")
    tab.type("Rows of contacts", list_of([pass("Kiruna", "11:00", minutes: 8)]))
    expect tab.has_text(css(".waiting"), "1 picture with no contact yet would wait longer")
    expect not tab.is_visible("Nothing else in the plan would be made late.")
    tab.click("Save them all")
    expect tab.is_visible("0 added, 1 updated, 0 unchanged.")
  })
}
