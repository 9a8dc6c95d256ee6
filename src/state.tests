// These tests break each rule on purpose. The mutations never do, so nothing else would notice if
// one were weakened.

import ./rows { Received }
import ./plan {
  FewMinutes, Gap, SmallRate, SmallReport, SmallSize, contact, picture, reported, small_plan,
}

// It's minute 100. One contact is under way, and one is to come. The farming desk has taken one
// picture, and its next will bring the recorder to 250 of its 300 GB.
fn sample_state() -> State {
  var sample = State {}
  sample.put_contact(contact("begun", 100))
  sample.put_contact(contact("coming", 200))
  sample.put_picture(picture("taken", 100, 250))
  sample.put_picture(picture("planned", 150, 100))
  sample.set_capacity(50, 300)
  sample.add_to_log(entry("old", "bo"))
  sample
}

fn entry(id: Str, actor_id: Str) -> LogEntry {
  LogEntry { id, minute: 100, actor_id, summary: "did something", harms: [] }
}

// Returns whether the rules let Ann make this edit, if she has this role.
fn is_allowed(
  role: Role,
  make_edit: fn(edit State),
  before: State = sample_state(),
  now: Minute = 100,
  is_logged: Bool = true,
) -> Bool {
  var after = copy before, tx = saved_state.fake_tx("ann", Moment.from_seconds(now * 60), role.rank)
  make_edit(edit after)
  if is_logged { after.add_to_log(entry("new", "ann")) }
  saved_state.run_rules(before, after, edit tx)
  tx.broken_rule is none
}

test "only a lead can set someone else's name" {
  expect is_allowed(:waiting, db => db.names.put("ann", "Ann"))
  expect not is_allowed(:coordinator, db => db.names.put("bo", "Bo"))
  expect is_allowed(:lead, db => db.names.put("bo", "Bo"))
}

test "no invitation is kept whose sender isn't a lead" (role: Role, is_disabled: Bool) {
  expect not is_allowed(:lead, db => db.inviters.put("bo", "gone"))

  sender = members.Member { id: "lee", name: "lee", role: role.rank, disabled: is_disabled }
  expect is_lead(sender) == (role is :lead and not is_disabled)
}

test "only the coordinator or a lead changes a contact" (role: Role) {
  may = role is :coordinator | :lead
  expect is_allowed(role, db => db.put_contact(contact("new", 300))) == may
  expect is_allowed(role, db => db.put_contact(contact("coming", 205))) == may
  expect is_allowed(role, db => db.contacts.remove("coming")) == may
}

test "a contact that has begun stays as it was" {
  expect not is_allowed(:lead, db => db.put_contact(contact("new", 50)))
  expect not is_allowed(:lead, db => db.put_contact(contact("coming", 50)))
  expect not is_allowed(:lead, db => db.put_contact(contact("begun", 300)))
  expect not is_allowed(:lead, db => db.contacts.remove("begun"))
}

test "contacts never overlap" {
  expect not is_allowed(:lead, db => db.put_contact(contact("new", each(109, 191, 200, 209))))
}

test "the longest contact can't swallow a short one, from either side" {
  expect not is_allowed(:lead, db => db.put_contact(contact("new", 150, minutes: 180)))

  var db = State {}
  db.put_contact(contact("long", 1000, minutes: 180))
  clashing = [999, 1000, 1179, 1180].filter(
    it => db.clash_with(contact("short", it, minutes: 1)) is not none
  )
  expect clashing == [1000, 1179]
}

test "a row is saved under its own id" {
  expect not is_allowed(:lead, db => db.contacts.put("other", contact("new", 300)))
  expect not is_allowed(:lead, db => db.pictures.put("other", picture("new", 300, 1)))
}

test "only its desk or a lead changes a picture" (role: Role) {
  may = role is :farming | :lead
  expect is_allowed(role, db => db.put_picture(picture("new", 300, 1))) == may
  expect is_allowed(role, db => db.put_picture(picture("planned", 150, 1))) == may
  expect is_allowed(role, db => db.pictures.remove("planned")) == may

  moved = Picture { ..picture("planned", 150, 100), desk: :flood }
  expect is_allowed(role, db => db.put_picture(moved)) == (role is :lead)
}

test "the coordinator can bump a picture that's still to be taken, and no more" {
  bumped = Picture { ..picture("planned", 150, 100), placement: :bumped }
  expect is_allowed(:coordinator, db => db.put_picture(bumped))
  expect not is_allowed(:flood, db => db.put_picture(bumped))
  expect not is_allowed(:coordinator, db => db.put_picture(Picture { ..bumped, size: 1 }))

  too_late = Picture { ..picture("taken", 100, 250), placement: :bumped }
  expect not is_allowed(:coordinator, db => db.put_picture(too_late))
}

test "a picture that has been taken stays as it was" {
  expect not is_allowed(
    :lead,
    db => db.put_picture(picture(each("new", "planned", "taken"), 100, 1)),
  )
  expect not is_allowed(:lead, db => db.put_picture(picture("taken", 300, 1)))
  expect not is_allowed(:lead, db => db.pictures.remove("taken"))
}

test "only the coordinator or a lead changes the capacity" (role: Role) {
  expect is_allowed(role, db => db.set_capacity(100, 250)) == (role is :coordinator | :lead)
}

test "an earlier minute keeps its capacity" {
  expect not is_allowed(:lead, db => db.set_capacity(each(49, 50, 99), 400))
  expect not is_allowed(:lead, db => db.capacities.remove(50))
  expect not is_allowed(:lead, db => { db.first_capacity = 400 })
}

test "a capacity that was saved with no time stands for all time before the next" {
  var db = State { first_capacity: 200 }
  expect db.capacity() == 200
  db.set_capacity(100, 400)
  shown = db.capacities_between(Viewer { id: "ann", role: :observer, now: 100 }, 0, 200)
  expect [0, 99, 100].map(minute => shown.at(minute)) == [200, 200, 400]
}

test "the capacity that's set last holds, even if the clock has been put back" {
  var db = State {}
  db.set_capacity(200, 400)
  db.set_capacity(each(100, 200), 250)
  expect db.capacity() == 250 and db.capacities.size() == 1
}

test "the recorder is never overfilled" {
  expect is_allowed(:lead, db => db.put_picture(picture("new", 120, 50)))
  expect not is_allowed(:lead, db => db.put_picture(picture("new", 120, 50.1)))
  expect not is_allowed(:lead, db => db.set_capacity(100, 249.9))
  expect is_allowed(:lead, db => db.put_picture(picture("new", 300, 100)))
  expect not is_allowed(:lead, db => {
    db.put_picture(picture("new", 300, 100))
    db.contacts.remove("coming")
  })
}

test "every change to the plan is logged" {
  expect not is_allowed(:lead, db => db.pictures.remove("planned"), is_logged: false)
  expect not is_allowed(:lead, db => db.contacts.remove("coming"), is_logged: false)
  expect not is_allowed(:lead, db => db.set_capacity(100, 400), is_logged: false)
}

test "the log only grows, in the name of whoever acted" {
  expect not is_allowed(:lead, db => db.add_to_log(entry("forged", "bo")))
  expect not is_allowed(:lead, db => db.log.put("old", entry("old", "ann")))
  expect not is_allowed(:lead, db => db.log.remove("old"))
}

// ## Reports

fn unrecorded(shot: Picture) -> Picture { Picture { ..shot, placement: :not_recorded } }

// A contact ran from minute 20 to 30. Of the pictures since, one was bumped and one not recorded.
fn is_allowed_after_a_contact(now: Minute, role: Role, make_edit: fn(edit State)) -> Bool {
  var before = State {}
  before.put_contact(contact("past", 20))
  before.put_picture(picture("as it began", 20, 1))
  before.put_picture(picture("after", 21, 1))
  before.put_picture(unrecorded(picture("unrecorded", 22, 1)))
  before.put_picture(Picture { ..picture("bumped", 23, 1), placement: :bumped })
  is_allowed(role, make_edit, before: before, now: now)
}

test "only the coordinator or a lead reports" (role: Role) {
  expect is_allowed_after_a_contact(30, role, db => db.put_report(reported("past", 20, 0)))
    == (role is :coordinator | :lead)
}

test "a contact is reported from its end until seven days later" {
  allowed = [19, 29, 30, 10_110, 10_111].filter(
    now => is_allowed_after_a_contact(now, :lead, db => db.put_report(reported("past", 20, 0)))
  )
  expect allowed == [30, 10_110]
}

test "a report leaves the rest of its contact as it was, and is of no more than it could send" {
  report = reported("past", 20, 100)
  expect is_allowed_after_a_contact(40, :lead, db => db.put_report(report))
  for wrong in [
    Contact { ..report, station: "Troll" },
    Contact { ..report, starts: 21 },
    Contact { ..report, minutes: 11 },
    Contact { ..report, rate: 11 },
    reported("past", 20, 100.1),
    reported("new", 5, 0),
  ] {
    expect not is_allowed_after_a_contact(40, :lead, db => db.put_report(wrong))
  }
}

fn may_follow_a_report(shot: Picture) -> Bool {
  is_allowed_after_a_contact(40, :coordinator, db => {
    db.put_report(reported("past", 20, 0))
    db.put_picture(shot)
  })
}

test "only a report on an earlier contact leaves a picture not recorded, or puts it back" {
  for shot in [unrecorded(picture("after", 21, 1)), picture("unrecorded", 22, 1)] {
    expect may_follow_a_report(shot) and not may_follow_a_report(Picture { ..shot, size: 2 })
    expect not is_allowed_after_a_contact(40, :lead, db => db.put_picture(shot))
  }

  expect not may_follow_a_report(unrecorded(picture("as it began", 20, 1)))
  expect not may_follow_a_report(picture("bumped", 23, 1))
  expect not may_follow_a_report(Picture { ..picture("after", 21, 1), placement: :bumped })
}

test "the coordinator can't move a picture between bumped and not recorded" {
  expect not may_follow_a_report(Picture { ..picture("unrecorded", 22, 1), placement: :bumped })
  expect not may_follow_a_report(unrecorded(picture("bumped", 23, 1)))
}

// ## Reading part of the history

// Stretches a small plan out over days, and notes its empty minutes as a save after each picture
// would. The reports come once that's over.
fn lived_through(small: Plan) -> State {
  var db = State {}
  for it in small.contacts {
    db.put_contact(Contact {
      ..it,
      starts: it.starts * 30,
      minutes: it.minutes * 30,
      received: none,
    })
  }

  for it in small.pictures {
    db.put_picture(Picture { ..it, taken: it.taken * 30, size: it.size * 20 })
    db.note_empty_minutes(it.taken * 30)
  }

  for it in small.contacts {
    received = it.received else continue
    saved = db.contacts.get(it.id) else panic("it was saved")
    db.put_report(Contact { ..saved, received: Received(received * 30) })
    db.note_empty_minutes((small.pictures.last()?.taken else 0) * 30)
  }

  db
}

test "part of the history gives the same answers as all of it" (
  shots: List<(Gap, SmallSize)>,
  passes: List<(Gap, FewMinutes, SmallRate)>,
  reports: List<SmallReport?>,
) {
  db = lived_through(small_plan(shots, passes, reports: reports))
  whole = Plan(db.pictures.all().values(), db.contacts.all().values(), db.capacity())
  for turn in whole.queue() {
    taken = turn.picture.taken

    // The last of these is the end of the contact that finishes it, which has to list it too.
    for minute in [
      taken,
      turn.arrival?.minute else taken,
      turn.arrival?.contact.ends() else taken,
    ] {
      window = db.plan_covering(minute, minute)
      expect window.on_board(minute) == whole.on_board(minute)
      expect window.queue().any(it => it.picture == turn.picture and it.arrival == turn.arrival)
      expect db.plan_covering(minute, none).peak_from(minute) == whole.peak_from(minute)
    }
  }
}

test "a plan leaves out pictures that are long gone, unless the clock is put back" {
  var db = State {}
  db.put_contact(contact("x", 200))
  for it in [picture("old", 100, 100), picture("new", 1000, 1)] { db.put_picture(it) }
  db.note_empty_minutes(2000)
  expect db.plan_covering(2000, none).pictures.size == 1

  db.put_picture(picture("between", 500, 7))
  db.note_empty_minutes(400)
  expect db.plan_covering(2000, none).on_board(2000) == 8
}

test "history isn't skipped up to the middle of a reported contact" {
  var db = State {}
  db.put_contact(reported("x", 200, 30))
  for it in [picture("old", 100, 20), picture("new", 205, 25)] { db.put_picture(it) }
  db.note_empty_minutes(2000)
  expect db.plan_covering(2000, none).on_board(2000) == 15
}
