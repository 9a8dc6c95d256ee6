// Reporting how much a contact's station really received, which is the only way to alter the past.
part of ground

// A report as it's typed. With `count`, a form can tell that someone else has reported meanwhile,
// whatever amount they left.
pub data ReportEntry { received: Received?, count: Int }

fn ReportEntry.new(contact: Contact) -> ReportEntry {
  ReportEntry { received: contact.received, count: contact.report_count }
}

// What the form for a report starts from.
pub data Reportable { contact: ContactEntry, entry: ReportEntry }

export query reportable(user: User, db: State, now: Now, id: Text) -> Reportable {
  saved = db.contact_to_report(Viewer(user, now), id)
  Reportable { contact: ContactEntry(saved), entry: ReportEntry(saved) }
}

// The plan as this amount would leave it. Saving the same amount again does nothing.
fn tried_report(
  db: State,
  viewer: Viewer,
  current: Plan,
  saved: Contact,
  received: Received,
) -> Plan {
  if received == saved.received { return copy current }
  after_report(db, viewer, current, with_report(saved, received))
}

export mutation report(
  user: User,
  edit db: State,
  edit tx: Tx,
  id: Text,
  accepted: List<Delay>,
  typed: Edit<ReportEntry>,
) -> ReportEntry {
  claim before take_report(_, _, _, ticked) { ticked == accepted }

  viewer = Viewer(user, tx.now)
  saved = db.contact_to_report(viewer, id)
  entry = typed.over(ReportEntry(saved), message: "Someone else has just reported on that contact.")
  received = entry.received
    else fail calls.invalid("Enter how much the station received.", field: "received")
  if received == saved.received { return ReportEntry(saved) }

  reported = with_report(saved, received)
  (broken, put_back) = take_report(edit db, viewer, reported, accepted)
  summary = activity.report_text(saved, received, put_back)
  activity.record(edit db, edit tx, summary, broken: broken)
  ReportEntry(reported)
}

fn with_report(saved: Contact, received: Received) -> Contact {
  if received > saved.can_send() {
    most = gb(saved.can_send())
    fail calls.invalid("That contact could send no more than {most}.", field: "received")
  }

  Contact { ..saved, received, report_count: saved.report_count + 1 }
}

// Saves the report and what it does to each picture, if the viewer has accepted all of the harm.
// Returns the promises that it breaks, and the pictures that it puts back.
fn take_report(
  edit db: State,
  viewer: Viewer,
  reported: Contact,
  accepted: [Delay],
) -> (List<Delay>, List<Picture>) {
  proved require db.has_time_for(reported)
  claim if succeeds and (old db).is_valid() {
    current = (old db).plan_from_day_of(viewer, reported.starts)
    after_report(old db, viewer, current, reported) returns fitted
      and harms_only(accepted, current, fitted, none)
      and saves_the_same(old db, db, current, fitted, viewer.now)
  }

  current = db.plan_from_day_of(viewer, reported.starts)
  fitted = after_report(db, viewer, current, reported)
  cost = accept_and_bump(edit db, viewer, current, fitted, accepted)
  put_back = put_back_in(fitted).map(turn => turn.picture)
  db.put_report(reported, lost: cost.not_recorded, put_back: put_back)
  (cost.broken, put_back)
}

// The saved pictures that `fitted` has lost are marked as bumped or as not recorded, those that it
// has gained are put back, and no other is touched.
spec fn saves_the_same(
  before: State,
  after: State,
  current: Plan,
  fitted: Plan,
  now: Minute,
) -> Bool {
  every id: Text {
    (was_in, is_in) = (current.has_picture(id), fitted.has_picture(id))
    if was_in != is_in {
      before.saved_picture(id) is some(was)
        and after.saved_picture(id) == Picture { ..was, placement: placement_of(was, is_in, now) }
    } else {
      after.saved_picture(id) == before.saved_picture(id)
    }
  }
}

spec fn placement_of(picture: Picture, is_in: Bool, now: Minute) -> Placement {
  if is_in { :in_plan } else if picture.taken <= now { :not_recorded } else { :bumped }
}

// Goes afresh through the pictures from after the contact began, including any that weren't
// recorded, and keeps those that find room.
fn after_report(db: State, viewer: Viewer, current: Plan, reported: Contact) -> Plan {
  claim if succeeds {
    result.contacts.has(reported)
      and result.capacity == current.capacity
      and stays_within(result.pictures, result.links, viewer.now, result.capacity.units)
  }

  claim if succeeds
      and db.is_valid()
      and db.has_time_for(reported)
      and db.is_source_of(current)
      and current.is_sound() {
    result.is_sound()
  }

  claim if succeeds {
    every picture in result.pictures {
      current.pictures.has(picture)
        or (picture.placement is :not_recorded and any id: Text { db.saved_picture(id) == picture })
    }
  }

  // What was taken by the time that the contact began stays as it was.
  claim every picture in current.pictures {
    if succeeds and picture.taken <= min(reported.starts, viewer.now) {
      result.pictures.has(picture)
    }
  }

  (since, now) = (reported.starts, viewer.now)
  proposed = current.with_contact(reported).with_pictures(db.unrecorded_since(viewer, since))
  recorded = proposed.as_recorded(reported, now, db.capacities_between(viewer, since, now + 1))
  on_board = recorded.on_board(now)
  if on_board > recorded.capacity {
    fail calls.invalid(
      "The recorder would hold {gb(on_board)} now, which is more than its {gb(recorded.capacity)}. Raise its capacity first."
    )
  }

  recorded.without_overflow(now)
}

// The turns of the pictures that are saved as not recorded, but have found room.
fn put_back_in(fitted: Plan) -> List<Turn> {
  claim every id: Text {
    result.any(it => it.picture.id == id)
      == fitted.pictures.any(it => it.id == id and it.placement is :not_recorded)
  }

  // Every forecast asks, and few have any, so this saves working out the queue.
  if fitted.pictures.all(it => it.is_in_plan()) { return [] }
  fitted.queue().filter(turn => turn.picture.placement is :not_recorded)
}
