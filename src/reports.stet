// Reporting how much a contact's station really received, which is the only way to alter the past.
part of ground

// A report as it's typed. With `count`, a form can tell that someone else has reported meanwhile,
// whatever amount they left.
pub data ReportEntry { received: Received?, count: Int }

fn ReportEntry.new(contact: Contact) -> ReportEntry {
  ReportEntry { received: contact.received, count: contact.report_count }
}

// What the form for a report starts from.
pub data Reportable { contact: ContactEntry, entry: ReportEntry }

export query reportable(user: User, db: State, now: Now, id: Text) -> Reportable {
  saved = db.contact_to_report(Viewer(user, now), id)
  Reportable { contact: ContactEntry(saved), entry: ReportEntry(saved) }
}

fn forecast_report(db: State, viewer: Viewer, id: Str, received: Received) -> GroundForecast {
  saved = db.contact_to_report(viewer, id)
  current = db.plan_since(viewer, saved.starts)
  fitted = if received == saved.received {
    copy current
  } else {
    after_report(db, viewer, current, with_report(saved, received))
  }

  GroundForecast {
    chart: Chart.around(db, viewer, fitted, saved.starts, none),
    impact: Impact.between(db, current, fitted, viewer.now, none),
    put_back: returns_in(fitted).map(slip => impact.describe(db, slip)),
  }
}

export mutation report(
  user: User,
  edit db: State,
  edit tx: Tx,
  id: Text,
  accepted: List<Delay>,
  typed: Edit<ReportEntry>,
) -> ReportEntry {
  viewer = Viewer(user, tx.now)
  saved = db.contact_to_report(viewer, id)
  entry = typed.over(ReportEntry(saved), message: "Someone else has just reported on that contact.")
  received = entry.received
    else fail calls.invalid("Enter how much the station received.", field: "received")
  if received == saved.received { return ReportEntry(saved) }

  reported = with_report(saved, received)
  (broken, put_back) = take_report(edit db, viewer, reported, accepted)
  summary = activity.report_text(saved, received, put_back.map(slip => slip.picture))
  activity.record(edit db, edit tx, summary, broken: broken)
  ReportEntry(reported)
}

fn with_report(saved: Contact, received: Received) -> Contact {
  if received > saved.can_send() {
    most = gb(saved.can_send())
    fail calls.invalid("That contact could send no more than {most}.", field: "received")
  }

  Contact { ..saved, received, report_count: saved.report_count + 1 }
}

// Saves the report and what it does to each picture, if the viewer has accepted all of the harm.
// Returns the promises that it breaks, and the pictures that it puts back.
fn take_report(
  edit db: State,
  viewer: Viewer,
  reported: Contact,
  accepted: [Delay],
) -> (List<Delay>, List<Slip>) {
  current = db.plan_since(viewer, reported.starts)
  fitted = after_report(db, viewer, current, reported)
  found = slips.between_plans(current, fitted, viewer.now, none)
  broken = impact.accepted_harm(db, found, accepted)
  put_back = returns_in(fitted)

  bump_all(edit db, viewer, found)
  for slip in found.filter(it => it.becomes is :not_recorded) + put_back {
    db.turn_recorded(viewer, reported, slip.picture)
  }

  db.put_report(reported)
  (broken, put_back)
}

// Goes afresh through the pictures from after the contact began, including any that weren't
// recorded, and keeps those that find room.
fn after_report(db: State, viewer: Viewer, current: Plan, reported: Contact) -> Plan {
  (since, now) = (reported.starts, viewer.now)
  proposed = current.with_contact(reported).with_pictures(db.unrecorded_since(viewer, since))
  recorded = proposed.as_recorded(reported, now, db.capacities_between(viewer, since, now + 1))
  on_board = recorded.on_board(now)
  if on_board > recorded.capacity {
    fail calls.invalid(
      "The recorder would hold {gb(on_board)} now, which is more than its {gb(recorded.capacity)}. Raise its capacity first."
    )
  }

  recorded.without_overflow(now)
}

// The pictures that are saved as not recorded, but have found room, and when each arrives.
fn returns_in(fitted: Plan) -> List<Slip> {
  fitted.queue()
    .filter(turn => turn.picture.is_unrecorded)
    .map(turn => Slip { picture: turn.picture, was: :not_recorded, becomes: slips.fate_of(turn) })
}
