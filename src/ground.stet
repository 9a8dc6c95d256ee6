// The coordinator's changes that can take room away: to a contact, or to the recorder itself. A
// station can fail whatever the plan says, so these bump the pictures that no longer fit.
import calls { Edit, Seen }
import server/backend { Now, Tx, User }
import ../share/sizes { gb }
import ./activity { contact_text }
import ./charts { Chart }
import ./contacts { ContactEntry }
import ./impact { Delay, Impact }
import ./plan { Plan }
import ./rows { Picture, Volume }
import ./slips
import ./state { State, Viewer }

export query contact(user: User, db: State, now: Now, id: Text) -> ContactEntry {
  ContactEntry(db.contact_to_change(Viewer(user, now), id))
}

export query capacity(user: User, db: State, now: Now) -> Volume {
  db.capacity_to_change(Viewer(user, now))
}

// A contact that's being added has no id yet.
pub type Proposal =
  | put(id: Text?, entry: ContactEntry)
  | cancel(id: Text)
  | resize(capacity: Volume)

pub data GroundForecast { chart: Chart, impact: Impact }

export query forecast(user: User, db: State, now: Now, proposal: Proposal?) -> GroundForecast? {
  viewer = Viewer(user, now)
  viewer.check_runs_the_ground()
  current = db.plan(viewer)
  (proposed, minute) = match try proposal {
    :put(id, entry) =>
      (current.with_contact(contacts.checked(db, viewer, id else "", entry)), entry.starts.minute)
    :cancel(id) => (current.without_contact(id), db.contact_to_change(viewer, id).starts)
    :resize(size) => (current.with_capacity(size), viewer.now)
  }

  fitted = made_to_fit(proposed, viewer)
  GroundForecast {
    chart: Chart.around(fitted, minute, none, viewer.now),
    impact: Impact(db, slips.between(current.queue(), fitted.queue())),
  }
}

export mutation change_contact(
  user: User,
  edit db: State,
  edit tx: Tx,
  id: Text,
  accepted: List<Delay>,
  typed: Edit<ContactEntry>,
) -> ContactEntry {
  viewer = Viewer(user, tx.now)
  saved = db.contact_to_change(viewer, id)
  entry = typed.over(ContactEntry(saved))
  changed = contacts.checked(db, viewer, id, entry)
  if changed == saved { return entry }

  broken = make_way(edit db, viewer, db.plan(viewer).with_contact(changed), accepted)
  db.put_contact(changed)
  summary = "changed {contact_text(saved)} to {contact_text(changed)}"
  activity.record(edit db, edit tx, summary, broken: broken)
  entry
}

export mutation cancel_contact(
  user: User,
  edit db: State,
  edit tx: Tx,
  id: Text,
  accepted: List<Delay>,
  seen: Seen<ContactEntry>,
) {
  viewer = Viewer(user, tx.now)
  saved = db.contact_to_change(viewer, id)
  seen.check_unchanged(ContactEntry(saved))
  broken = make_way(edit db, viewer, db.plan(viewer).without_contact(id), accepted)
  db.remove_contact(id)
  activity.record(edit db, edit tx, "canceled {contact_text(saved)}", broken: broken)
}

export mutation resize(
  user: User,
  edit db: State,
  edit tx: Tx,
  accepted: List<Delay>,
  typed: Edit<Volume>,
) -> Volume {
  viewer = Viewer(user, tx.now)
  size = typed.over(db.capacity_to_change(viewer))
  broken = make_way(edit db, viewer, db.plan(viewer).with_capacity(size), accepted)
  db.set_capacity(size)
  activity.record(edit db, edit tx, "set the recorder's capacity to {gb(size)}", broken: broken)
  size
}

// Bumps the pictures that `proposed` has no room for, if the viewer has accepted all that it would
// do. Returns the promises that it breaks.
fn make_way(edit db: State, viewer: Viewer, proposed: Plan, accepted: [Delay]) -> List<Delay> {
  found = slips.between(db.plan(viewer).queue(), made_to_fit(proposed, viewer).queue())
  cost = Impact(db, found)
  cost.check_accepted(accepted)
  for slip in found.filter(it => it.becomes is :bumped) { db.bump(viewer, slip.picture.id) }
  cost.broken
}

fn made_to_fit(proposed: Plan, viewer: Viewer) -> Plan {
  on_board = proposed.on_board(viewer.now)
  if on_board > proposed.capacity {
    fail calls.invalid("The recorder holds {gb(on_board)} now, so it can't be smaller than that.")
  }

  proposed.without_overflow(viewer.now)
}
