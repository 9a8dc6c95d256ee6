// The coordinator's changes that can take room away: to a contact, or to the recorder itself. A
// station can fail whatever the plan says, so these bump the pictures that no longer fit.
part reports

import calls { Edit, Seen }
import server/backend { Now, Tx, User }
import ../share/placements { Placement }
import ../share/sizes { gb }
import ../share/utc { Minute }
import ./activity { contact_text }
import ./charts { Chart }
import ./contacts { ContactEntry }
import ./impact { Delay, Impact, harms_only }
import ./pass_lists
import ./plan { Plan, Turn }
import ./recorder_model { level, stays_within }
import ./rows { Contact, Picture, Received, Volume }
import ./slips { Slip }
import ./state { State, Viewer }

export query contact(user: User, db: State, now: Now, id: Text) -> ContactEntry {
  ContactEntry(db.contact_to_change(Viewer(user, now), id))
}

export query capacity(user: User, db: State, now: Now) -> Volume {
  db.capacity_to_change(Viewer(user, now))
}

// A contact that's being added has no id yet.
pub type Proposal =
  | put(id: Text?, entry: ContactEntry)
  | cancel(id: Text)
  | paste(pasted: Text)
  | resize(capacity: Volume)
  | report(id: Text, received: Received)

// Only a report puts pictures back.
pub data GroundForecast { chart: Chart, impact: Impact, put_back: List<Delay> = [] }

export query forecast(user: User, db: State, now: Now, proposal: Proposal?) -> GroundForecast? {
  viewer = Viewer(user, now)
  viewer.check_runs_the_ground()
  current = db.plan_from_today(viewer)
  (proposed, minute) = match try proposal {
    :put(saved_id, entry) => {
      id = saved_id.map(it => db.contact_to_change(viewer, it).id) else ""
      (current.with_contact(contacts.checked(db, viewer, id, entry)), entry.starts.minute)
    }
    :cancel(id) => (current.without_contact(id), db.contact_to_change(viewer, id).starts)
    :paste(pasted) => {
      listed = pass_lists.checked(db, viewer, pasted, number => "row {number}").contacts
      (current.with_contacts(listed), listed[0].starts)
    }
    :resize(size) => (current.with_capacity(size), viewer.now)
    :report(id, received) => return forecast_report(db, viewer, id, received)
  }

  fitted = made_to_fit(proposed, viewer)
  GroundForecast {
    chart: Chart.around(db, viewer, fitted, minute, none),
    impact: Impact.between(db, current, fitted, viewer.now, none),
  }
}

export mutation change_contact(
  user: User,
  edit db: State,
  edit tx: Tx,
  id: Text,
  accepted: List<Delay>,
  typed: Edit<ContactEntry>,
) -> ContactEntry {
  claim before State.put_contact(_, put) {
    any Plan.with_contact(current, added) returned proposed {
      added == put
        and State.plan_from_today returned current
        and make_way(proposed: proposed, accepted: accepted) returned _
    }
  }

  viewer = Viewer(user, tx.now)
  saved = db.contact_to_change(viewer, id)
  entry = typed.over(ContactEntry(saved))
  changed = contacts.checked(db, viewer, id, entry)
  if changed == saved { return entry }

  broken = make_way(edit db, viewer, db.plan_from_today(viewer).with_contact(changed), accepted)
  db.put_contact(changed)
  summary = "changed {contact_text(saved)} to {contact_text(changed)}"
  activity.record(edit db, edit tx, summary, broken: broken)
  entry
}

export mutation cancel_contact(
  user: User,
  edit db: State,
  edit tx: Tx,
  id: Text,
  accepted: List<Delay>,
  seen: Seen<ContactEntry>,
) {
  claim before State.remove_contact(_, removed) {
    any Plan.without_contact(current, lost) returned proposed {
      lost == removed
        and State.plan_from_today returned current
        and make_way(proposed: proposed, accepted: accepted) returned _
    }
  }

  viewer = Viewer(user, tx.now)
  saved = db.contact_to_change(viewer, id)
  seen.check_unchanged(ContactEntry(saved))
  broken = make_way(edit db, viewer, db.plan_from_today(viewer).without_contact(id), accepted)
  db.remove_contact(id)
  activity.record(edit db, edit tx, "canceled {contact_text(saved)}", broken: broken)
}

export mutation resize(
  user: User,
  edit db: State,
  edit tx: Tx,
  accepted: List<Delay>,
  typed: Edit<Volume>,
) -> Volume {
  claim before State.set_capacity(_, _, saved) {
    any Plan.with_capacity(current, tried) returned proposed {
      tried == saved
        and State.plan_from_today returned current
        and make_way(proposed: proposed, accepted: accepted) returned _
    }
  }

  viewer = Viewer(user, tx.now)
  size = typed.over(db.capacity_to_change(viewer))
  broken = make_way(edit db, viewer, db.plan_from_today(viewer).with_capacity(size), accepted)
  db.set_capacity(viewer.now, size)
  activity.record(edit db, edit tx, "set the recorder's capacity to {gb(size)}", broken: broken)
  size
}

// Bumps the pictures that `proposed` has no room for, if the viewer has accepted all that it would
// do. Returns the promises that it breaks.
pub fn make_way(edit db: State, viewer: Viewer, proposed: Plan, accepted: [Delay]) -> List<Delay> {
  proved require if db.is_valid() { proposed.is_sound() }
  proved require proposed.pictures == db.plan_from_today(viewer).pictures
  claim if succeeds and (old db).is_valid() {
    (before, after) = ((old db).plan_from_today(viewer), proposed.without_overflow(viewer.now))
    harms_only(accepted, before, after, none) and bumps_the_rest(old db, db, before, after)
  }

  claim if succeeds { bumps_only_the_future(old db, db, viewer.now) }

  (current, fitted) = (db.plan_from_today(viewer), made_to_fit(proposed, viewer))
  found = slips.between_plans(current, fitted, viewer.now, none)
  broken = impact.accepted_harm(db, found, accepted)
  prove every id: Text {
    if db.is_valid() {
      found.any(it => it.picture.id == id and it.becomes is :bumped)
        == (current.has_picture(id) and not fitted.has_picture(id))
    }
  }

  bump_all(edit db, viewer, found)
  broken
}

// The saved pictures that `fitted` has lost are marked as bumped, and no other is touched.
spec fn bumps_the_rest(before: State, after: State, current: Plan, fitted: Plan) -> Bool {
  every id: Text {
    is_lost = current.has_picture(id) and not fitted.has_picture(id)
    after.saved_picture(id) == bumped_if(is_lost, before.saved_picture(id))
  }
}

spec fn bumped_if(is_lost: Bool, saved: Picture?) -> Picture? {
  if is_lost and saved is some(picture) { Picture { ..picture, placement: :bumped } } else { saved }
}

// This is for the proof that only a report alters the past.
spec fn bumps_only_the_future(before: State, after: State, now: Minute) -> Bool {
  every id: Text {
    after.saved_picture(id) == before.saved_picture(id)
      or (before.saved_picture(id) is some(saved)
        and saved.is_in_plan()
        and saved.taken > now
        and after.saved_picture(id) == bumped_if(true, saved))
  }
}

fn bump_all(edit db: State, viewer: Viewer, found: [Slip]) {
  claim every id: Text {
    is_lost = found.any(it => it.picture.id == id and it.becomes is :bumped)
    if succeeds {
      db.saved_picture(id) == bumped_if(is_lost, (old db).saved_picture(id))
    }
  }

  claim if succeeds { bumps_only_the_future(old db, db, viewer.now) }

  for i, slip in found {
    invariant every id: Text {
      is_lost = found[..i].any(it => it.picture.id == id and it.becomes is :bumped)
      db.saved_picture(id) == bumped_if(is_lost, (old db).saved_picture(id))
    }

    invariant bumps_only_the_future(old db, db, viewer.now)

    if slip.becomes is :bumped { db.bump(viewer, slip.picture.id) }
  }
}

fn made_to_fit(proposed: Plan, viewer: Viewer) -> Plan {
  claim succeeds
    == (level(proposed.pictures, proposed.links, viewer.now) <= proposed.capacity.units)
  claim if succeeds {
    stays_within(result.pictures, proposed.links, viewer.now, proposed.capacity.units)
  }

  on_board = proposed.on_board(viewer.now)
  if on_board > proposed.capacity {
    fail calls.invalid("The recorder holds {gb(on_board)} now, so it can't be smaller than that.")
  }

  proposed.without_overflow(viewer.now)
}
