// The coordinator's changes. This forecasts all of them: adding, changing or canceling a contact,
// pasting a list, setting the capacity, and reporting. It saves those that can take room away,
// apart from a list, which pass_lists.stet saves. A station can fail whatever the plan says, so
// such a change bumps the pictures that no longer fit.
part reports

import calls { Edit, Seen }
import server/backend { Now, Tx, User }
import ../share/placements { Placement }
import ../share/sizes { gb }
import ../share/utc { Minute }
import ./activity { contact_text }
import ./charts { Chart }
import ./contacts { ContactEntry }
import ./impact { Delay, Impact, harms_only }
import ./list_checks
import ./plan { Plan, Turn }
import ./recorder_model { level, stays_within }
import ./rows { Contact, Picture, Received, Volume }
import ./slips { Slip }
import ./state { State, Viewer }

export query contact(user: User, db: State, now: Now, id: Text) -> ContactEntry {
  ContactEntry(db.contact_to_change(Viewer(user, now), id))
}

export query capacity(user: User, db: State, now: Now) -> Volume {
  db.capacity_to_change(Viewer(user, now))
}

// A contact that's being added has no id yet.
pub type Proposal =
  | put(id: Text?, entry: ContactEntry)
  | cancel(id: Text)
  | paste(pasted: Text)
  | resize(capacity: Volume)
  | report(id: Text, received: Received)

// Only a report puts pictures back.
pub data GroundForecast { chart: Chart, impact: Impact, put_back: List<Delay> = [] }

export query forecast(user: User, db: State, now: Now, proposal: Proposal?) -> GroundForecast? {
  viewer = Viewer(user, now)
  viewer.check_runs_the_ground()
  change = try proposal
  current = db.plan_from_day_of(viewer, first_minute_changed(db, viewer, change))
  (fitted, minute) = tried_on(current, db, viewer, change)
  GroundForecast {
    chart: Chart.around(db, viewer, fitted, minute, none),
    impact: Impact.between(db, current, fitted, viewer.now, none),
    put_back: put_back_in(fitted).map(turn => impact.describe_put_back(db, turn)),
  }
}

// Only a report reaches into the past.
fn first_minute_changed(db: State, viewer: Viewer, change: Proposal) -> Minute {
  if change is :report(id, _) { db.contact_to_report(viewer, id).starts } else { viewer.now }
}

// Returns the plan as the change would leave it, and the minute to draw its chart around.
fn tried_on(current: Plan, db: State, viewer: Viewer, change: Proposal) -> (Plan, Minute) {
  match change {
    :put(saved_id, entry) => {
      id = saved_id.map(it => db.contact_to_change(viewer, it).id) else ""
      put = contacts.checked(db, viewer, id, entry)
      (made_to_fit(current.with_contact(put), viewer), put.starts)
    }
    :cancel(id) => {
      saved = db.contact_to_change(viewer, id)
      (made_to_fit(current.without_contact(id), viewer), saved.starts)
    }
    :paste(pasted) => {
      listed = list_checks.checked(db, viewer, pasted, number => "row {number}").contacts
      (made_to_fit(current.with_contacts(listed), viewer), listed[0].starts)
    }
    :resize(size) => (made_to_fit(current.with_capacity(size), viewer), viewer.now)
    :report(id, received) => {
      saved = db.contact_to_report(viewer, id)
      (tried_report(db, viewer, current, saved, received), saved.starts)
    }
  }
}

export mutation change_contact(
  user: User,
  edit db: State,
  edit tx: Tx,
  id: Text,
  accepted: List<Delay>,
  typed: Edit<ContactEntry>,
) -> ContactEntry {
  claim before State.put_contact(_, put) {
    any Plan.with_contact(current, added) returned proposed {
      added == put
        and State.plan_from_today returned current
        and make_way(proposed: proposed, accepted: accepted) returned _
    }
  }

  viewer = Viewer(user, tx.now)
  saved = db.contact_to_change(viewer, id)
  entry = typed.over(ContactEntry(saved))
  changed = contacts.checked(db, viewer, id, entry)
  if changed == saved { return entry }

  broken = make_way(edit db, viewer, db.plan_from_today(viewer).with_contact(changed), accepted)
  db.put_contact(changed)
  summary = "changed {contact_text(saved)} to {contact_text(changed)}"
  activity.record(edit db, edit tx, summary, broken: broken)
  entry
}

export mutation cancel_contact(
  user: User,
  edit db: State,
  edit tx: Tx,
  id: Text,
  accepted: List<Delay>,
  seen: Seen<ContactEntry>,
) {
  claim before State.remove_contact(_, removed) {
    any Plan.without_contact(current, lost) returned proposed {
      lost == removed
        and State.plan_from_today returned current
        and make_way(proposed: proposed, accepted: accepted) returned _
    }
  }

  viewer = Viewer(user, tx.now)
  saved = db.contact_to_change(viewer, id)
  seen.check_unchanged(ContactEntry(saved))
  broken = make_way(edit db, viewer, db.plan_from_today(viewer).without_contact(id), accepted)
  db.remove_contact(id)
  activity.record(edit db, edit tx, "canceled {contact_text(saved)}", broken: broken)
}

export mutation resize(
  user: User,
  edit db: State,
  edit tx: Tx,
  accepted: List<Delay>,
  typed: Edit<Volume>,
) -> Volume {
  claim before State.set_capacity(_, _, saved) {
    any Plan.with_capacity(current, tried) returned proposed {
      tried == saved
        and State.plan_from_today returned current
        and make_way(proposed: proposed, accepted: accepted) returned _
    }
  }

  viewer = Viewer(user, tx.now)
  size = typed.over(db.capacity_to_change(viewer))
  broken = make_way(edit db, viewer, db.plan_from_today(viewer).with_capacity(size), accepted)
  db.set_capacity(viewer.now, size)
  activity.record(edit db, edit tx, "set the recorder's capacity to {gb(size)}", broken: broken)
  size
}

// Bumps the pictures that `proposed` has no room for, if the viewer has accepted all that it would
// do. Returns the promises that it breaks.
pub fn make_way(edit db: State, viewer: Viewer, proposed: Plan, accepted: [Delay]) -> List<Delay> {
  proved require if db.is_valid() { proposed.is_sound() }
  proved require proposed.pictures == db.plan_from_today(viewer).pictures
  claim if succeeds and (old db).is_valid() {
    (before, after) = ((old db).plan_from_today(viewer), proposed.without_overflow(viewer.now))
    harms_only(accepted, before, after, none) and bumps_the_rest(old db, db, before, after)
  }

  claim if succeeds { bumps_only_the_future(old db, db, viewer.now) }

  (current, fitted) = (db.plan_from_today(viewer), made_to_fit(proposed, viewer))
  accept_and_bump(edit db, viewer, current, fitted, accepted).broken
}

// What going from one plan to another costs. Only a report leaves a picture not recorded.
data Cost { broken: List<Delay>, not_recorded: List<Picture> }

// Fails unless the viewer has accepted all the harm of going from `current` to `fitted`. Then it
// bumps each picture that has lost its room and is still to be taken.
fn accept_and_bump(
  edit db: State,
  viewer: Viewer,
  current: Plan,
  fitted: Plan,
  accepted: [Delay],
) -> Cost {
  spec is_sound = (old db).is_valid()
    and (old db).is_source_of(current)
    and current.is_sound()
    and fitted.is_sound()
  claim if succeeds and is_sound { harms_only(accepted, current, fitted, none) }
  claim every id: Text {
    saved = (old db).saved_picture(id)
    is_lost = current.has_picture(id) and not fitted.has_picture(id)
    is_past = saved is some(it) and it.taken <= viewer.now
    if succeeds and is_sound {
      db.saved_picture(id) == bumped_if(is_lost and not is_past, saved)
        and result.not_recorded.any(it => it.id == id) == (is_lost and is_past)
    }
  }

  claim if succeeds { bumps_only_the_future(old db, db, viewer.now) }

  found = slips.between_plans(current, fitted, viewer.now, none)
  broken = impact.accepted_harm(db, found, accepted)
  bump_all(edit db, viewer, found)
  not_recorded = found.filter(it => it.becomes is :not_recorded).map(slip => slip.picture)
  Cost { broken, not_recorded }
}

// The saved pictures that `fitted` has lost are marked as bumped, and no other is touched.
spec fn bumps_the_rest(before: State, after: State, current: Plan, fitted: Plan) -> Bool {
  every id: Text {
    is_lost = current.has_picture(id) and not fitted.has_picture(id)
    after.saved_picture(id) == bumped_if(is_lost, before.saved_picture(id))
  }
}

spec fn bumped_if(is_lost: Bool, saved: Picture?) -> Picture? {
  if is_lost and saved is some(picture) { Picture { ..picture, placement: :bumped } } else { saved }
}

// This is for the proof that only a report alters the past.
spec fn bumps_only_the_future(before: State, after: State, now: Minute) -> Bool {
  every id: Text {
    after.saved_picture(id) == before.saved_picture(id)
      or (before.saved_picture(id) is some(saved)
        and saved.placement is :in_plan
        and saved.taken > now
        and after.saved_picture(id) == bumped_if(true, saved))
  }
}

fn bump_all(edit db: State, viewer: Viewer, found: [Slip]) {
  claim every id: Text {
    is_lost = found.any(it => it.picture.id == id and it.becomes is :bumped)
    if succeeds {
      db.saved_picture(id) == bumped_if(is_lost, (old db).saved_picture(id))
    }
  }

  claim if succeeds { bumps_only_the_future(old db, db, viewer.now) }

  for i, slip in found {
    invariant every id: Text {
      is_lost = found[..i].any(it => it.picture.id == id and it.becomes is :bumped)
      db.saved_picture(id) == bumped_if(is_lost, (old db).saved_picture(id))
    }

    invariant bumps_only_the_future(old db, db, viewer.now)

    if slip.becomes is :bumped { db.bump(viewer, slip.picture.id) }
  }
}

fn made_to_fit(proposed: Plan, viewer: Viewer) -> Plan {
  claim succeeds
    == (level(proposed.pictures, proposed.links, viewer.now) <= proposed.capacity.units)
  claim if succeeds {
    stays_within(result.pictures, proposed.links, viewer.now, proposed.capacity.units)
  }

  on_board = proposed.on_board(viewer.now)
  if on_board > proposed.capacity {
    fail calls.invalid("The recorder holds {gb(on_board)} now, so it can't be smaller than that.")
  }

  proposed.without_overflow(viewer.now)
}
