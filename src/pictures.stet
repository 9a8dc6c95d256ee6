// The pictures that the desks plan.
import calls { Edit, Seen }
import time
import server/backend { Now, Tx, User }
import ../share/desks { Desk }
import ../share/placements { Placed }
import ../share/sizes { Gigabytes }
import ../share/utc { Minute, UtcTime }
import ./activity { picture_text }
import ./admission { comes_as_expected }
import ./charts { Chart }
import ./horizon
import ./impact { Delay, Impact, harms_only }
import ./recorder_model { stays_within }
import ./rows { Picture, Title, Volume }
import ./slips { Fate, is_fate_in, misses_by_more }
import ./state { State, Viewer }

// A picture as it's typed.
pub data PictureEntry { title: Title, desk: Desk, taken: UtcTime, size: Volume, promised: UtcTime }

pub fn PictureEntry.new(picture: Picture) -> PictureEntry {
  Picture { title, desk, taken, size, promised, .. } = picture
  PictureEntry {
    title,
    desk,
    taken: UtcTime { minute: taken },
    size,
    promised: UtcTime { minute: promised },
  }
}

// What the form for a picture starts from. There's always at least one desk.
pub data Choices { desks: List<Desk>, suggested_time: UtcTime }

export query choices(user: User, now: Now, day: time.Date?) -> Choices {
  viewer = Viewer(user, now)
  if viewer.desks().is_empty() {
    fail calls.forbidden("Only a desk's planners can plan pictures.")
  }

  Choices { desks: viewer.desks(), suggested_time: horizon.suggestion(day, viewer.now) }
}

// As much of a picture as a forecast needs, so that a planner can see it before they promise
// anything.
pub data Sketch { desk: Desk, taken: UtcTime, size: Volume }

pub data Forecast {
  id: Text,  // the picture's, in the chart
  chart: Chart,
  no_room: Text?,  // why it would be refused
  least_free: Gigabytes,
  fate: Fate,
  station: Text?,
  impact: Impact,
}

// This sorts after every saved id, as the picture's own will when it's added.
const unsaved_id = "~"

// `saved_id` is that of the picture that the sketch would replace, if any.
export query forecast(
  user: User,
  db: State,
  now: Now,
  saved_id: Text?,
  sketch: Sketch?,
) -> Forecast? {
  viewer = Viewer(user, now)
  Sketch { desk, taken, size } = try sketch
  id = saved_id.map(it => db.picture_to_change(viewer, it).id) else unsaved_id
  viewer.check_plans_for(desk)
  horizon.check_within(taken.minute, viewer.now, "taken")

  (title, minute) = ("This picture", taken.minute)
  picture = Picture {
    id,
    title,
    desk,
    planner_id: viewer.id,
    taken: minute,
    size,
    promised: minute,
  }

  Forecast(db, viewer, picture)
}

fn Forecast.new(db: State, viewer: Viewer, picture: Picture) -> Forecast {
  current = db.plan_from_today(viewer)
  proposed = current.with_picture(picture)
  turn = proposed.turn_of(picture.id)
  arrival = turn.arrival
  Forecast {
    id: picture.id,
    chart: Chart.around(db, viewer, proposed, picture.taken, arrival?.minute),
    no_room: admission.why_no_room(proposed, picture, viewer.now),
    least_free: proposed.capacity - proposed.peak_from(picture.taken).on_board,
    fate: slips.fate_of(turn),
    station: arrival.map(it => Text(it.contact.station)),
    impact: Impact.between(db, current, proposed, viewer.now, picture.id),
  }
}

// `shown` is what the form said would become of the picture itself, if it had a forecast.
export mutation add(
  user: User,
  edit db: State,
  edit tx: Tx,
  accepted: List<Delay>,
  shown: Fate?,
  entry: PictureEntry,
) -> Text {
  claim before State.add_picture(_, added) {
    admit(picture: added, accepted: accepted, shown: shown) returned _
  }

  viewer = Viewer(user, tx.now)
  picture = checked(viewer, tx.new_id(), entry)
  broken = admit(db, viewer, picture, accepted, shown)
  db.add_picture(picture)
  activity.record(edit db, edit tx, "added {picture_text(picture)}", broken: broken)
  picture.id
}

export mutation change(
  user: User,
  edit db: State,
  edit tx: Tx,
  id: Text,
  accepted: List<Delay>,
  shown: Fate?,
  typed: Edit<PictureEntry>,
) -> PictureEntry {
  claim before State.put_picture(_, put) {
    admit(picture: put, accepted: accepted, shown: shown) returned _
  }

  // The log gets every promise that it breaks.
  claim before activity.record(_, _, _, logged) { admit returned logged }

  viewer = Viewer(user, tx.now)
  saved = db.picture_to_change(viewer, id)
  entry = typed.over(PictureEntry(saved))
  picture = Picture { ..checked(viewer, id, entry), planner_id: saved.planner_id }
  if picture == saved { return entry }

  broken = admit(db, viewer, picture, accepted, shown)
  db.put_picture(picture)
  summary = "changed {picture_text(saved)} to {picture_text(picture)}"
  activity.record(edit db, edit tx, summary, broken: broken)
  entry
}

// What someone has seen of a picture when they withdraw it.
pub type SeenPicture = Placed<PictureEntry>

fn as_seen(picture: Picture) -> SeenPicture {
  SeenPicture { entry: PictureEntry(picture), placement: picture.placement }
}

// A stale screen can always be told from what it saw. A picture's id and planner never change.
pub proof fn seeing_misses_no_change(was: Picture, now: Picture) {
  claim if as_seen(was) == as_seen(now) {
    now == Picture { ..was, id: now.id, planner_id: now.planner_id }
  }
}

export mutation withdraw(
  user: User,
  edit db: State,
  edit tx: Tx,
  id: Text,
  seen: Seen<SeenPicture>,
) {
  saved = db.picture_to_change(Viewer(user, tx.now), id)
  seen.check_unchanged(as_seen(saved))
  db.remove_picture(id)
  activity.record(edit db, edit tx, "withdrew {picture_text(saved)}")
}

// Fails unless the picture fits, and its planner has seen how late it would be and accepted each
// other promise that it breaks. Returns the promises to log as broken. Mutations take effect one at
// a time, so the second of two planners is checked against a plan that has the first one's picture
// in it.
fn admit(
  db: State,
  viewer: Viewer,
  picture: Picture,
  accepted: [Delay],
  shown: Fate?,
) -> List<Delay> {
  claim if succeeds and db.is_valid() {
    before = db.plan_from_today(viewer)
    after = before.with_picture(picture)
    harms_only(accepted, before, after, picture.id) and comes_as_expected(after, picture, shown)
  }

  // The picture itself is listed just if it now misses its promise, or misses it by more. It then
  // comes first, with what becomes of it.
  claim if succeeds and db.is_valid() {
    before = db.plan_from_today(viewer)
    after = before.with_picture(picture)
    if misses_by_more(picture, before, after) {
      result.first() is some(own)
        and own.id == picture.id
        and own.promised == picture.promised
        and is_fate_in(after, picture.id, own.becomes)
    } else {
      result.all(delay => delay.id != picture.id)
    }
  }

  // It refuses just what the forecast warns of.
  claim if Forecast(db, viewer, picture) returns foreseen {
    after = db.plan_from_today(viewer).with_picture(picture)
    fits = stays_within(after.pictures, after.links, viewer.now, after.capacity.units)
    fits == (foreseen.no_room is none)
      and succeeds
        == (fits
          and foreseen.impact.broken.all(it => accepted.has(it))
          and not foreseen.fate.is_unseen_miss(picture.promised, shown))
  }

  current = db.plan_from_today(viewer)
  proposed = current.with_picture(picture)
  admission.check_room(proposed, picture, viewer.now)
  broken = impact.accepted_harm(
    db,
    slips.between_plans(current, proposed, viewer.now, picture.id),
    accepted,
  )
  admission.check_own_promise(proposed, picture, shown)
  own = slips.of_changed(picture, current, proposed) else return broken
  [impact.describe(db, own)] + broken
}

// Returns the picture that this entry describes, if the viewer may plan it.
fn checked(viewer: Viewer, id: Str, entry: PictureEntry) -> Picture {
  PictureEntry { title, desk, size, .. } = entry
  (taken, promised) = (entry.taken.minute, entry.promised.minute)
  viewer.check_plans_for(desk)
  horizon.check_within(taken, viewer.now, "taken")
  if promised <= taken {
    fail calls.invalid("Promise it for a time after it's taken.", field: "promised")
  }

  horizon.check_within(promised, viewer.now, "promised")
  Picture { id, title, desk, planner_id: viewer.id, taken, size, promised }
}
