// Each picture's way to the ground, as the page shows it.
import fields
import server/backend { Now, User }
import ../share/desks { Desk }
import ../share/placements { Placement }
import ../share/sizes { Gigabytes }
import ../share/utc { Minute }
import ./account
import ./downlink { Arrival }
import ./rows { Picture }
import ./state { State, Viewer }

pub table Stage | label: Str {
  unplanned     | "Out of the plan"
  planned       | "Planned"
  on_board      | "On board"
  delivered     | "Delivered"
}

// The worst comes first, so that sorting by this brings trouble to the top.
pub table Standing | label: Str       | placement: Placement {
  not_recorded     | "Not recorded"   | :not_recorded
  bumped           | "Bumped"         | :bumped
  late             | "Late"           | :in_plan
  no_contact       | "No contact yet" | :in_plan
  on_time          | "On time"        | :in_plan
}

pub data Delivery {
  key id: Text,
  title: Text,
  desk: Desk,
  planner: Text,
  taken: Minute,
  size: Gigabytes,
  promised: Minute,
  arrives: Minute?,
  station: Text?,
  stage: Stage,
  standing: Standing,
}

pub Delivery is fields.Fields

pub fn Delivery.new(db: State, viewer: Viewer, picture: Picture, arrival: Arrival?) -> Delivery {
  Picture { id, title, desk, planner_id, taken, size, promised, .. } = picture
  Delivery {
    id,
    title,
    desk,
    planner: account.name_of(db, planner_id),
    taken,
    size,
    promised,
    arrives: arrival?.minute,
    station: arrival.map(it => Text(it.contact.station)),
    stage: stage_of(picture, arrival, viewer.now),
    standing: standing_of(picture, arrival),
  }
}

fn stage_of(picture: Picture, arrival: Arrival?, now: Minute) -> Stage {
  if not picture.is_in_plan() { return :unplanned }
  if now < picture.taken { return :planned }
  if downlink.is_down_by(arrival, now) { :delivered } else { :on_board }
}

fn standing_of(picture: Picture, arrival: Arrival?) -> Standing {
  claim result.placement == picture.placement

  if picture.placement is :not_recorded { return :not_recorded }
  if picture.placement is :bumped { return :bumped }
  arrives = arrival?.minute else return :no_contact
  if arrives <= picture.promised { :on_time } else { :late }
}

export query at_risk(user: User, db: State, now: Now) -> List<Delivery> {
  find_at_risk(db, Viewer(user, now))
}

// A planner's count is of their own desk's pictures, and anyone else's is of them all.
export query at_risk_count(user: User, db: State, now: Now) -> Int {
  viewer = Viewer(user, now)
  own_desks = viewer.desks()
  find_at_risk(db, viewer).count(picture => own_desks.is_empty() or own_desks.has(picture.desk))
}

fn find_at_risk(db: State, viewer: Viewer) -> List<Delivery> {
  out = db.pictures_out_of_plan(viewer).map(picture => Delivery(db, viewer, picture, none))
  queued =
    db.plan_from_today(viewer).queue().map(turn => Delivery(db, viewer, turn.picture, turn.arrival))
  out + queued.filter(it => it.standing is not :on_time and it.stage is not :delivered)
}
