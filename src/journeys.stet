// One picture's way to the ground, contact by contact.
import server/backend { Now, User }
import ../share/sizes { Gigabytes }
import ../share/utc { Minute }
import ./charts { Chart }
import ./deliveries { Delivery }
import ./pictures { PictureEntry }
import ./plan { Plan, Turn }
import ./recorder_model { sent_in }
import ./rows { Contact }
import ./state { State, Viewer }

// The part of a picture that one contact sends.
pub data Leg { key id: Text, station: Text, starts: Minute, ends: Minute, amount: Gigabytes }

pub data Journey {
  picture: Delivery,
  entry: PictureEntry,
  may_change: Bool,
  queued_behind: Gigabytes,  // what's already on board when it's taken
  legs: List<Leg>,
  chart: Chart,
}

export query one(user: User, db: State, now: Now, id: Text) -> Journey {
  viewer = Viewer(user, now)
  picture = db.picture(viewer, id)
  (first, last) = charts.reach_around(picture.taken)
  current = db.plan_only_between(viewer, first, last)

  // A picture that's out of the plan has no turn.
  turn = current.queue().first_where(it => it.picture.id == id)
  Journey {
    picture: Delivery(db, viewer, picture, turn?.arrival),
    entry: PictureEntry(picture),
    may_change: viewer.why_not_change(picture) is none,
    queued_behind: turn.map(it => it.first_mark - current.mark_at(picture.taken)) else 0,
    legs: turn.map(it => legs_of(it, current)) else [],
    chart: Chart.around(db, viewer, current, picture.taken, turn?.arrival?.minute),
  }
}

fn legs_of(turn: Turn, current: Plan) -> List<Leg> {
  claim every i in 0..current.pictures.size {
    if current.is_sound() and current.has_marks_of(i, turn) { are_legs_of(current, i, result) }
  }

  current.contacts.map(contact => leg_in(contact, turn, current)).filter(leg => leg.amount > 0)
}

fn leg_in(contact: Contact, turn: Turn, current: Plan) -> Leg {
  claim every i in 0..current.pictures.size {
    if current.is_sound() and current.contacts.has(contact) and current.has_marks_of(i, turn) {
      is_leg_of(current, i, contact, result)
    }
  }

  Contact { id, station, starts, .. } = contact
  ends = contact.ends()
  amount = current.amount_sent(turn, contact, current.mark_at(starts), current.mark_at(ends))
  Leg { id, station, starts, ends, amount }
}

// There's one leg for each contact that sends some of the picture, and it says how much.
spec fn are_legs_of(plan: Plan, i: Int, legs: [Leg]) -> Bool {
  require 0 <= i < plan.pictures.size

  has_no_other = every leg in legs {
    leg.amount > 0 and any contact in plan.contacts { is_leg_of(plan, i, contact, leg) }
  }

  misses_none = every contact in plan.contacts {
    if sent_in(plan.pictures, plan.links, i, contact) > 0 { legs.any(leg => leg.id == contact.id) }
  }

  has_no_other and misses_none and legs.all_distinct(leg => leg.id)
}

spec fn is_leg_of(plan: Plan, i: Int, contact: Contact, leg: Leg) -> Bool {
  require 0 <= i < plan.pictures.size

  leg.id == contact.id
    and leg.station == contact.station
    and leg.starts == contact.starts
    and leg.ends == contact.starts + contact.minutes
    and leg.amount.units == sent_in(plan.pictures, plan.links, i, contact)
}
