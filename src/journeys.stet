// One picture's way to the ground, contact by contact.
import server/backend { Now, User }
import ../share/sizes { Gigabytes }
import ../share/utc { Minute, minutes_per_day }
import ./charts { Chart }
import ./deliveries { Delivery }
import ./downlink { mark_at }
import ./pictures { PictureEntry }
import ./plan { Plan, Turn }
import ./state { State, Viewer }

// The part of a picture that one contact sends.
pub data Leg { key id: Text, station: Text, starts: Minute, ends: Minute, amount: Gigabytes }

pub data Journey {
  picture: Delivery,
  entry: PictureEntry,
  may_change: Bool,
  queued_behind: Gigabytes,  // what's already on board when it's taken
  legs: List<Leg>,
  chart: Chart,
}

export query one(user: User, db: State, now: Now, id: Text) -> Journey {
  viewer = Viewer(user, now)
  picture = db.picture(viewer, id)
  current =
    db.plan_between(viewer, picture.taken - minutes_per_day, picture.taken + 2 * minutes_per_day)

  // A bumped picture has no turn.
  turn = current.queue().first_where(it => it.picture.id == id)
  Journey {
    picture: Delivery(db, viewer, picture, turn?.arrival),
    entry: PictureEntry(picture),
    may_change: viewer.why_not_change(picture) is none,
    queued_behind: turn.map(it => it.first_mark - mark_at(current.contacts, picture.taken)) else 0,
    legs: turn.map(it => legs_of(it, current)) else [],
    chart: Chart.around(current, picture.taken, turn?.arrival?.minute, viewer.now),
  }
}

fn legs_of(turn: Turn, current: Plan) -> List<Leg> {
  legs = current.contacts.map(contact => {
    first_mark = mark_at(current.contacts, contact.starts)
    amount = turn.sent_between(first_mark, first_mark + contact.can_send())
    Leg {
      id: contact.id,
      station: contact.station,
      starts: contact.starts,
      ends: contact.ends(),
      amount,
    }
  })

  legs.filter(leg => leg.amount > 0)
}
