// The pictures that the desks plan.
import calls
import server/backend { Tx, User }
import ../share/desks { Desk }
import ../share/utc { UtcTime }
import ./admission
import ./horizon
import ./impact { Delay, Impact }
import ./rows { Picture, Title, Volume }
import ./slips
import ./state { State, Viewer }

// A picture as it's typed.
pub data PictureEntry { title: Title, desk: Desk, taken: UtcTime, size: Volume, promised: UtcTime }

// Mutations take effect one at a time, so the second of two planners is checked against a plan that
// has the first one's picture in it.
export mutation add(
  user: User,
  edit db: State,
  edit tx: Tx,
  accepted: List<Delay>,
  entry: PictureEntry,
) -> Text {
  viewer = Viewer(user, tx.now)
  picture = checked(viewer, tx.new_id(), entry)
  current = db.plan(viewer)
  proposed = current.with_picture(picture)
  admission.check_room(proposed, picture, viewer.now)
  Impact(db, slips.between(current.queue(), proposed.queue())).check_accepted(accepted)
  db.put_picture(picture)
  picture.id
}

// Returns the picture that this entry describes, if the viewer may plan it.
fn checked(viewer: Viewer, id: Str, entry: PictureEntry) -> Picture {
  PictureEntry { title, desk, size, .. } = entry
  (taken, promised) = (entry.taken.minute, entry.promised.minute)
  viewer.check_plans_for(desk)
  horizon.check_within(taken, viewer.now, "taken")
  if promised <= taken {
    fail calls.invalid("Promise it for a time after it's taken.", field: "promised")
  }

  horizon.check_within(promised, viewer.now, "promised")
  Picture { id, title, desk, planner_id: viewer.id, taken, size, promised }
}
