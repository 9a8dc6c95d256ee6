// The pictures that the desks plan.
import calls
import server/backend { Tx, User }
import ../share/desks { Desk }
import ../share/utc { UtcTime }
import ./admission
import ./horizon
import ./rows { Picture, Title, Volume }
import ./state { State, Viewer }

// A picture as it's typed.
pub data PictureEntry { title: Title, desk: Desk, taken: UtcTime, size: Volume, promised: UtcTime }

// Mutations take effect one at a time, so the second of two planners is checked against a plan that
// has the first one's picture in it.
export mutation add(user: User, edit db: State, edit tx: Tx, entry: PictureEntry) -> Text {
  viewer = Viewer(user, tx.now)
  picture = checked(viewer, tx.new_id(), entry)
  admission.check_room(db.plan(viewer).with_picture(picture), picture, viewer.now)
  db.put_picture(picture)
  picture.id
}

// Returns the picture that this entry describes, if the viewer may plan it.
fn checked(viewer: Viewer, id: Str, entry: PictureEntry) -> Picture {
  PictureEntry { title, desk, size, .. } = entry
  (taken, promised) = (entry.taken.minute, entry.promised.minute)
  viewer.check_plans_for(desk)
  horizon.check_within(taken, viewer.now, "taken")
  if promised <= taken {
    fail calls.invalid("Promise it for a time after it's taken.", field: "promised")
  }

  horizon.check_within(promised, viewer.now, "promised")
  Picture { id, title, desk, planner_id: viewer.id, taken, size, promised }
}
