// Adding and updating many contacts at once, from a list that's pasted from a spreadsheet or a pass
// predictor. pasted_rows.stet reads it, matching.stet finds each row's contact, and
// list_checks.stet checks it.
import server/backend { Tx, User }
import ./activity
import ./ground
import ./impact { Delay }
import ./list_checks
import ./plan { Plan }
import ./state { State, Viewer }

// Returns the counts, as in "1 added, 2 updated, 0 unchanged". If any row is refused, none are
// saved.
export mutation save(
  user: User,
  edit db: State,
  edit tx: Tx,
  accepted: List<Delay>,
  pasted: Text,
) -> Text {
  claim before State.put_contacts(_, put) {
    any Plan.with_contacts(current, tried) returned proposed {
      tried == put
        and State.plan_from_today returned current
        and ground.make_way(proposed: proposed, accepted: accepted) returned _
    }
  }

  viewer = Viewer(user, tx.now)
  list = list_checks.checked(db, viewer, pasted, _ => tx.new_id())
  if list.changes_nothing() { return list.counts() }

  broken = ground.make_way(
    edit db,
    viewer,
    db.plan_from_today(viewer).with_contacts(list.contacts),
    accepted,
  )
  db.put_contacts(list.contacts)
  activity.record(edit db, edit tx, "pasted a list of contacts: {list.counts()}", broken: broken)
  list.counts()
}
