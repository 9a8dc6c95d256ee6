// The rules in NOTES.md, as the store holds them. The mutations refuse a bad call first, in better
// words, so these are for the day that one of them has a bug.
part of state

fn name_rules(before: State, after: State, edit tx: Tx) {
  only_own_name = after.names.all_changes(before.names, (id, _, _) => id == tx.user_id)
  is_lead = tx.role >= Role.lead.rank
  tx.guard_rule("only a lead can set someone else's name", only_own_name or is_lead)
}

fn contact_rules(before: State, after: State, edit tx: Tx) {
  State { contacts, .. } = after

  may_change = roles.with_rank(tx.role).runs_the_ground()
  only_ground = contacts.all_changes(before.contacts, (_, _, _) => may_change)
  tx.guard_rule("only the coordinator or a lead changes a contact", only_ground)

  only_future = contacts.all_old_rows(before.contacts, contact => is_ahead(contact.starts, tx.now))
    and contacts.all_new_values(
      before.contacts,
      it => it.starts,
      starts => is_ahead(starts, tx.now),
    )
  tx.guard_rule("a contact that has begun stays as it was", only_future)

  are_apart = contacts.all_changes(before.contacts, (_, _, saved) => {
    contact = saved else return true
    after.clash_with(contact) is none
  })

  tx.guard_rule("contacts never overlap", are_apart)
}

fn picture_rules(before: State, after: State, edit tx: Tx) {
  State { pictures, .. } = after
  role = roles.with_rank(tx.role)

  only_own_desk = pictures.all_changes(before.pictures, (_, old_row, new_row) => {
    is_bump = old_row is some(picture) and new_row == Picture { ..picture, is_bumped: true }
    (is_bump and role.runs_the_ground()) or (is_theirs(old_row, role) and is_theirs(new_row, role))
  })

  tx.guard_rule("only its desk or a lead changes a picture", only_own_desk)

  only_future = pictures.all_old_rows(
    before.pictures,
    it => it.is_bumped or is_ahead(it.taken, tx.now),
  )
    and pictures.all_changes(before.pictures, (_, _, new_row) => {
      picture = new_row else return true
      is_ahead(picture.taken, tx.now)
    })

  tx.guard_rule("a picture that has been taken stays as it was", only_future)
}

fn is_theirs(row: Picture?, role: Role) -> Bool {
  picture = row else return true
  role.plans_for(picture.desk)
}

fn recorder_rules(before: State, after: State, edit tx: Tx) {
  is_same_size = after.capacity == before.capacity
  may_resize = roles.with_rank(tx.role).runs_the_ground()
  tx.guard_rule("only the coordinator or a lead changes the capacity", is_same_size or may_resize)

  now = utc.minute_of(tx.now)
  has_room = is_same_plan(before, after) or after.plan_covering(now, none).fits_from(now)
  tx.guard_rule("the recorder is never overfilled", has_room)
}

fn log_rules(before: State, after: State, edit tx: Tx) {
  State { log, .. } = after

  is_logged = is_same_plan(before, after) or log.size() > before.log.size()
  tx.guard_rule("every change to the plan is logged", is_logged)

  is_honest = log.all_old_rows(before.log, _ => false)
    and log.all_new_values(before.log, entry => entry.actor_id, id => id == tx.user_id)
  tx.guard_rule("the log only grows, in the name of whoever acted", is_honest)
}

fn is_same_plan(before: State, after: State) -> Bool {
  after.capacity == before.capacity
    and after.pictures.all_changes(before.pictures, (_, _, _) => false)
    and after.contacts.all_changes(before.contacts, (_, _, _) => false)
}

fn is_ahead(minute: Minute, now: Moment) -> Bool { minute > utc.minute_of(now) }
