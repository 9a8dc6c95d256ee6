// The rules in NOTES.md, as the store holds them. The mutations refuse a bad call first, in better
// words, so these are for the day that one of them has a bug.
part of state

fn name_rules(before: State, after: State, edit tx: Tx) {
  only_own_name = after.names.all_changes(before.names, (id, _, _) => id == tx.user_id)
  is_lead = tx.role >= Role.lead.rank
  tx.guard_rule("only a lead can set someone else's name", only_own_name or is_lead)
}

fn contact_rules(before: State, after: State, edit tx: Tx) {
  State { contacts, .. } = after

  may_change = roles.with_rank(tx.role).runs_the_ground()
  only_ground = contacts.all_changes(before.contacts, (_, _, _) => may_change)
  tx.guard_rule("only the coordinator or a lead changes a contact", only_ground)

  only_future = contacts.all_old_rows(before.contacts, contact => is_ahead(contact.starts, tx.now))
    and contacts.all_new_values(
      before.contacts,
      it => it.starts,
      starts => is_ahead(starts, tx.now),
    )
  tx.guard_rule("a contact that has begun stays as it was", only_future)

  are_apart = contacts.all_changes(before.contacts, (_, _, saved) => {
    contact = saved else return true
    after.clash_with(contact) is none
  })

  tx.guard_rule("contacts never overlap", are_apart)
}

fn is_ahead(minute: Minute, now: Moment) -> Bool { minute > utc.minute_of(now) }
