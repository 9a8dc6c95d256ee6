// The rules in NOTES.md, as the store holds them. The mutations refuse a bad call first, in better
// words, so these are for the day that one of them has a bug.
part of state

pub State is saved_state.Stored {
  keeps_members = true
  keeps_jobs = true
  staff_role = Role.lead.rank  // The lowest rank for an export that takes `Staff`.

  fn add_to_change(before: State, edit after: State, edit tx: Tx) {
    if not is_same_plan(before, after) { after.note_empty_minutes(utc.minute_of(tx.now)) }
  }

  // This runs after every change, and if a rule is broken, nothing is saved. A `proved require`
  // also has `stet prove` show that no mutation can break its rule.
  fn rules(before: State, after: State, edit tx: Tx) {
    // A new table won't compile until it's listed here, which is a reminder to give it rules.
    State {
      names,
      inviters,
      log,
      contacts: _,
      pictures: _,
      first_capacity: _,
      capacities: _,
      empty_minutes: _,
    } = after

    (role, now) = (roles.with_rank(tx.role), utc.minute_of(tx.now))
    is_unchanged = is_same_plan(before, after)

    has_room = is_unchanged or after.plan_covering(now, none).fits_from(now)
    tx.guard_rule("the recorder is never overfilled", has_room)

    is_own_name = names.all_changes(before.names, (id, _, _) => id == tx.user_id)
    tx.guard_rule("only a lead can set someone else's name", is_own_name or role is :lead)

    // This goes through them all, since `before` doesn't say whose account has changed.
    is_from_leads = inviters.all().values().all(id => is_lead(tx.members.get(id)))
    tx.guard_rule("an invitation ends when its sender stops being a lead", is_from_leads)

    is_own_desk = keeps_to_own_desk(before, after, role)
    kept_desks = tx.keeps_rule("only its desk or a lead changes a picture", is_own_desk)
    proved require kept_desks

    may_change = role.runs_the_ground() or is_same_ground(before, after)
    kept_ground = tx.keeps_rule("only the coordinator or a lead runs the ground", may_change)
    proved require kept_ground

    kept_past = tx.keeps_rule("only a report alters the past", keeps_the_past(before, after, now))
    proved require kept_past

    is_logged = is_unchanged or not log.all_changes(before.log, (_, _, _) => false)
    kept_logging = tx.keeps_rule("every change to the plan is logged", is_logged)
    proved require kept_logging

    is_honest = log.all_old_rows(before.log, _ => false)
      and log.all_new_values(before.log, entry => entry.actor_id, id => id == tx.user_id)
    kept_log = tx.keeps_rule("the log only grows, in the name of whoever acted", is_honest)
    proved require kept_log
  }

  // These run after every change too, and on all of the rows when a new release starts.
  fn invariants(before: State, after: State, edit checks: saved_state.Checks) {
    checks.guard_rule("a row is saved under its own id", keeps_ids(before, after))

    kept_apart = checks.keeps_rule("contacts never overlap", keeps_contacts_apart(before, after))
    proved require kept_apart

    // At a start `before` is empty. This then tests the same things, in a way that a proof follows.
    has_rows = before.contacts.size() > 0 or before.pictures.size() > 0
    checks.guard_rule("the saved rows are valid", has_rows or after.has_valid_rows())

    // The proof of a start needs the first of these as a step toward the second.
    proved require if before.is_valid() and checks.have_passed() {
      every id: Text {
        if after.contacts.row(id) is some(contact) { contact.id == id }
      }
    }

    proved require if before.is_valid() and checks.have_passed() { after.is_valid() }
  }
}

fn is_lead(account: members.Member?) -> Bool {
  account is some(member) and member.role == Role.lead.rank and not member.disabled
}

fn is_same_plan(before: State, after: State) -> Bool {
  is_same_ground(before, after) and after.pictures.all_changes(before.pictures, (_, _, _) => false)
}

fn is_same_ground(before: State, after: State) -> Bool {
  after.first_capacity == before.first_capacity
    and after.capacities.all_changes(before.capacities, (_, _, _) => false)
    and after.contacts.all_changes(before.contacts, (_, _, _) => false)
}

fn keeps_ids(before: State, after: State) -> Bool {
  after.contacts.all_changes(before.contacts, (id, _, row) => (row?.id else id) == id)
    and after.pictures.all_changes(before.pictures, (id, _, row) => (row?.id else id) == id)
}

fn keeps_contacts_apart(before: State, after: State) -> Bool {
  after.contacts.all_changes(before.contacts, (_, _, new_row) => {
    contact = new_row else return true
    after.clash_with(contact) is none
  })
}

// All that the coordinator may do to a picture is bump it, leave it not recorded, or put it back.
fn keeps_to_own_desk(before: State, after: State, role: Role) -> Bool {
  after.pictures.all_changes(before.pictures, (_, old_row, new_row) => {
    is_bump = is_move(old_row, new_row, :in_plan, :bumped)
    ((is_bump or is_move_by_report(old_row, new_row)) and role.runs_the_ground())
      or both_pass(old_row, new_row, it => role.plans_for(it.desk))
  })
}

// A picture that's out of the plan was never taken, so it can be planned again after its time. A
// capacity holds from the very minute when it's set.
fn keeps_the_past(before: State, after: State, now: Minute) -> Bool {
  after.contacts.all_changes(before.contacts, (_, old_row, new_row) => {
    both_pass(old_row, new_row, contact => contact.starts > now and contact.received is none)
      or is_report(old_row, new_row, now)
  })
    and after.pictures.all_changes(before.pictures, (_, old_row, new_row) => {
      both_pass(
        old_row,
        new_row,
        picture => picture.placement is not :in_plan or picture.taken > now,
      )
        or (is_move_by_report(old_row, new_row)
          and new_row is some(picture)
          and has_report_before(before, after, picture.taken))
    })
    and after.first_capacity == before.first_capacity
    and after.capacities.all_changes(before.capacities, (minute, _, _) => minute >= now)
}

// Only the report has changed, to an amount that the contact could send, within seven days of its
// end.
fn is_report(old_row: Contact?, new_row: Contact?, now: Minute) -> Bool {
  (some(was), some(contact)) = (old_row, new_row) else return false
  contact == Contact { ..was, received: contact.received, report_count: contact.report_count }
    and contact.received is some(amount)
    and amount <= was.rate * was.minutes
    and 0 <= now - was.ends() <= 7 * 24 * 60
}

// Whether this change reports on a contact that began before that minute.
fn has_report_before(before: State, after: State, minute: Minute) -> Bool {
  not after.contacts.all_changes(before.contacts, (_, _, row) => {
    not (row is some(contact) and contact.received is not none and contact.starts < minute)
  })
}

// A report can leave a picture not recorded, or put it back.
fn is_move_by_report(old_row: Picture?, new_row: Picture?) -> Bool {
  is_move(old_row, new_row, :in_plan, :not_recorded)
    or is_move(old_row, new_row, :not_recorded, :in_plan)
}

// The picture has gone from one placement to the other, and is otherwise as it was.
fn is_move(old_row: Picture?, new_row: Picture?, from: Placement, to: Placement) -> Bool {
  was = old_row else return false
  was.placement == from and new_row == Picture { ..was, placement: to }
}

// Tests a row as it was and as it is. It's none before it's added, and after it's removed.
fn both_pass<Row>(old_row: Row?, new_row: Row?, passes: fn(Row) -> Bool) -> Bool {
  if old_row is some(row) and not passes(row) { return false }
  if new_row is some(row) { passes(row) } else { true }
}
