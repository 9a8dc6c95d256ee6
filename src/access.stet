// Who may see and do what. The plan's tables are private, so queries and mutations get their rows
// from these functions, and don't test the caller themselves.
part of state

// A caller who has been given a role, and the minute of their call. Only this module can make one,
// so a query can't skip the check.
pub check Viewer { pub readonly id: Text, role: Role, pub readonly now: Minute }

pub fn Viewer.new(user: User, now: Now) -> Viewer {
  claim succeeds == any role: Role { role is not :waiting and role.rank == user.role }

  role = roles.with_rank(user.role)
  if role is :waiting {
    fail calls.forbidden("You've joined. The mission lead now has to give you a role.")
  }

  Viewer { id: user.id, role, now: utc.minute_of(now) }
}

// All of the future, and enough of the past for a chart that starts earlier today.
pub fn State.plan(self, viewer: Viewer) -> Plan {
  claim @is_source_of(result) and @is_all_in(result, viewer.now)
  claim if @is_valid() { result.is_sound() }

  @plan_covering(utc.start_of(utc.day_of(viewer.now)), none)
}

// The same, from an earlier day.
pub fn State.plan_since(self, _viewer: Viewer, first: Minute) -> Plan {
  claim @is_source_of(result) and @is_all_in(result, first)
  claim if @is_valid() { result.is_sound() }

  @plan_covering(utc.start_of(utc.day_of(first)), none)
}

pub fn State.plan_between(self, _viewer: Viewer, first: Minute, last: Minute) -> Plan {
  @plan_covering(first, last)
}

// Enough for the loads of the contacts that have ended since `first`. It has no future.
pub fn State.plan_until_now(self, viewer: Viewer, first: Minute) -> Plan {
  (start, end) = (@empty_minute_before(first), viewer.now)
  Plan(@pictures_from(start, end), @contacts_from(start, end), @capacity())
}

// ## Pictures

pub fn Viewer.desks(self) -> List<Desk> { Desk.all.filter(desk => @role.plans_for(desk)) }

pub fn Viewer.check_plans_for(self, desk: Desk) {
  if not @role.plans_for(desk) {
    fail calls.forbidden("Only the {desk.name} desk can plan {desk.name} pictures.")
  }
}

pub fn State.picture(self, _viewer: Viewer, id: Str) -> Picture {
  @pictures.get(id)
    else fail calls.not_found("That picture isn't in the plan. It may have been withdrawn.")
}

pub spec fn State.saved_picture(self, id: Str) -> Picture? { @pictures.row(id) }

pub fn State.bumped_pictures(self, _viewer: Viewer) -> List<Picture> {
  @pictures.all_by(it => it.bumped).values()
}

// The page asks this too, so that it offers only what the server would allow.
pub fn Viewer.why_not_change(self, picture: Picture) -> Text? {
  if not @role.plans_for(picture.desk) {
    return "Only the {picture.desk.name} desk can change that picture."
  }

  if picture.taken <= @now and not picture.is_bumped {
    return "That picture has already been taken."
  }

  none
}

pub fn State.picture_to_change(self, viewer: Viewer, id: Str) -> Picture {
  picture = @picture(viewer, id)
  if viewer.why_not_change(picture) is some(reason) { fail calls.forbidden(reason) }
  picture
}

pub fn State.add_picture(edit self, picture: Picture) { @pictures.insert(picture.id, picture) }
pub fn State.remove_picture(edit self, id: Str) { @pictures.remove(id) }
pub fn State.put_picture(edit self, picture: Picture) { @pictures.put(picture.id, picture) }

pub fn State.bump(edit self, viewer: Viewer, id: Str) {
  picture = @picture(viewer, id)
  if picture.taken <= viewer.now { panic("only a picture that's still to be taken is bumped") }
  @pictures.put(id, Picture { ..picture, is_bumped: true })
}

// ## Contacts and the recorder

pub fn Viewer.runs_the_ground(self) -> Bool { @role.runs_the_ground() }

pub fn Viewer.check_runs_the_ground(self) {
  if not @runs_the_ground() {
    fail calls.forbidden("Only the ground coordinator can change the contacts or the recorder.")
  }
}

pub fn State.clashing_contact(self, _viewer: Viewer, contact: Contact) -> Contact? {
  @clash_with(contact)
}

pub fn State.contact_to_change(self, viewer: Viewer, id: Str) -> Contact {
  viewer.check_runs_the_ground()
  contact = @contacts.get(id) else fail calls.not_found("That contact has been canceled.")

  // One that has a report can seem to be still to come, if the server's clock has been put back.
  if contact.starts <= viewer.now or contact.received is not none {
    fail calls.forbidden("That contact has already begun.")
  }

  contact
}

pub fn State.capacity_to_change(self, viewer: Viewer) -> Volume {
  viewer.check_runs_the_ground()
  @capacity()
}

// These are only right from `start` until `end`.
pub fn State.capacities_between(self, _viewer: Viewer, start: Minute, end: Minute) -> Capacities {
  earlier = @capacities.all().through(start).reversed().limit(1).values()
  during = @capacities.all().after(start).before(end)
  changes = during.map(row => (row.key(), Gigabytes(row.value())))
  Capacities { first: earlier.first() else @first_capacity, changes }
}

pub fn State.set_capacity(edit self, now: Minute, capacity: Volume) {
  // If the server's clock has been put back, this takes the place of any that seem to be later.
  for minute in @capacities.all().after(now).keys() { @capacities.remove(minute) }

  @capacities.put(now, capacity)
}

pub fn State.add_contact(edit self, contact: Contact) { @contacts.insert(contact.id, contact) }
pub fn State.remove_contact(edit self, id: Str) { @contacts.remove(id) }
pub fn State.put_contact(edit self, contact: Contact) { @contacts.put(contact.id, contact) }

// ## Reports

pub fn State.contact_to_report(self, viewer: Viewer, id: Str) -> Contact {
  viewer.check_runs_the_ground()
  contact = @contacts.get(id) else fail calls.not_found("That contact has been canceled.")
  if viewer.now < contact.ends() { fail calls.forbidden("That contact hasn't ended yet.") }
  if not contact.can_be_reported(viewer.now) {
    fail calls.forbidden(
      "That contact ended more than seven days ago, so it can't be reported now."
    )
  }

  contact
}

// The pictures that weren't recorded, from after this minute until now.
pub fn State.unrecorded_since(self, viewer: Viewer, minute: Minute) -> List<Picture> {
  bumped = @pictures.all_by(it => it.bumped).after(minute).through(viewer.now).values()
  bumped.filter(picture => picture.is_unrecorded)
}

// Leaves a picture not recorded, or puts it back if it wasn't.
pub fn State.turn_recorded(edit self, viewer: Viewer, reported: Contact, picture: Picture) {
  if @picture(viewer, picture.id) != picture
      or picture.is_bumped != picture.is_unrecorded
      or picture.taken <= reported.starts {
    panic("a report only turns a saved picture from after its contact began, and no bumped one")
  }

  is_out = not picture.is_unrecorded
  @pictures.put(picture.id, Picture { ..picture, is_bumped: is_out, is_unrecorded: is_out })
}

// Saves a report, which may mean that the recorder wasn't empty when it had seemed to be.
pub fn State.put_report(edit self, reported: Contact) {
  @contacts.put(reported.id, reported)
  @forget_empty_minutes_after(reported.starts)
}

// ## The log

pub fn State.newest_log_entries(
  self,
  _viewer: Viewer,
  cursor: Str,
  count: Int,
) -> store.Page<LogEntry> {
  @log.all().reversed().page(cursor, count, (_, entry) => some(copy entry))
}

pub fn State.add_to_log(edit self, entry: LogEntry) { @log.insert(entry.id, entry) }
