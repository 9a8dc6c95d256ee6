// Who may see and do what. The plan's tables are private, so queries and mutations get their rows
// from these functions, or a whole plan from history.stet, and don't test the caller themselves.
part of state

// A caller who has been given a role, and the minute of their call. Only this module can make one,
// so a query can't skip the check.
pub check Viewer { pub readonly id: Text, role: Role, pub readonly now: Minute }

pub fn Viewer.new(user: User, now: Now) -> Viewer {
  claim succeeds == any role: Role { role is not :waiting and role.rank == user.role }

  role = roles.with_rank(user.role)
  if role is :waiting {
    fail calls.forbidden("You've joined. The mission lead now has to give you a role.")
  }

  Viewer { id: user.id, role, now: utc.minute_of(now) }
}

// ## Pictures

pub fn Viewer.desks(self) -> List<Desk> { Desk.all.filter(desk => @role.plans_for(desk)) }

pub fn Viewer.check_plans_for(self, desk: Desk) {
  if not @role.plans_for(desk) {
    fail calls.forbidden("Only the {desk.name} desk can plan {desk.name} pictures.")
  }
}

pub fn State.picture(self, _viewer: Viewer, id: Str) -> Picture {
  @pictures.get(id)
    else fail calls.not_found("That picture isn't in the plan. It may have been withdrawn.")
}

pub spec fn State.saved_picture(self, id: Str) -> Picture? { @pictures.row(id) }

// Those that are bumped, and those that are not recorded.
pub fn State.pictures_out_of_plan(self, _viewer: Viewer) -> List<Picture> {
  @pictures.all_by(it => it.out_of_plan).values()
}

// The page asks this too, so that it offers only what the server would allow.
pub fn Viewer.why_not_change(self, picture: Picture) -> Text? {
  if not @role.plans_for(picture.desk) {
    return "Only the {picture.desk.name} desk can change that picture."
  }

  if picture.taken <= @now and picture.is_in_plan() {
    return "That picture has already been taken."
  }

  none
}

pub fn State.picture_to_change(self, viewer: Viewer, id: Str) -> Picture {
  picture = @picture(viewer, id)
  if viewer.why_not_change(picture) is some(reason) { fail calls.forbidden(reason) }
  picture
}

pub fn State.add_picture(edit self, picture: Picture) { @pictures.insert(picture.id, picture) }
pub fn State.remove_picture(edit self, id: Str) { @pictures.remove(id) }
pub fn State.put_picture(edit self, picture: Picture) { @pictures.put(picture.id, picture) }

pub fn State.bump(edit self, viewer: Viewer, id: Str) {
  picture = @picture(viewer, id)
  if picture.taken <= viewer.now or not picture.is_in_plan() {
    panic("only a picture that's in the plan and still to be taken is bumped")
  }

  @pictures.put(id, Picture { ..picture, placement: :bumped })
}

// ## Contacts and the recorder

pub fn Viewer.runs_the_ground(self) -> Bool { @role.runs_the_ground() }

pub fn Viewer.check_runs_the_ground(self) {
  if not @runs_the_ground() {
    fail calls.forbidden("Only the ground coordinator can change the contacts or the recorder.")
  }
}

pub fn State.clashing_contact(self, _viewer: Viewer, contact: Contact) -> Contact? {
  @clash_with(contact)
}

pub spec fn State.saved_contact(self, id: Str) -> Contact? { @contacts.row(id) }

pub fn State.has_contact(self, _viewer: Viewer, id: Str) -> Bool { @contacts.has(id) }

// Those that end in this minute or later, earliest first.
pub fn State.contacts_since(self, _viewer: Viewer, first: Minute) -> List<Contact> {
  claim is_earliest_first(result) and every it in result { @saved_contact(it.id) == it }
  claim every id: Text {
    if @saved_contact(id) is some(it) and it.starts + it.minutes >= first {
      it.id == id and result.has(it)
    }
  }

  found = @contacts.all_by(it => it.ends).from(first).to_list()

  // A proof starts from any rows at all, and not only from those that the invariants allow.
  if found.any(((id, it)) => it.id != id) { panic("a saved contact is under its own id") }
  found.map(((_, contact)) => contact).sorted_by(it => it.starts)
}

pub fn State.contact_to_change(self, viewer: Viewer, id: Str) -> Contact {
  viewer.check_runs_the_ground()
  contact = @contacts.get(id) else fail calls.not_found("That contact has been canceled.")
  viewer.check_not_begun(contact)
  contact
}

pub fn Viewer.check_not_begun(self, contact: Contact) {
  // One that has a report can seem to be still to come, if the server's clock has been put back.
  if contact.starts <= @now or contact.received is not none {
    fail calls.forbidden("That contact has already begun.")
  }
}

pub fn State.capacity_to_change(self, viewer: Viewer) -> Volume {
  viewer.check_runs_the_ground()
  @capacity()
}

// These are only right from `start` until `end`.
pub fn State.capacities_between(self, _viewer: Viewer, start: Minute, end: Minute) -> Capacities {
  earlier = @capacities.all().through(start).reversed().limit(1).values()
  during = @capacities.all().after(start).before(end)
  changes = during.map(row => (row.key(), Gigabytes(row.value())))
  Capacities { first: earlier.first() else @first_capacity, changes }
}

pub fn State.set_capacity(edit self, now: Minute, capacity: Volume) {
  // If the server's clock has been put back, this takes the place of any that seem to be later.
  for minute in @capacities.all().after(now).keys() { @capacities.remove(minute) }

  @capacities.put(now, capacity)
}

pub fn State.add_contact(edit self, contact: Contact) { @contacts.insert(contact.id, contact) }
pub fn State.remove_contact(edit self, id: Str) { @contacts.remove(id) }
pub fn State.put_contact(edit self, contact: Contact) { @contacts.put(contact.id, contact) }

pub fn State.put_contacts(edit self, listed: [Contact]) {
  proved require listed.all_distinct(it => it.id)
  claim every contact in listed { @saved_contact(contact.id) == contact }
  claim every id: Text {
    listed.any(it => it.id == id) or @saved_contact(id) == (old self).saved_contact(id)
  }

  for i, contact in listed {
    invariant every done in listed[..i] { @contacts.row(done.id) == done }
    invariant every id: Text {
      listed[..i].any(it => it.id == id) or @contacts.row(id) == (old @contacts).row(id)
    }

    if @contacts.get(contact.id) != contact { @contacts.put(contact.id, contact) }
  }
}

// ## Reports

pub fn State.contact_to_report(self, viewer: Viewer, id: Str) -> Contact {
  viewer.check_runs_the_ground()
  contact = @contacts.get(id) else fail calls.not_found("That contact has been canceled.")

  // A proof starts from any rows at all, and not only from those that the invariants allow.
  if contact.id != id or @clash_with(contact) is not none { panic("a saved contact is valid") }

  if viewer.now < contact.ends() { fail calls.forbidden("That contact hasn't ended yet.") }
  if not contact.can_be_reported(viewer.now) {
    fail calls.forbidden(
      "That contact ended more than seven days ago, so it can't be reported now."
    )
  }

  contact
}

// The pictures that weren't recorded, from after this minute until now.
pub fn State.unrecorded_since(self, viewer: Viewer, minute: Minute) -> List<Picture> {
  claim result.all_distinct(it => it.id)
  claim every it in result {
    it.placement is :not_recorded and any id: Text { @pictures.row(id) == it }
  }

  found = @pictures.all_by(it => it.out_of_plan).after(minute).through(viewer.now).values()
  if Map.of(found, it => (it.id, true)).size < found.size { found_twice() }
  found.filter(picture => picture.placement is :not_recorded)
}

// Those in `lost` leave the plan as not recorded, and those in `put_back` return to it.
pub fn State.put_report(
  edit self,
  reported: Contact,
  lost: [Picture] = [],
  put_back: [Picture] = [],
) {
  claim every id: Text {
    was = (old self).saved_picture(id)
    if lost.any(it => it.id == id) {
      was is some(it) and @saved_picture(id) == Picture { ..it, placement: :not_recorded }
    } else if put_back.any(it => it.id == id) {
      was is some(it) and @saved_picture(id) == Picture { ..it, placement: :in_plan }
    } else {
      @saved_picture(id) == was
    }
  }

  if not (@are_saved_after(reported.starts, lost, :in_plan)
      and @are_saved_after(reported.starts, put_back, :not_recorded)) {
    panic("a report only moves a saved picture from after its contact began, and no bumped one")
  }

  @place_all(lost, :not_recorded)
  @place_all(put_back, :in_plan)
  @contacts.put(reported.id, reported)

  // The recorder may not have been empty when it had seemed to be.
  @forget_empty_minutes_after(reported.starts)
}

fn State.are_saved_after(self, minute: Minute, pictures: [Picture], placement: Placement) -> Bool {
  pictures.all(it => @pictures.get(it.id) == it and it.placement == placement and it.taken > minute)
}

fn State.place_all(edit self, moved: [Picture], placement: Placement) {
  proved require every it in moved { @pictures.row(it.id) == it }

  for i, picture in moved {
    invariant every id: Text {
      if moved[..i].any(it => it.id == id) {
        (old @pictures).row(id) is some(was) and @pictures.row(id) == Picture { ..was, placement }
      } else {
        @pictures.row(id) == (old @pictures).row(id)
      }
    }

    @pictures.put(picture.id, Picture { ..picture, placement })
  }
}

// ## The log

pub fn State.newest_log_entries(
  self,
  _viewer: Viewer,
  cursor: Str,
  count: Int,
) -> store.Page<LogEntry> {
  @log.all().reversed().page(cursor, count, (_, entry) => some(copy entry))
}

pub fn State.add_to_log(edit self, entry: LogEntry) { @log.insert(entry.id, entry) }
