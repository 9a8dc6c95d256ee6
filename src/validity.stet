// What `State.invariants` add up to. It makes every plan that's read from the store sound.
part of state

pub spec fn State.is_valid(self) -> Bool {
  @has_contacts_by_id() and @has_pictures_by_id() and @has_no_overlap()
}

spec fn State.has_contacts_by_id(self) -> Bool {
  every id: Text {
    if @contacts.row(id) is some(contact) { contact.id == id }
  }
}

spec fn State.has_pictures_by_id(self) -> Bool {
  every id: Text {
    if @pictures.row(id) is some(picture) { picture.id == id }
  }
}

spec fn State.has_no_overlap(self) -> Bool {
  every id: Text {
    if @contacts.row(id) is some(contact) { @has_time_for(contact) }
  }
}

// No other saved contact overlaps this one.
pub spec fn State.has_time_for(self, contact: Contact) -> Bool {
  every id: Text {
    if @contacts.row(id) is some(other) {
      other.id == contact.id or share_no_minute(other, contact)
    }
  }
}

pub spec fn State.has_time_for_changes(self, before: State) -> Bool {
  every id: Text {
    if @contacts.row(id) is some(contact) {
      before.contacts.row(id) == contact or @has_time_for(contact)
    }
  }
}

pub proof fn new_state_is_valid() { claim State {}.is_valid() }

fn State.has_valid_rows(self) -> Bool {
  claim if result { @is_valid() }

  @contacts.all().to_list().all(((id, it)) => it.id == id and @clash_with(it) is none)
    and @pictures.all().to_list().all(((id, it)) => it.id == id)
}
