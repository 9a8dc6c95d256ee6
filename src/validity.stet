// What `State.invariants` add up to. It makes every plan that's read from the store sound.
part of state

pub spec fn State.is_valid(self) -> Bool {
  @has_contacts_by_id() and @has_pictures_by_id() and @has_no_overlap()
}

spec fn State.has_contacts_by_id(self) -> Bool {
  every id: Text {
    if @contacts.row(id) is some(contact) { contact.id == id }
  }
}

spec fn State.has_pictures_by_id(self) -> Bool {
  every id: Text {
    if @pictures.row(id) is some(picture) { picture.id == id }
  }
}

spec fn State.has_no_overlap(self) -> Bool {
  every id: Text {
    if @contacts.row(id) is some(contact) { @has_time_for(contact) }
  }
}

// No other saved contact overlaps this one.
pub spec fn State.has_time_for(self, contact: Contact) -> Bool {
  every id: Text {
    if @contacts.row(id) is some(other) {
      other.id == contact.id or share_no_minute(other, contact)
    }
  }
}

// Each saved contact is replaced by one of these, or overlaps none of them.
pub spec fn State.has_time_for_all(self, listed: [Contact]) -> Bool {
  every id: Text {
    if @contacts.row(id) is some(saved) {
      (saved.id == id and listed.any(it => it.id == id))
        or listed.all(it => share_no_minute(saved, it))
    }
  }
}

pub proof fn new_state_is_valid() { claim State {}.is_valid() }

fn State.has_valid_rows(self) -> Bool {
  claim if result { @is_valid() }

  @contacts.all().to_list().all(((id, it)) => it.id == id and @clash_with(it) is none)
    and @pictures.all().to_list().all(((id, it)) => it.id == id)
}
