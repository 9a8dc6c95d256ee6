// Which contact has each minute, so that a long list can be checked for overlaps before it's saved.
import ../share/utc { Minute }
import ./rows { Contact }

pub type Timetable { contacts: List<Contact>, by_minute: Map<Minute, Int> }

pub fn Timetable.new(contacts: [Contact]) -> Timetable {
  var timetable = Timetable { contacts: [], by_minute: Map() }
  for contact in contacts { timetable.add(contact) }

  timetable
}

pub fn Timetable.add(edit self, contact: Contact) {
  for minute in contact.starts..contact.ends() { @by_minute[minute] = @contacts.size }

  @contacts.push(contact)
}

// The earliest that overlaps it.
pub fn Timetable.clash_with(self, contact: Contact) -> Contact? {
  for minute in contact.starts..contact.ends() {
    if @by_minute.get(minute) is some(i) { return @contacts[i] }
  }

  none
}
