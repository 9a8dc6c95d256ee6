// Which contact has each minute, so that a long list can be checked for overlaps before it's saved.
import ../share/utc { Minute }
import ./recorder_model { share_no_minute }
import ./rows { Contact }

pub type Timetable { pub readonly contacts: List<Contact>, by_minute: Map<Minute, Int> }
  claim every contact in @contacts {
    every minute: Minute {
      if covers(contact, minute) { @by_minute.has(minute) }
    }
  }
  claim every minute, i in @by_minute { 0 <= i < @contacts.size and covers(@contacts[i], minute) }

spec fn covers(contact: Contact, minute: Minute) -> Bool {
  contact.starts <= minute < contact.starts + contact.minutes
}

pub fn Timetable.new(contacts: [Contact]) -> Timetable {
  claim result.contacts == contacts

  var timetable = Timetable { contacts: [], by_minute: Map() }
  for contact in contacts { timetable.add(contact) }

  timetable
}

pub fn Timetable.add(edit self, contact: Contact) {
  claim @contacts == old @contacts + [contact]

  for minute in contact.starts..contact.ends() { @by_minute[minute] = @contacts.size }

  @contacts.push(contact)
}

// The earliest that overlaps it.
pub fn Timetable.clash_with(self, contact: Contact) -> Contact? {
  claim (result is none) == @contacts.all(it => share_no_minute(it, contact))

  for minute in contact.starts..contact.ends() {
    if @by_minute.get(minute) is some(i) { return @contacts[i] }
  }

  // Two contacts that overlap both have the minute when the later one starts.
  prove every it in @contacts {
    not (covers(it, max(it.starts, contact.starts))
      and covers(contact, max(it.starts, contact.starts)))
  }

  none
}
