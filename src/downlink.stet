// What the contacts can send. Think of them as one tape, which runs during a contact whether or not
// there's anything to put on it. A *mark* is a place on that tape, in gigabytes from its start.
import ../share/sizes { Gigabytes }
import ../share/utc { Minute }
import ./recorder_model { tape }
import ./rows { Contact }

// When the last of a picture reaches the ground, and the contact that brings it.
pub data Arrival { minute: Minute, contact: Contact }

// How far the tape has run by the start of this minute.
pub fn mark_at(contacts: [Contact], minute: Minute) -> Gigabytes {
  claim result.units == tape(contacts, minute)

  contacts.sum(contact => contact.rate * (minute - contact.starts).clamp(0, contact.minutes))
}

// The first whole minute by which the tape has reached this mark, if it ever does.
pub fn arrival_at(contacts: [Contact], mark: Gigabytes) -> Arrival? {
  var left = mark
  for contact in contacts {
    if left <= contact.can_send() {
      return Arrival { minute: contact.starts + left.units.ceil_div(contact.rate.units), contact }
    }

    left -= contact.can_send()
  }

  none
}
