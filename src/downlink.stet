// What the contacts can send. Think of them as one tape, which runs during a contact whether or not
// there's anything to put on it. A *mark* is a place on that tape, in gigabytes from its start.
import ../share/sizes { Gigabytes }
import ../share/utc { Minute }
import ./recorder_model {
  are_one_at_a_time, tape, tape_has_ends, tape_within_a_contact, whole_tape,
}
import ./rows { Contact }

// When the last of a picture reaches the ground, and the contact that brings it.
pub data Arrival { minute: Minute, contact: Contact }

pub fn is_down_by(arrival: Arrival?, minute: Minute) -> Bool {
  arrival is some(found) and found.minute <= minute
}

// How far the tape has run by the start of this minute.
pub fn mark_at(contacts: [Contact], minute: Minute) -> Gigabytes {
  claim result.units == tape(contacts, minute)

  contacts.sum(contact => contact.rate * (minute - contact.starts).clamp(0, contact.minutes))
}

// The first whole minute by which the tape has reached this mark, if it ever does.
pub fn arrival_at(contacts: [Contact], mark: Gigabytes) -> Arrival? {
  require mark > 0
  claim if result is some(found) {
    contacts.has(found.contact) and 0 < found.minute - found.contact.starts <= found.contact.minutes
  }

  claim if are_one_at_a_time(contacts) {
    every minute: Int {
      is_down_by(result, minute) == (tape(contacts, minute) >= mark.units)
    }
  }

  var left = mark
  for i, contact in contacts {
    // `left` is how far the mark is past all that the earlier contacts can send.
    invariant left > 0 and left.units == mark.units - whole_tape(contacts[..i])

    if left <= contact.can_send() {
      minutes = left.units.ceil_div(contact.rate.units)
      prove every minute: Int {
        if are_one_at_a_time(contacts) {
          (contact.starts + minutes <= minute) == (tape(contacts, minute) >= mark.units)
        }
      } by {
        if are_one_at_a_time(contacts) { tape_within_a_contact(contacts, i, left.units, minute) }
      }

      return Arrival { minute: contact.starts + minutes, contact }
    }

    left -= contact.can_send()
  }

  // The tape ends before the mark.
  prove every minute: Int { tape(contacts, minute) < mark.units } by {
    tape_has_ends(contacts, minute)
  }

  none
}
