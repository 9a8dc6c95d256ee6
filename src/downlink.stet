// What the contacts can send. Think of them as one tape, which runs during a contact whether or not
// there's anything to put on it. A *mark* is a place on that tape, in gigabytes from its start.
import ../share/sizes { Gigabytes }
import ../share/utc { Minute }
import ./recorder_model {
  are_one_at_a_time, is_earliest_first, tape, tape_has_ends, tape_in_three_parts,
  tape_within_a_contact, whole_tape,
}
import ./rows { Contact, max_contact_minutes }

// When the last of a picture reaches the ground, and the contact that brings it.
pub data Arrival { minute: Minute, contact: Contact }

pub fn is_down_by(arrival: Arrival?, minute: Minute) -> Bool {
  arrival is some(found) and found.minute <= minute
}

// Where the tape is as each contact starts, and last, where it ends. A plan may have years of
// contacts, so it keeps these, and doesn't add them up again for each picture.
pub fn start_marks(contacts: [Contact]) -> List<Gigabytes> {
  claim are_start_marks(result, contacts)

  var marks: List<Gigabytes> = [0]
  for i, contact in contacts { marks.push(marks[i] + contact.can_send()) }

  marks
}

pub spec fn are_start_marks(marks: [Gigabytes], contacts: [Contact]) -> Bool {
  marks.size == contacts.size + 1
    and every i, mark in marks { mark.units == whole_tape(contacts[..i]) }
}

// How far the tape has run by the start of this minute.
pub fn mark_at(contacts: [Contact], marks: [Gigabytes], minute: Minute) -> Gigabytes {
  proved require is_earliest_first(contacts) and are_start_marks(marks, contacts)
  claim result.units == tape(contacts, minute)

  begun = contacts.partition_point(it => it.starts < minute)
  long_over = contacts[..begun].partition_point(it => it.starts <= minute - max_contact_minutes)
  proof tape_in_three_parts(contacts, long_over, begun, minute)

  recent = contacts[long_over..begun]
  marks[long_over] + recent.sum(it => it.rate * (minute - it.starts).clamp(0, it.minutes))
}

// The first whole minute by which the tape has reached this mark, if it ever does.
pub fn arrival_at(contacts: [Contact], marks: [Gigabytes], mark: Gigabytes) -> Arrival? {
  require mark > 0
  proved require are_start_marks(marks, contacts)
  claim if result is some(found) {
    contacts.has(found.contact) and 0 < found.minute - found.contact.starts <= found.contact.minutes
  }

  claim (result is none) == (mark.units > whole_tape(contacts))
  claim if are_one_at_a_time(contacts) {
    every minute: Int {
      is_down_by(result, minute) == (tape(contacts, minute) >= mark.units)
    }
  }

  i = contacts.size.partition_point(it => marks[it + 1] < mark)
  if i == contacts.size {
    // The tape ends before the mark.
    prove every minute: Int { tape(contacts, minute) < mark.units } by {
      tape_has_ends(contacts, minute)
    }

    return none
  }

  // `left` is how far the mark is past all that the earlier contacts can send.
  (contact, left) = (contacts[i], mark - marks[i])
  minutes = left.units.ceil_div(contact.rate.units)
  prove every minute: Int {
    if are_one_at_a_time(contacts) {
      (contact.starts + minutes <= minute) == (tape(contacts, minute) >= mark.units)
    }
  } by {
    if are_one_at_a_time(contacts) { tape_within_a_contact(contacts, i, left.units, minute) }
  }

  Arrival { minute: contact.starts + minutes, contact }
}
