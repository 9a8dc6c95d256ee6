// What the contacts can send. Think of them as one tape, which runs during a contact whether or not
// there's anything to put on it, unless a report stops it early. A *mark* is a place on that tape,
// in gigabytes from its start.
import ../share/sizes { Gigabytes }
import ../share/utc { Minute }
import ./links { Link, are_links_of }
import ./recorder_model {
  are_one_at_a_time, tape, tape_has_ends, tape_in_three_parts, tape_within_a_contact, whole_tape,
}
import ./rows { Contact, max_contact_minutes }

// When the last of a picture reaches the ground, and the contact that brings it.
pub data Arrival { minute: Minute, contact: Contact }

pub fn is_down_by(arrival: Arrival?, minute: Minute) -> Bool {
  arrival is some(found) and found.minute <= minute
}

// Where the tape is as each contact starts, and last, where it ends. A plan may have years of
// contacts, so it keeps these, and doesn't add them up again for each picture.
pub fn start_marks(links: [Link]) -> List<Gigabytes> {
  claim are_start_marks(result, links)

  var marks: List<Gigabytes> = [0]
  for i, link in links { marks.push(marks[i] + link.length) }

  marks
}

pub spec fn are_start_marks(marks: [Gigabytes], links: [Link]) -> Bool {
  marks.size == links.size + 1 and every i, mark in marks { mark.units == whole_tape(links[..i]) }
}

// How far the tape has run by the start of this minute.
pub fn mark_at(links: [Link], marks: [Gigabytes], minute: Minute) -> Gigabytes {
  proved require are_start_marks(marks, links)
  proved require every j in 0..links.size {
    every i in 0..j { links[i].starts <= links[j].starts }
  }

  claim result.units == tape(links, minute)

  begun = links.partition_point(it => it.starts < minute)
  long_over = links[..begun].partition_point(it => it.starts <= minute - max_contact_minutes)
  proof tape_in_three_parts(links, long_over, begun, minute)

  recent = links[long_over..begun]
  marks[long_over]
    + recent.sum(it => min(it.rate * (minute - it.starts).clamp(0, it.minutes), it.length))
}

// The first whole minute by which the tape has reached this mark, if it ever does.
pub fn arrival_at(
  contacts: [Contact],
  links: [Link],
  marks: [Gigabytes],
  mark: Gigabytes,
) -> Arrival? {
  require mark > 0
  proved require are_links_of(links, contacts) and are_start_marks(marks, links)
  claim if result is some(found) {
    contacts.has(found.contact) and 0 < found.minute - found.contact.starts <= found.contact.minutes
  }

  claim (result is none) == (mark.units > whole_tape(links))
  claim if are_one_at_a_time(links) {
    every minute: Int {
      is_down_by(result, minute) == (tape(links, minute) >= mark.units)
    }
  }

  i = contacts.size.partition_point(it => marks[it + 1] < mark)
  if i == contacts.size {
    // The tape ends before the mark.
    prove every minute: Int { tape(links, minute) < mark.units } by { tape_has_ends(links, minute) }

    return none
  }

  // `left` is how far the mark is past all that the earlier contacts can send.
  (contact, left) = (contacts[i], mark - marks[i])
  minutes = left.units.ceil_div(contact.rate.units)
  prove every minute: Int {
    if are_one_at_a_time(links) {
      (contact.starts + minutes <= minute) == (tape(links, minute) >= mark.units)
    }
  } by {
    if are_one_at_a_time(links) { tape_within_a_contact(links, i, left.units, minute) }
  }

  Arrival { minute: contact.starts + minutes, contact }
}
