// How far each contact runs before its report stops it. That depends on the pictures, since a
// contact uses up none of its report while it has nothing to send.
import ../share/sizes { Gigabytes }
import ../share/utc { Minute }
import ./rows { Contact, ContactMinutes, Picture, Rate }

// A contact's stretch of the tape in downlink.stet. It runs at its rate until it has run `length`.
pub data Link { starts: Minute, minutes: ContactMinutes, rate: Rate, length: Gigabytes }
  where 0 <= length <= rate * minutes

fn Link.new(contact: Contact) -> Link {
  Contact { starts, minutes, rate, .. } = contact
  Link { starts, minutes, rate, length: contact.can_send() }
}

pub fn Link.ends(self) -> Minute { @starts + @minutes }

// A link is only cut short if its contact would have sent more without its report.
pub fn Link.holds_data_back(self) -> Bool { @length < @rate * @minutes }

// The minutes when its speed changes. It may stop partway through one.
pub fn Link.bends(self) -> [Minute; 3] {
  (length, rate) = (@length.units, @rate.units)
  [@starts, @starts + length / rate, @starts + length.ceil_div(rate)]
}

// The link of each contact. Both lists are in order of time.
pub fn of(pictures: [Picture], contacts: [Contact]) -> List<Link> {
  claim are_links_of(result, contacts)

  var links = contacts.map(contact => Link(contact))
  last = contacts.find_last_where(it => it.received is not none) else return links
  var on_board: Gigabytes = 0, counted = 0
  for i in 0..=last {
    contact = contacts[i]
    var sent: Gigabytes = 0
    for minute in contact.starts..contact.ends() {
      while counted < pictures.size and pictures[counted].taken <= minute {
        on_board += pictures[counted].size
        counted += 1
      }

      amount = contact.sends_in_a_minute(on_board, sent)
      if amount < min(on_board, contact.rate) {
        links[i].length = min(links[i].length, contact.rate * (minute - contact.starts) + amount)
      }

      on_board -= amount
      sent += amount
    }
  }

  links
}

pub spec fn are_links_of(links: [Link], contacts: [Contact]) -> Bool {
  links.size == contacts.size and every i, link in links {
    link.starts == contacts[i].starts
      and link.minutes == contacts[i].minutes
      and link.rate == contacts[i].rate
  }
}
